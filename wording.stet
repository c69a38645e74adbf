// How a refusal and its problems are worded for an operator.

part of groupscope

// A LogLine escapes names and map keys, so that one can't pass for a line of its own.
pub Problem is Shown {
  fn text(self) -> LogLine {
    match self {
      :leak(Leak { field, zone, boundary }) => if field.pool.first == field.pool.last {
        "field {shortened(field.path)}: group {field.pool} leaks out of zone {zone} through boundary {boundary}"
      } else {
        "field {shortened(field.path)}: {as_prefixes(field.pool)} leak out of zone {zone} through boundary {boundary}"
      }
      :no_zone(field) => if field.pool.first == field.pool.last {
        "field {shortened(field.path)}: group {field.pool} is scoped, but no zone owns it"
      } else {
        "field {shortened(field.path)}: {as_prefixes(field.pool)} are scoped, but no zone owns them"
      }
    }
  }
}

// A LogLine would keep just the first 1,000 bytes of a path, but its field's name is at the end.
fn shortened(path: Str) -> Text {
  claim result.size <= 1000
  claim if path.size <= 1000 { result == path }
  claim result.starts_with(path.first_bytes(480)), result.ends_with(path.last_bytes(480))

  if path.size <= 1000 { path } else { "{path.first_bytes(480)}...{path.last_bytes(480)}" }
}

// Words a run so that it can be pasted into a boundary's filters. One prefix round the whole run
// could blame sound addresses, so it may take several. Joined as a Text, they'd get quotes.
fn as_prefixes(run: Pool) -> LogLine {
  prefixes = run.prefixes()
  var line: LogLine = "groups {prefixes[0]}"
  for prefix in prefixes[1..] { line = "{line}, {prefix}" }
  line
}

// It's all one line, since a failure that reaches the end of main is logged as one. It's a LogLine,
// since a log would cut a Text at 1,000 bytes, and the later problems would go unnamed. A log still
// cuts a user's value that holds this one, unless that's worded as a LogLine too (README.md).
pub Refused is Shown {
  fn text(self) -> LogLine { joined(@problems) }
}

// A package can't append to a LogLine. Joining halves keeps the copying and the recursion small.
fn joined(problems: [Problem]) -> LogLine {
  decreases problems.size

  match problems {
    [] => ""
    [problem] => "{problem}"
    else => {
      half = problems.size / 2
      "{joined(problems[..half])}; {joined(problems[half..])}"
    }
  }
}
