// How a refusal and its problems are worded for an operator.

part of groupscope

// A LogLine escapes names and map keys, so that one can't pass for a line of its own.
pub Problem is Shown {
  fn text(self) -> LogLine {
    field = @field()
    path = shortened(field.path)
    groups = as_groups(field.pool)
    number: Number = if field.pool.only_group() is none { :plural } else { :singular }
    match self {
      :leak(Leak { zone, boundary, .. }) =>
        "field {path}: {groups} {number.leak} out of zone {zone} through boundary {boundary}"
      :no_zone(_) => "field {path}: {groups} {number.be} scoped, but no zone owns {number.pronoun}"
    }
  }
}

// The words that agree with "group" or "groups". As Texts, they'd be checked for quoting each time.
table Number | leak: LogLine | be: LogLine | pronoun: LogLine {
  singular   | "leaks"       | "is"        | "it"
  plural     | "leak"        | "are"       | "them"
}

fn Problem.field(self) -> read Field {
  match self {
    :leak(leak) => leak.field
    :no_zone(field) => field
  }
}

// A LogLine would keep just the first 1,000 bytes of a path, but its field's name is at the end.
fn shortened(path: Str) -> Text {
  claim result.size <= 1000
  claim if path.size <= 1000 { result == path }
  claim result.starts_with(path.first_bytes(480)), result.ends_with(path.last_bytes(480))

  if path.size <= 1000 { path } else { "{path.first_bytes(480)}...{path.last_bytes(480)}" }
}

// Words a run so that it can be pasted into a boundary's filters. One prefix round a long run could
// blame sound addresses, so it may take several. Joined as a Text, they'd get quotes.
fn as_groups(run: Pool) -> LogLine {
  if run.only_group() is some(group) { return "group {group}" }

  prefixes = run.prefixes()
  var line: LogLine = "groups {prefixes[0]}"
  for prefix in prefixes[1..] { line = "{line}, {prefix}" }
  line
}

// It's all one line, since a failure that reaches the end of main is logged as one. It's a LogLine,
// since a log would cut a Text at 1,000 bytes, and the later problems would go unnamed. A log still
// cuts a user's value that holds this one, unless that's worded as a LogLine too (README.md).
pub Refused is Shown {
  fn text(self) -> LogLine { joined(@problems) }
}

// A package can't append to a LogLine. Joining halves keeps the copying and the recursion small.
fn joined(problems: [Problem]) -> LogLine {
  decreases problems.size

  match problems {
    [] => ""
    [problem] => "{problem}"
    else => {
      half = problems.size / 2
      "{joined(problems[..half])}; {joined(problems[half..])}"
    }
  }
}
