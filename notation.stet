// How groups, prefixes and pools are written, in JSON or any other format, and how a refusal is
// worded.

part of groupscope

// Reads an address such as 239.1.2.3. Returns none for anything else, including IPv6, and a number
// with a leading zero, which some systems read as octal.
pub fn Group.parse(text: Str) -> Group? {
  claim never panics
  claim if result is some(group) { text == ip_dotted(group.bits) }
  claim every group: Group {
    if text == ip_dotted(group.bits) { result == group }
  } by {
    ip_reads4(group.bits)
  }

  :v4(bits) = try addr.parse(text) else return none
  Group { bits }
}

// Reads a prefix such as 239.192.0.0/14, or a lone address as a /32. Returns none if it's malformed
// or has bits set past its length.
pub fn Prefix.parse(text: Str) -> Prefix? {
  claim never panics
  claim if result is some(prefix) { spells(text, prefix) }
  claim every prefix: Prefix {
    if spells(text, prefix) { result == prefix }
  } by {
    ip_reads4(prefix.first.bits)
  }

  network = try addr.parse_net(text)
  :v4(bits) = network.first else return none
  proof {
    (address, rest) = text.cut('/')
    ip_spelled(address)
    prove address == ip_dotted(bits)
    if rest is some(digits) {
      one_decimal(digits)
      prove digits == signed_decimal(network.prefix_length)
    }
  }

  Prefix(Group { bits }, network.prefix_length)
}

// Reads a pool such as 239.1.0.10-239.1.0.200, a prefix or a lone address. Returns none if it's
// malformed, or its last address is below its first.
pub fn Pool.parse(text: Str) -> Pool? {
  claim never panics
  claim if result is some(pool) { spells_pool(text, pool) }
  claim every pool: Pool {
    if spells_pool(text, pool) { result == pool }
  }

  (start, rest) = text.cut('-')
  end = rest else return (try Prefix.parse(text)).to_pool()
  first = try Group.parse(start)
  last = try Group.parse(end)
  if last.bits < first.bits { return none }
  Pool { first, last }
}

pub Group is Shown, FromText {
  misfit = "must be an IPv4 address, such as 239.1.2.3"

  fn text(self) -> Text {
    claim result == ip_dotted(@bits)

    "{addr.Addr.v4(@bits)}"
  }

  fn read(text: Str) -> Group? {
    claim result == Group.parse(text)

    Group.parse(text)
  }
}

pub Prefix is Shown, FromText {
  misfit = "must be an IPv4 prefix with no bits set past its length, such as 239.192.0.0/14"

  fn text(self) -> Text {
    claim result == in_cidr(self)

    "{@first}/{@length}"
  }

  fn read(text: Str) -> Prefix? {
    claim result == Prefix.parse(text)

    Prefix.parse(text)
  }
}

pub Pool is Shown, FromText {
  misfit = "must be a rising IPv4 range such as 239.1.0.10-239.1.0.200, a prefix or an address"

  fn text(self) -> Text {
    claim result == if @first == @last { ip_dotted(@first.bits) } else { as_range(self) }

    if @first == @last { "{@first}" } else { "{@first}-{@last}" }
  }

  fn read(text: Str) -> Pool? {
    claim result == Pool.parse(text)

    Pool.parse(text)
  }
}

// A LogLine escapes names and map keys, so that one can't pass for a line of its own.
pub Problem is Shown {
  fn text(self) -> LogLine {
    match self {
      :leak(Leak { field, zone, boundary }) => if field.pool.first == field.pool.last {
        "field {shortened(field.path)}: group {field.pool} leaks out of zone {zone} through boundary {boundary}"
      } else {
        "field {shortened(field.path)}: {as_prefixes(field.pool)} leak out of zone {zone} through boundary {boundary}"
      }
      :no_zone(field) => if field.pool.first == field.pool.last {
        "field {shortened(field.path)}: group {field.pool} is scoped, but no zone owns it"
      } else {
        "field {shortened(field.path)}: {as_prefixes(field.pool)} are scoped, but no zone owns them"
      }
    }
  }
}

// A LogLine would keep just the first 1,000 bytes of a path, but its field's name is at the end.
fn shortened(path: Str) -> Text {
  claim result.size <= 1000
  claim if path.size <= 1000 { result == path }
  claim result.starts_with(path.first_bytes(480)), result.ends_with(path.last_bytes(480))

  if path.size <= 1000 { path } else { "{path.first_bytes(480)}...{path.last_bytes(480)}" }
}

// Words a run so that it can be pasted into a boundary's filters. One prefix round the whole run
// could blame sound addresses, so it may take several. Joined as a Text, they'd get quotes.
fn as_prefixes(run: Pool) -> LogLine {
  prefixes = run.prefixes()
  var line: LogLine = "groups {prefixes[0]}"
  for prefix in prefixes[1..] { line = "{line}, {prefix}" }
  line
}

// Adding a run's prefixes to a boundary's filters stops all of the run, and cuts off nothing else.
pub proof fn pasting_stops_just_the_run(run: Pool, boundary: Boundary, mended: Boundary) {
  require mended.filters == boundary.filters + run.prefixes()

  claim every group: Group {
    is_filtered(group, mended) == (is_in(group, run) or is_filtered(group, boundary))
  }
}

// It's all one line, since a failure that reaches the end of main is logged as one. It's a LogLine,
// since a log would cut a Text at 1,000 bytes, and the later problems would go unnamed. A log still
// cuts a user's value that holds this one, unless that's worded as a LogLine too (README.md).
pub Refused is Shown {
  fn text(self) -> LogLine { joined(@problems) }
}

// A package can't append to a LogLine. Joining halves keeps the copying and the recursion small.
fn joined(problems: [Problem]) -> LogLine {
  decreases problems.size

  match problems {
    [] => ""
    [problem] => "{problem}"
    else => {
      half = problems.size / 2
      "{joined(problems[..half])}; {joined(problems[half..])}"
    }
  }
}

pub spec fn spells(text: [u8], prefix: Prefix) -> Bool {
  text == in_cidr(prefix) or (prefix.length == 32 and text == ip_dotted(prefix.first.bits))
}

spec fn in_cidr(prefix: Prefix) -> [u8] {
  ip_dotted(prefix.first.bits) + "/" + signed_decimal(prefix.length)
}

pub spec fn spells_pool(text: [u8], pool: Pool) -> Bool {
  text == as_range(pool) or any prefix: Prefix { spells(text, prefix) and prefix.to_pool() == pool }
}

spec fn as_range(pool: Pool) -> [u8] {
  ip_dotted(pool.first.bits) + "-" + ip_dotted(pool.last.bits)
}
