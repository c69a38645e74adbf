// How groups and prefixes are written, in JSON or any other format, and how a refusal is worded.

part of groupscope

// Reads an address such as 239.1.2.3. Returns none for anything else, including IPv6, and a number
// with a leading zero, which some systems read as octal.
pub fn Group.parse(text: Str) -> Group? {
  claim never panics

  :v4(bits) = try addr.parse(text) else return none
  Group { bits }
}

// Reads a prefix such as 239.192.0.0/14, or a lone address as a /32. Returns none if it's malformed
// or has bits set past its length.
pub fn Prefix.parse(text: Str) -> Prefix? {
  claim never panics

  network = try addr.parse_net(text)
  :v4(bits) = network.first else return none
  Prefix(Group { bits }, network.prefix_length)
}

pub Group is Shown, FromText {
  misfit = "must be an IPv4 address, such as 239.1.2.3"

  fn text(self) -> Text { "{addr.Addr.v4(@bits)}" }
  fn read(text: Str) -> Group? { Group.parse(text) }
}

pub Prefix is Shown, FromText {
  misfit = "must be an IPv4 prefix with no bits set past its length, such as 239.192.0.0/14"

  fn text(self) -> Text { "{@first}/{@length}" }
  fn read(text: Str) -> Prefix? { Prefix.parse(text) }
}

// A LogLine escapes names and map keys, so that one can't pass for a line of its own.
pub Problem is Shown {
  fn text(self) -> LogLine {
    match self {
      :leak(Leak { field, zone, boundary }) => "field {field.path}: group {field.group} leaks out of zone {zone} through boundary {boundary}"
      :no_zone(field) => "field {field.path}: group {field.group} is scoped, but no zone owns it"
    }
  }
}

// It's all one line, since a failure that reaches the end of main is logged as one.
pub Refused is Shown {
  fn text(self) -> Text { @problems.map(problem => "{problem}").join("; ") }
}
