// How groups, prefixes and pools are read and printed, in JSON or any other format.

part of groupscope

// Reads an address such as 239.1.2.3. Returns none for anything else, including IPv6, and a number
// with a leading zero, which some systems read as octal.
pub fn Group.parse(text: Str) -> Group? {
  claim never panics
  claim if result is some(group) { text == ip_dotted(group.bits) }
  claim every group: Group {
    if text == ip_dotted(group.bits) { result == group }
  } by {
    ip_reads4(group.bits)
  }

  :v4(bits) = try addr.parse(text) else return none
  Group { bits }
}

// Reads a prefix such as 239.192.0.0/14, or a lone address as a /32. Returns none if it's malformed
// or has bits set past its length.
pub fn Prefix.parse(text: Str) -> Prefix? {
  claim never panics
  claim if result is some(prefix) { spells(text, prefix) }
  claim every prefix: Prefix {
    if spells(text, prefix) { result == prefix }
  } by {
    ip_reads4(prefix.first.bits)
  }

  network = try addr.parse_net(text)
  :v4(bits) = network.first else return none
  proof {
    (address, rest) = text.cut('/')
    ip_spelled(address)
    prove address == ip_dotted(bits)
    if rest is some(digits) {
      one_decimal(digits)
      prove digits == signed_decimal(network.prefix_length)
    }
  }

  Prefix(Group { bits }, network.prefix_length)
}

// Reads a pool such as 239.1.0.10-239.1.0.200, a prefix or a lone address. Returns none if it's
// malformed, or its last address is below its first.
pub fn Pool.parse(text: Str) -> Pool? {
  claim never panics
  claim if result is some(pool) { spells_pool(text, pool) }
  claim every pool: Pool {
    if spells_pool(text, pool) { result == pool }
  }

  (start, rest) = text.cut('-')
  end = rest else return (try Prefix.parse(text)).to_pool()
  first = try Group.parse(start)
  last = try Group.parse(end)
  if last.bits < first.bits { return none }
  Pool { first, last }
}

pub Group is Shown, FromText {
  misfit = "must be an IPv4 address, such as 239.1.2.3"

  fn text(self) -> Text {
    claim result == ip_dotted(@bits)

    addr.Addr.v4(@bits).text()
  }

  fn read(text: Str) -> Group? {
    claim result == Group.parse(text)

    Group.parse(text)
  }
}

pub Prefix is Shown, FromText {
  misfit = "must be an IPv4 prefix with no bits set past its length, such as 239.192.0.0/14"

  fn text(self) -> Text {
    claim result == in_cidr(self)

    "{@first}/{@length}"
  }

  fn read(text: Str) -> Prefix? {
    claim result == Prefix.parse(text)

    Prefix.parse(text)
  }
}

pub Pool is Shown, FromText {
  misfit = "must be a rising IPv4 range such as 239.1.0.10-239.1.0.200, a prefix or an address"

  fn text(self) -> Text {
    claim result == if @first == @last { ip_dotted(@first.bits) } else { as_range(self) }

    if @only_group() is some(group) { "{group}" } else { "{@first}-{@last}" }
  }

  fn read(text: Str) -> Pool? {
    claim result == Pool.parse(text)

    Pool.parse(text)
  }
}

// The claims' definitions.

pub spec fn spells(text: [u8], prefix: Prefix) -> Bool {
  text == in_cidr(prefix) or (prefix.length == 32 and text == ip_dotted(prefix.first.bits))
}

spec fn in_cidr(prefix: Prefix) -> [u8] {
  ip_dotted(prefix.first.bits) + "/" + signed_decimal(prefix.length)
}

pub spec fn spells_pool(text: [u8], pool: Pool) -> Bool {
  text == as_range(pool) or any prefix: Prefix { spells(text, prefix) and prefix.to_pool() == pool }
}

spec fn as_range(pool: Pool) -> [u8] {
  ip_dotted(pool.first.bits) + "-" + ip_dotted(pool.last.bits)
}
