import json { Json }

test "groups and prefixes are written in dotted decimal" {
  expect Group.parse("239.1.2.3") == Group(239, 1, 2, 3)
  expect "{Group(239, 1, 2, 3)}" == "239.1.2.3"
  expect Prefix.parse("239.192.0.0/14") == Prefix(Group(239, 192, 0, 0), 14)
  expect "{Prefix(Group(239, 192, 0, 0), 14)}" == "239.192.0.0/14"
}

test "a lone address is a prefix for just that group" {
  expect Prefix.parse("239.1.2.3") == Prefix(Group(239, 1, 2, 3), 32)
}

test "a malformed group isn't read" {
  text =
    each("", "239.1.2", "239.1.2.256", "0239.1.2.3", "239.1.2.03", " 239.1.2.3", "239.1.2.3/32")
  expect Group.parse(text) is none
}

test "a malformed prefix isn't read" {
  expect Prefix.parse(each("", "/8", "239.0.0.0/", "239.0.0.0/33", "239.0.0.0/-1")) is none
}

test "a prefix with bits set past its length isn't read" {
  expect Prefix.parse(each("239.1.2.3/8", "239.0.0.1/31", "239.0.0.0/0")) is none
}

test "IPv6 isn't read, even if it holds an IPv4 address" {
  expect Group.parse(each("ff05::1", "::ffff:239.1.2.3")) is none
  expect Prefix.parse(each("ff05::/16", "::ffff:239.0.0.0/104")) is none
}

test "a printed group or prefix reads back" (group: Group) {
  expect Group.parse("{group}") == group
  for length in 0..=32 {
    prefix = Prefix(Group { bits: group.bits & mask(length) }, length)
    expect Prefix.parse("{prefix}") == prefix
  }
}

test "a pool is read as a range or a prefix, and printed as a range" {
  pool = Pool(Group(239, 1, 0, 0), Group(239, 1, 0, 255))
  expect Pool.parse(each("239.1.0.0/24", "239.1.0.0-239.1.0.255")) == pool
  expect "{pool}" == "239.1.0.0-239.1.0.255"
  expect Pool.parse("0.0.0.0/0").map(all => "{all}") == "0.0.0.0-255.255.255.255"
}

test "a pool of one address is printed as that address" {
  text = each("239.1.0.7", "239.1.0.7/32", "239.1.0.7-239.1.0.7")
  expect Pool.parse(text).map(pool => "{pool}") == "239.1.0.7"
}

data Service is Json { video: Pool }

test "a malformed pool isn't read, and JSON's error names its field" {
  text = each(
    "239.1.0.9-239.1.0.8",
    "239.1.0.1 - 239.1.0.9",
    "239.1.0.1-9",
    "239.1.0.1-",
    "239.1.0.1-239.1.0.09",
    "239.1.0.0/24-239.1.1.0",
    "239.1.0.1-239.1.0.2-239.1.0.3",
    "239.1.0.1/24",
    "",
    "-",
    "-239.1.0.1",
    "239.1.0.0-239.1.1.0/32",
    "239.0.0.0/-0",
    "ff05::1-ff05::9",
  )

  expect Pool.parse(text) is none
  expect json.decode<Service>("\{\"video\":\"{text}\"}") fails json.Error { path: "video", .. }
}

test "a pool reads back from its text and its JSON" (video: Pool) {
  expect Pool.parse("{video}") == video
  expect json.encode(Service { video }) == "\{\"video\":\"{video}\"}"
  expect json.decode<Service>(json.encode(Service { video })) == Service { video }
}
