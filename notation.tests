import json { Json }

test "groups and prefixes are written in dotted decimal" {
  expect Group.parse("239.1.2.3") == Group(239, 1, 2, 3)
  expect "{Group(239, 1, 2, 3)}" == "239.1.2.3"
  expect Prefix.parse("239.192.0.0/14") == Prefix(Group(239, 192, 0, 0), 14)
  expect "{Prefix(Group(239, 192, 0, 0), 14)}" == "239.192.0.0/14"
}

test "a lone address is a prefix for just that group" {
  expect Prefix.parse("239.1.2.3") == Prefix(Group(239, 1, 2, 3), 32)
}

test "a malformed group isn't read" {
  text =
    each("", "239.1.2", "239.1.2.256", "0239.1.2.3", "239.1.2.03", " 239.1.2.3", "239.1.2.3/32")
  expect Group.parse(text) is none
}

test "a malformed prefix isn't read" {
  expect Prefix.parse(each("", "/8", "239.0.0.0/", "239.0.0.0/33", "239.0.0.0/-1")) is none
}

test "a prefix with bits set past its length isn't read" {
  expect Prefix.parse(each("239.1.2.3/8", "239.0.0.1/31", "239.0.0.0/0")) is none
}

test "IPv6 isn't read, even if it holds an IPv4 address" {
  expect Group.parse(each("ff05::1", "::ffff:239.1.2.3")) is none
  expect Prefix.parse(each("ff05::/16", "::ffff:239.0.0.0/104")) is none
}

test "what's printed reads back" (group: Group) {
  expect Group.parse("{group}") == group
  for length in 0..=32 {
    prefix = Prefix(Group { bits: group.bits & mask(length) }, length)
    expect Prefix.parse("{prefix}") == prefix
  }
}

test "a pool is read as a range or a prefix, and printed as a range" {
  pool = Pool(Group(239, 1, 0, 0), Group(239, 1, 0, 255))
  expect Pool.parse(each("239.1.0.0/24", "239.1.0.0-239.1.0.255")) == pool
  expect "{pool}" == "239.1.0.0-239.1.0.255"
  expect Pool.parse("0.0.0.0/0").map(all => "{all}") == "0.0.0.0-255.255.255.255"
}

test "a pool of one address is printed as that address" {
  text = each("239.1.0.7", "239.1.0.7/32", "239.1.0.7-239.1.0.7")
  expect Pool.parse(text).map(pool => "{pool}") == "239.1.0.7"
}

data Service is Json { video: Pool }

test "a malformed pool isn't read, and JSON's error names its field" {
  text = each(
    "239.1.0.9-239.1.0.8",
    "239.1.0.1 - 239.1.0.9",
    "239.1.0.1-9",
    "239.1.0.1-",
    "239.1.0.1-239.1.0.09",
    "239.1.0.0/24-239.1.1.0",
    "239.1.0.1-239.1.0.2-239.1.0.3",
    "239.1.0.1/24",
    "",
    "-",
    "-239.1.0.1",
    "239.1.0.0-239.1.1.0/32",
    "239.0.0.0/-0",
    "ff05::1-ff05::9",
  )

  expect Pool.parse(text) is none
  expect json.decode<Service>("\{\"video\":\"{text}\"}") fails json.Error { path: "video", .. }
}

test "a pool reads back from its text and its JSON" (video: Pool) {
  expect Pool.parse("{video}") == video
  expect json.encode(Service { video }) == "\{\"video\":\"{video}\"}"
  expect json.decode<Service>(json.encode(Service { video })) == Service { video }
}

test "a refusal names each field, group and boundary" {
  backup = Field { path: "feeds[1].backup", pool: Group(239, 1, 200, 2).to_pool() }
  control = Field { path: "control", pool: Group(239, 9, 0, 1).to_pool() }
  refused = Refused {
    problems: [:leak(Leak { field: backup, zone: "campus", boundary: "wan0" }), :no_zone(control)],
  }

  expect "{refused}".split_text("; ").list() == [
    `field "feeds[1].backup": group 239.1.200.2 leaks out of zone campus through boundary wan0`,
    "field control: group 239.9.0.1 is scoped, but no zone owns it",
  ]
}

test "a name can't add a line to a refusal" {
  field = Field { path: "feeds[a\nb]", pool: Group(239, 1, 2, 3).to_pool() }
  refused = Refused { problems: [:leak(Leak { field, zone: "c\nd", boundary: "e\nf" })] }
  expect "{refused}".lines().size == 1
}

test "nor can the path of a group that has no zone" {
  field = Field { path: "feeds[a\nb]", pool: Group(239, 1, 2, 3).to_pool() }
  expect "{Refused { problems: [:no_zone(field)] }}"
    == `field "feeds[a\x0ab]": group 239.1.2.3 is scoped, but no zone owns it`
}

test "a long refusal is printed whole, with its repeats and in its order" {
  paths = List.filled_by(1000, n => "feed{(999 - n) / 2}")
  problems = paths.map(path => Problem.no_zone(Field { path, pool: Group(239, 9, 0, 1).to_pool() }))
  expect "{Refused { problems }}"
    == paths.map(path => "field {path}: group 239.9.0.1 is scoped, but no zone owns it").join("; ")
}

test "a log gets all of a long refusal, as it does when main fails" {
  count = each(0, 1, 2, 3, 400)
  problems = List.filled_by(count, n => Problem.no_zone(Field {
    path: "feed{n}",
    pool: Group(239, 9, 0, 1).to_pool(),
  }))

  logged: LogLine = "error: {Refused { problems }}"
  expect "{logged}" == "error: {problems.map(problem => "{problem}").join("; ")}"
}

// The limit is the one that a LogLine puts on any text in it. The Problem itself has all of it.
test "a path or a name is printed whole up to 1,000 bytes, and is then marked as cut" {
  name = "a".repeat(1000)
  (given, path, shown) = each(
    (name, "\"{name}\"", "\"{name}\""),
    ("{name}z", "\"{name[..480]}...{name[..479]}z\"", "\"{name}...\""),
  )

  field = Field { path: given, pool: Group(239, 1, 2, 3).to_pool() }
  expect "{Problem.leak(Leak { field, zone: given, boundary: given })}"
    == "field {path}: group 239.1.2.3 leaks out of zone {shown} through boundary {shown}"
}

test "a run's path is quoted, escaped and cut just as a group's is" {
  long = "a".repeat(1000)
  (path, shown) = each(
    ("video", "video"),
    ("output.single", "output.single"),
    ("feeds[0].group", `"feeds[0].group"`),
    ("", `""`),
    ("a\n\"b", `"a\x0a\x22b"`),
    ("{long}z", "\"{long[..480]}...{long[..479]}z\""),
  )

  lone = Field { path, pool: Group(239, 9, 0, 0).to_pool() }
  expect "{Problem.no_zone(lone)}".starts_with("field {shown}: group ")
  expect "{Problem.leak(Leak { field: lone, zone: "c", boundary: "wan0" })}".starts_with(
    "field {shown}: group "
  )

  field = Field { path, pool: Pool(Group(239, 9, 0, 0), Group(239, 9, 0, 1)) }
  start = "field {shown}: groups 239.9.0.0/31"
  expect "{Problem.no_zone(field)}" == "{start} are scoped, but no zone owns them"
  expect "{Problem.leak(Leak { field, zone: "c\nd", boundary: "wan0" })}"
    == start + ` leak out of zone "c\x0ad" through boundary wan0`
}

test "a log gets all of a run's prefixes, even if it takes 62" {
  pool = Pool(Group(0, 0, 0, 1), Group(255, 255, 255, 254))
  listed = pool.prefixes().map(prefix => "{prefix}").join(", ")
  logged: LogLine = "error: {Refused { problems: [:no_zone(Field { path: "all", pool })] }}"
  expect "{logged}" == "error: field all: groups {listed} are scoped, but no zone owns them"
}
