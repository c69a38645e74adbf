import ./tests/helpers {
  boundary, campus, config_problems, field_problems, pool, stray, studio, video, worded_problems,
  zone,
}

// A whole refusal.

test "a refusal names each field, group and boundary" {
  backup = Field { path: "feeds[1].backup", pool: Group(239, 1, 200, 2).to_pool() }
  control = Field { path: "control", pool: Group(239, 9, 0, 1).to_pool() }
  refused = Refused {
    problems: [:leak(Leak { field: backup, zone: "campus", boundary: "wan0" }), :no_zone(control)],
  }

  expect "{refused}".split_text("; ").list() == [
    `field "feeds[1].backup": group 239.1.200.2 leaks out of zone campus through boundary wan0`,
    "field control: group 239.9.0.1 is scoped, but no zone owns it",
  ]
}

test "a long refusal is printed whole, with its repeats and in its order" {
  paths = List.filled_by(1000, n => "feed{(999 - n) / 2}")
  problems = paths.map(path => Problem.no_zone(Field { path, pool: Group(239, 9, 0, 1).to_pool() }))
  expect "{Refused { problems }}"
    == paths.map(path => "field {path}: group 239.9.0.1 is scoped, but no zone owns it").join("; ")
}

test "a log gets all of a long refusal, as it does when main fails" {
  count = each(0, 1, 2, 3, 400)
  problems = List.filled_by(count, n => Problem.no_zone(Field {
    path: "feed{n}",
    pool: Group(239, 9, 0, 1).to_pool(),
  }))

  logged: LogLine = "error: {Refused { problems }}"
  expect "{logged}" == "error: {problems.map(problem => "{problem}").join("; ")}"
}

// A run of several addresses. tests/pool_model.tests also compares these with a model.

test "a run that's worded as a prefix is still read and printed as a range" {
  expect check_config(video("239.1.0.0/16"), [campus()]) fails Refused { problems }
    and problems is [:leak(leak)]
    and leak.field.pool.first == Group(239, 1, 128, 0)
    and leak.field.pool.last == Group(239, 1, 255, 255)
    and "{leak.field.pool}" == "239.1.128.0-239.1.255.255"
}

test "a pool is accepted once its leaks' prefixes are added to the filters" {
  expect worded_problems(video("239.2.0.0/24"), [studio(["239.2.0.64/26"])]) == [
    `field video: groups 239.2.0.0/26 leak out of zone studio through boundary up`,
    `field video: groups 239.2.0.128/25 leak out of zone studio through boundary up`,
  ]
  check_config(video("239.2.0.0/24"), [studio(["239.2.0.64/26", "239.2.0.0/26", "239.2.0.128/25"])])
}

// The narrowest prefix round this run is 239.2.0.0/24, whose other addresses are all filtered.
test "a run that isn't one prefix is worded without the sound addresses round it" {
  filters = ["239.2.0.0/26", "239.2.0.192/26"]
  expect worded_problems(video("239.2.0.0/24"), [studio(filters)]) == [
    `field video: groups 239.2.0.64/26, 239.2.0.128/26 leak out of zone studio through boundary up`,
  ]
}

test "a run with no zone is worded without the zone beside it" {
  expect worded_problems(video("239.0.0.0/14"), [zone("low", "239.0.0.0/16", [])])
    == [`field video: groups 239.1.0.0/16, 239.2.0.0/15 are scoped, but no zone owns them`]
}

data Relayed { control: Group, relays: Map<Pool, Pool> }

test "a whole refusal words a run as a prefix, and a pool in its path as a range" {
  config = Relayed {
    control: Group(239, 9, 0, 1),
    relays: Map.of_pairs([(pool("239.1.0.0/24"), pool("239.1.200.0/24"))]),
  }

  expect check_config(config, [campus()]) fails Refused { problems }
    and "{Refused { problems }}"
      == `field control: group 239.9.0.1 is scoped, but no zone owns it; field "relays[239.1.0.0-239.1.0.255]": groups 239.1.200.0/24 leak out of zone campus through boundary lab1`
}

test "a log gets all of a run's prefixes, even if it takes 62" {
  pool = Pool(Group(0, 0, 0, 1), Group(255, 255, 255, 254))
  listed = pool.prefixes().map(prefix => "{prefix}").join(", ")
  logged: LogLine = "error: {Refused { problems: [:no_zone(Field { path: "all", pool })] }}"
  expect "{logged}" == "error: field all: groups {listed} are scoped, but no zone owns them"
}

// Quotes and escapes.

test "a path is in quotes unless it's a plain word of up to 63 bytes" {
  word = "a".repeat(63)
  (path, shown) = each((word, word), ("{word}a", "\"{word}a\""), (`a\b`, `"a\x5cb"`))
  expect field_problems([Field { path, pool: stray.to_pool() }], []).map(problem => "{problem}")
    == ["field {shown}: group 239.9.0.1 is scoped, but no zone owns it"]
}

data Sender { video: Group }

test "a zone's or a boundary's name is in quotes unless it's a plain word" {
  open = zone("main campus", "239.9.0.0/16", [boundary("Gi0/1.100", []), boundary("", [])])
  expect worded_problems(Sender { video: stray }, [open]) == [
    `field video: group 239.9.0.1 leaks out of zone "main campus" through boundary Gi0/1.100`,
    `field video: group 239.9.0.1 leaks out of zone "main campus" through boundary ""`,
  ]
}

test "a name can't add a line to a refusal" {
  field = Field { path: "feeds[a\nb]", pool: Group(239, 1, 2, 3).to_pool() }
  refused = Refused { problems: [:leak(Leak { field, zone: "c\nd", boundary: "e\nf" })] }
  expect "{refused}".lines().size == 1
}

test "the path of a group that has no zone can't add a line to a refusal" {
  field = Field { path: "feeds[a\nb]", pool: Group(239, 1, 2, 3).to_pool() }
  expect "{Refused { problems: [:no_zone(field)] }}"
    == `field "feeds[a\x0ab]": group 239.1.2.3 is scoped, but no zone owns it`
}

test "a run's path is quoted, escaped and cut just as a group's is" {
  long = "a".repeat(1000)
  (path, shown) = each(
    ("video", "video"),
    ("output.single", "output.single"),
    ("feeds[0].group", `"feeds[0].group"`),
    ("", `""`),
    ("a\n\"b", `"a\x0a\x22b"`),
    ("{long}z", "\"{long[..480]}...{long[..479]}z\""),
  )

  lone = Field { path, pool: Group(239, 9, 0, 0).to_pool() }
  expect "{Problem.no_zone(lone)}".starts_with("field {shown}: group ")
  expect "{Problem.leak(Leak { field: lone, zone: "c", boundary: "wan0" })}".starts_with(
    "field {shown}: group "
  )

  field = Field { path, pool: Pool(Group(239, 9, 0, 0), Group(239, 9, 0, 1)) }
  start = "field {shown}: groups 239.9.0.0/31"
  expect "{Problem.no_zone(field)}" == "{start} are scoped, but no zone owns them"
  expect "{Problem.leak(Leak { field, zone: "c\nd", boundary: "wan0" })}"
    == start + ` leak out of zone "c\x0ad" through boundary wan0`
}

// Paths and names that are too long to be shown whole.

// A name is cut by the LogLine that holds it, and keeps just its start. The wording cuts a path
// itself, to keep both ends.
test "a path or a name is printed whole up to 1,000 bytes, and is then marked as cut" {
  name = "a".repeat(1000)
  (given, path, shown) = each(
    (name, "\"{name}\"", "\"{name}\""),
    ("{name}z", "\"{name[..480]}...{name[..479]}z\"", "\"{name}...\""),
  )

  field = Field { path: given, pool: Group(239, 1, 2, 3).to_pool() }
  expect "{Problem.leak(Leak { field, zone: given, boundary: given })}"
    == "field {path}: group 239.1.2.3 leaks out of zone {shown} through boundary {shown}"
}

data Site { main: Group, backup: Group }
data Fleet { sites: Map<Text, Site> }

fn site_problems(key: Text) -> List<Problem> {
  config_problems(Fleet { sites: Map.of_pairs([(key, Site { main: stray, backup: stray })]) }, [])
}

fn stray_at(path: Str) -> Text {
  "field \"{path}\": group 239.9.0.1 is scoped, but no zone owns it"
}

test "the fields under a long key are told apart" {
  start = "sites[{"a".repeat(474)}..."
  expect site_problems("a".repeat(2000)).map(problem => "{problem}")
    == [stray_at("{start}{"a".repeat(474)}].main"), stray_at("{start}{"a".repeat(472)}].backup")]
}

test "a path of 1,000 bytes is whole, and the problem has all of a longer one" {
  key = "a".repeat(988)
  found = site_problems(key)
  expect found.map(problem => "{problem}") == [
    stray_at("sites[{key}].main"),
    stray_at("sites[{"a".repeat(474)}...{"a".repeat(472)}].backup"),
  ]

  expect found[1] is :no_zone(field) and field.path == "sites[{key}].backup"
}

test "a character that a cut would split is left out" {
  expect "{site_problems("a{"é".repeat(1000)}")[0]}"
    == stray_at("sites[a{"é".repeat(236)}...{"é".repeat(237)}].main")
}

data Section { video: Pool?, next: Box<Section>? }

test "a field that's 300 sections deep keeps its name" {
  prefix = Prefix(Group(239, 1, 0, 0), 16)
  lab = Boundary { name: "lab1", filters: [Prefix(Group(239, 1, 0, 0), 17)] }
  var section = Section { video: prefix.to_pool(), next: none }
  for _ in 0..300 { section = Section { video: none, next: Box.of(section) } }

  path = "{"next.".repeat(96)}...{"next.".repeat(95)}video"
  found = config_problems(section, [Zone { name: "campus", prefix, boundaries: [lab] }])
  expect found.map(problem => "{problem}")
    == ["field \"{path}\": groups 239.1.128.0/17 leak out of zone campus through boundary lab1"]
}

// The rule in NOTES.md, one character at a time.
fn shortened_by_hand(path: Str) -> Text {
  if path.size <= 1000 { return path }

  var start = "", end = "", at = 0
  for letter in path.chars {
    if at >= path.size - 480 { end.push_char(letter) }
    at += letter.utf8_size()
    if at <= 480 { start.push_char(letter) }
  }

  "{start}...{end}"
}

// One problem of each wording.
fn problems_at(path: Str) -> List<Problem> {
  [stray.to_pool(), Prefix(Group(239, 9, 0, 0), 16).to_pool()].flat_map(pool => {
    field = Field { path, pool }
    [Problem.no_zone(field), Problem.leak(Leak { field, zone: "campus", boundary: "wan0" })].list()
  })
}

test "every wording shows how any path starts and ends" (start: Text, filler: Char, end: Text) {
  // A character that's escaped takes more room in the wording than in the path.
  middle = "{each(filler, '\n', '€', '😀')}".repeat(each(0, 250, 333, 500, 999, 1000, 5000))
  path = "{start}{middle}{end}"
  expected: LogLine = "field {shortened_by_hand(path)}: group"
  for problem in problems_at(path) { expect "{problem}".starts_with("{expected}") }
}

test "paths that only differ at one end are never worded alike" (filler: Char) {
  middle = "{each(filler, '\n', '"')}".repeat(each(479, 999, 1000, 5000))
  paths = ["a{middle}a", "a{middle}b", "b{middle}a"]
  expect Set.of(paths.flat_map(path => problems_at(path)).map(problem => "{problem}")).size == 12
}
