// How a problem words a path that's too long to be shown whole.
import groupscope { Boundary, Field, Group, Leak, Pool, Prefix, Problem, Zone }
import ./helpers { config_problems, stray }

data Site { main: Group, backup: Group }
data Fleet { sites: Map<Text, Site> }

fn site_problems(key: Text) -> List<Problem> {
  config_problems(Fleet { sites: Map.of_pairs([(key, Site { main: stray, backup: stray })]) }, [])
}

fn stray_at(path: Str) -> Text {
  "field \"{path}\": group 239.9.0.1 is scoped, but no zone owns it"
}

test "the fields under a long key are told apart" {
  start = "sites[{"a".repeat(474)}..."
  expect site_problems("a".repeat(2000)).map(problem => "{problem}")
    == [stray_at("{start}{"a".repeat(474)}].main"), stray_at("{start}{"a".repeat(472)}].backup")]
}

test "a path of 1,000 bytes is whole, and the problem has all of a longer one" {
  key = "a".repeat(988)
  found = site_problems(key)
  expect found.map(problem => "{problem}") == [
    stray_at("sites[{key}].main"),
    stray_at("sites[{"a".repeat(474)}...{"a".repeat(472)}].backup"),
  ]

  expect found[1] is :no_zone(field) and field.path == "sites[{key}].backup"
}

test "a character that a cut would split is left out" {
  expect "{site_problems("a{"é".repeat(1000)}")[0]}"
    == stray_at("sites[a{"é".repeat(236)}...{"é".repeat(237)}].main")
}

data Section { video: Pool?, next: Box<Section>? }

test "a field that's 300 sections deep keeps its name" {
  prefix = Prefix(Group(239, 1, 0, 0), 16)
  lab = Boundary { name: "lab1", filters: [Prefix(Group(239, 1, 0, 0), 17)] }
  var section = Section { video: prefix.to_pool(), next: none }
  for _ in 0..300 { section = Section { video: none, next: Box.of(section) } }

  path = "{"next.".repeat(96)}...{"next.".repeat(95)}video"
  found = config_problems(section, [Zone { name: "campus", prefix, boundaries: [lab] }])
  expect found.map(problem => "{problem}")
    == ["field \"{path}\": groups 239.1.128.0/17 leak out of zone campus through boundary lab1"]
}

// The rule in NOTES.md, one character at a time.
fn shortened_by_hand(path: Str) -> Text {
  if path.size <= 1000 { return path }

  var start = "", end = "", at = 0
  for letter in path.chars {
    if at >= path.size - 480 { end.push_char(letter) }
    at += letter.utf8_size()
    if at <= 480 { start.push_char(letter) }
  }

  "{start}...{end}"
}

// One problem of each wording.
fn problems_at(path: Str) -> List<Problem> {
  [stray.to_pool(), Prefix(Group(239, 9, 0, 0), 16).to_pool()].flat_map(pool => {
    field = Field { path, pool }
    [Problem.no_zone(field), Problem.leak(Leak { field, zone: "campus", boundary: "wan0" })].list()
  })
}

test "every wording shows how any path starts and ends" (start: Text, filler: Char, end: Text) {
  // A character that's escaped takes more room in the wording than in the path.
  middle = "{each(filler, '\n', '€', '😀')}".repeat(each(0, 250, 333, 500, 999, 1000, 5000))
  path = "{start}{middle}{end}"
  expected: LogLine = "field {shortened_by_hand(path)}: group"
  for problem in problems_at(path) { expect "{problem}".starts_with("{expected}") }
}

test "paths that only differ at one end are never worded alike" (filler: Char) {
  middle = "{each(filler, '\n', '"')}".repeat(each(479, 999, 1000, 5000))
  paths = ["a{middle}a", "a{middle}b", "b{middle}a"]
  expect Set.of(paths.flat_map(path => problems_at(path)).map(problem => "{problem}")).size == 12
}
