fn prefix(text: Str) -> Prefix { Prefix.parse(text) else panic("{text} isn't a prefix") }

fn boundary(name: Str, filters: [Str]) -> Boundary {
  Boundary { name, filters: filters.map(text => prefix(text)) }
}

fn zone(name: Str, owned: Str, take boundaries: List<Boundary>) -> Zone {
  Zone { name, prefix: prefix(owned), boundaries }
}

fn leak(field: Field, zone: Str, boundary: Str) -> Problem { :leak(Leak { field, zone, boundary }) }

fn refusals(fields: [Field], zones: [Zone]) -> List<Problem> {
  check_fields(fields, zones) catch refused { return refused.problems }
  []
}

const video = Field { path: "video", group: Group(239, 1, 2, 3) }
const audio = Field { path: "audio", group: Group(239, 1, 200, 3) }

test "a group is accepted if every boundary has some filter for it" {
  wan = boundary("wan", ["239.0.0.0/8"])
  lab = boundary("lab", ["239.9.0.0/16", "239.1.2.3/32"])
  check_fields([video], [zone("campus", "239.1.0.0/16", [wan, lab])])
}

test "each boundary that lets a group through is named, in order" {
  wan = boundary("wan", ["239.0.0.0/8"])
  lab = boundary("lab", ["239.1.0.0/17"])
  guest = boundary("guest", [])
  expect refusals([video, audio], [zone("campus", "239.1.0.0/16", [wan, lab, guest])]) == [
    leak(video, "campus", "guest"),
    leak(audio, "campus", "lab"),
    leak(audio, "campus", "guest"),
  ]
}

test "another zone's open boundary doesn't count" {
  campus = zone("campus", "239.1.0.0/16", [boundary("wan", ["239.1.0.0/16"])])
  check_fields([video], [zone("branch", "239.2.0.0/16", [boundary("dsl", [])]), campus])
}

test "a scoped group that no zone owns is refused" {
  expect refusals([video], []) == [:no_zone(video)]
  expect refusals([video], [zone("branch", "239.2.0.0/16", [])]) == [:no_zone(video)]
}

test "a sealed zone doesn't excuse a wider, equal or narrower one that leaks" {
  campus = zone("campus", "239.1.0.0/16", [boundary("wan", ["239.0.0.0/8"])])
  open = zone("open", each("0.0.0.0/0", "239.1.0.0/16", "239.1.2.0/24"), [boundary("gap", [])])
  expect refusals([video], [campus, open]) == [leak(video, "open", "gap")]
  expect refusals([video], [open, campus]) == [leak(video, "open", "gap")]
}

test "nothing leaks from a zone with no boundaries" {
  check_fields([video], [zone("island", "239.1.0.0/16", [])])
}

test "an address outside the block is accepted, even in a zone that filters nothing" {
  group = each(Group(238, 255, 255, 255), Group(240, 0, 0, 0), Group(10, 0, 0, 239))
  check_fields([Field { path: "feed", group }], [])
  check_fields([Field { path: "feed", group }], [zone("all", "0.0.0.0/0", [boundary("gap", [])])])
}
