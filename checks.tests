import ./tests/helpers { boundary, field_problems, leak, zone }

const video = Field { path: "video", pool: Group(239, 1, 2, 3).to_pool() }
const audio = Field { path: "audio", pool: Group(239, 1, 200, 3).to_pool() }

test "a group is accepted if every boundary has some filter for it" {
  wan = boundary("wan", ["239.0.0.0/8"])
  lab = boundary("lab", ["239.9.0.0/16", "239.1.2.3/32"])
  check_fields([video], [zone("campus", "239.1.0.0/16", [wan, lab])])
}

test "each boundary that lets a group through is named, in order" {
  wan = boundary("wan", ["239.0.0.0/8"])
  lab = boundary("lab", ["239.1.0.0/17"])
  guest = boundary("guest", [])
  expect field_problems([video, audio], [zone("campus", "239.1.0.0/16", [wan, lab, guest])]) == [
    leak(video, "campus", "guest"),
    leak(audio, "campus", "lab"),
    leak(audio, "campus", "guest"),
  ]
}

test "problems come in the order of the fields, then the zones, then the boundaries" {
  stray = Field { path: "stray", pool: Group(239, 9, 0, 1).to_pool() }

  // Neither the names nor the prefixes are sorted, so only the given order passes.
  zones = [
    zone("north", "239.1.0.0/16", [boundary("wan", []), boundary("dsl", [])]),
    zone("west", "239.1.2.0/24", [boundary("lab", [])]),
    zone("east", "239.0.0.0/15", [boundary("guest", [])]),
  ]

  expect field_problems([video, stray, audio], zones) == [
    leak(video, "north", "wan"),
    leak(video, "north", "dsl"),
    leak(video, "west", "lab"),
    leak(video, "east", "guest"),
    :no_zone(stray),
    leak(audio, "north", "wan"),
    leak(audio, "north", "dsl"),
    leak(audio, "east", "guest"),
  ]
}

test "fields, zones and boundaries that share a name are each counted" {
  sealed = boundary("wan", ["239.0.0.0/8"])
  campus = zone("campus", "239.1.0.0/16", [sealed, boundary("wan", []), boundary("wan", [])])
  expect field_problems([video, video], [campus, campus])
    == List.filled(8, leak(video, "campus", "wan"))
}

test "another zone's open boundary doesn't count" {
  campus = zone("campus", "239.1.0.0/16", [boundary("wan", ["239.1.0.0/16"])])
  check_fields([video], [zone("branch", "239.2.0.0/16", [boundary("dsl", [])]), campus])
}

test "a scoped group that no zone owns is refused" {
  expect field_problems([video], []) == [:no_zone(video)]
  expect field_problems([video], [zone("branch", "239.2.0.0/16", [])]) == [:no_zone(video)]
}

test "a sealed zone doesn't excuse a wider, equal or narrower one that leaks" {
  campus = zone("campus", "239.1.0.0/16", [boundary("wan", ["239.0.0.0/8"])])
  open = zone("open", each("0.0.0.0/0", "239.1.0.0/16", "239.1.2.0/24"), [boundary("gap", [])])
  expect field_problems([video], [campus, open]) == [leak(video, "open", "gap")]
  expect field_problems([video], [open, campus]) == [leak(video, "open", "gap")]
}

test "nothing leaks from a zone with no boundaries" {
  check_fields([video], [zone("island", "239.1.0.0/16", [])])
}

test "an address outside the block is accepted, even in a zone that filters nothing" {
  group = each(Group(238, 255, 255, 255), Group(240, 0, 0, 0), Group(10, 0, 0, 239))
  check_fields([Field { path: "feed", pool: group.to_pool() }], [])
  check_fields(
    [Field { path: "feed", pool: group.to_pool() }],
    [zone("all", "0.0.0.0/0", [boundary("gap", [])])],
  )
}
