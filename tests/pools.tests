// Which runs of a pool are blamed, and in what order.
import groupscope { Field, Group, Pool, Prefix, check_config, check_fields, find_groups }
import ./helpers {
  boundary, campus, field_problems, leak, pool, prefix, studio, video, worded_problems, zone,
}

test "only the part of a pool that's past the filter leaks" {
  check_config(video("239.1.0.0/17"), [campus()])
  expect worded_problems(video("239.1.0.0/16"), [campus()])
    == [`field video: groups 239.1.128.0/17 leak out of zone campus through boundary lab1`]
  expect worded_problems(video("239.1.127.250-239.1.128.0"), [campus()])
    == [`field video: group 239.1.128.0 leaks out of zone campus through boundary lab1`]
  expect worded_problems(video("239.1.127.250-239.1.128.1"), [campus()])
    == [`field video: groups 239.1.128.0/31 leak out of zone campus through boundary lab1`]
}

test "filters can cover a pool between them, overlapping and in any order" {
  service = video("239.2.0.10-239.2.0.200")
  check_config(service, [
    studio(["239.2.0.128/25", "239.2.0.0/26", "239.2.0.64/26", "239.2.0.16/28"]),
  ])
  expect worded_problems(service, [studio(["239.2.0.100", "239.2.0.64/27"])]) == [
    `field video: groups 239.2.0.10/31, 239.2.0.12/30, 239.2.0.16/28, 239.2.0.32/27 leak out of zone studio through boundary up`,
    `field video: groups 239.2.0.96/30 leak out of zone studio through boundary up`,
    `field video: groups 239.2.0.101/32, 239.2.0.102/31, 239.2.0.104/29, 239.2.0.112/28, 239.2.0.128/26, 239.2.0.192/29, 239.2.0.200/32 leak out of zone studio through boundary up`,
  ]
}

test "a pool's addresses outside the scoped block are never blamed" {
  check_config(video(each("232.0.0.0/8", "240.0.0.0-255.255.255.255")), [])
  expect worded_problems(video(each("238.255.255.0-240.0.0.5", "0.0.0.0/0")), [])
    == [`field video: groups 239.0.0.0/8 are scoped, but no zone owns them`]
  expect worded_problems(video("224.0.0.0/4"), [zone("all", "0.0.0.0/0", [boundary("isp", [])])])
    == [`field video: groups 239.0.0.0/8 leak out of zone all through boundary isp`]
}

test "a pool can span several zones" {
  check_config(video("239.3.0.0/23"), [
    zone("b", "239.3.1.0/24", []),
    zone("a", "239.3.0.0/24", []),
  ])

  zones = [
    zone("b", "239.3.1.0/24", [boundary("x", [])]),
    zone("a", "239.3.0.0/24", [boundary("y", [])]),
  ]
  expect worded_problems(video("239.2.255.254-239.3.2.0"), zones) == [
    `field video: groups 239.2.255.254/31 are scoped, but no zone owns them`,
    `field video: group 239.3.2.0 is scoped, but no zone owns it`,
    `field video: groups 239.3.1.0/24 leak out of zone b through boundary x`,
    `field video: groups 239.3.0.0/24 leak out of zone a through boundary y`,
  ]
}

test "every zone that owns part of a pool is checked" {
  org = zone("org", "239.0.0.0/8", [boundary("isp", ["239.1.0.0/17"])])
  expect worded_problems(video("239.1.127.0-239.2.0.9"), [campus(), org]) == [
    `field video: groups 239.1.128.0/17 leak out of zone campus through boundary lab1`,
    `field video: groups 239.1.128.0/17, 239.2.0.0/29, 239.2.0.8/31 leak out of zone org through boundary isp`,
  ]
}

fn video_field(text: Str) -> Field { Field { path: "video", pool: pool(text) } }

test "each problem of a pool holds its own run, and those with no zone come first" {
  campus = zone("campus", "239.1.0.0/16", [boundary("lab", ["239.1.64.0/18"])])
  expect field_problems([video_field("239.0.255.0-239.2.0.0")], [campus]) == [
    :no_zone(video_field("239.0.255.0/24")),
    :no_zone(video_field("239.2.0.0")),
    leak(video_field("239.1.0.0/18"), "campus", "lab"),
    leak(video_field("239.1.128.0/17"), "campus", "lab"),
  ]
}

test "runs that touch aren't joined across fields, zones or boundaries of the same name" {
  (low, high, both) =
    (video_field("239.1.0.0/24"), video_field("239.1.1.0/24"), video_field("239.1.0.0/23"))
  open = boundary("wan", [])
  halves = [boundary("wan", ["239.1.1.0/24"]), boundary("wan", ["239.1.0.0/24"])]
  expected = [leak(low, "campus", "wan"), leak(high, "campus", "wan")]
  expect field_problems([low, high], []) == [:no_zone(low), :no_zone(high)]
  expect field_problems([low, high], [zone("campus", "239.1.0.0/16", [open])]) == expected
  expect field_problems([both], [zone("campus", "239.1.0.0/16", halves.list())]) == expected
  expect field_problems(
    [both],
    [zone("campus", "239.1.0.0/24", [open]), zone("campus", "239.1.1.0/24", [open])],
  ) == expected
}

data Mixed { control: Group, sites: Map<Text, List<Pool>>, note: Prefix, backup: Group }

test "pools are listed whole among the groups, and the list is checked as the configuration is" {
  east = ["239.1.0.0/24", "239.1.200.0/24", "239.1.201.0/24"].map(text => pool(text))
  config = Mixed {
    control: Group(239, 9, 0, 1),
    sites: Map.of_pairs([("east", east)]),
    note: prefix("239.7.0.0/16"),
    backup: Group(239, 1, 200, 2),
  }

  fields = find_groups(config)
  expect fields.map(field => "{field.path} {field.pool}") == [
    "control 239.9.0.1",
    "sites[east][0] 239.1.0.0-239.1.0.255",
    "sites[east][1] 239.1.200.0-239.1.200.255",
    "sites[east][2] 239.1.201.0-239.1.201.255",
    "backup 239.1.200.2",
  ]

  expected: List<Text> = [
    `field control: group 239.9.0.1 is scoped, but no zone owns it`,
    `field "sites[east][1]": groups 239.1.200.0/24 leak out of zone campus through boundary lab1`,
    `field "sites[east][2]": groups 239.1.201.0/24 leak out of zone campus through boundary lab1`,
    `field backup: group 239.1.200.2 leaks out of zone campus through boundary lab1`,
  ]

  expect worded_problems(config, [campus()]) == expected
  expect check_fields(fields, [campus()]) fails groupscope.Refused { problems }
    and problems.map(problem => "{problem}") == expected
}
