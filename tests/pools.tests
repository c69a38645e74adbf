// The cases from the tickets for pools, and for wording their runs as prefixes.
import groupscope { Group, Pool, Prefix, Zone, check_config, check_fields, find_groups }
import ./helpers { boundary, campus, pool, prefix, worded_problems, zone }

data Service { video: Pool }

fn video(text: Str) -> Service { Service { video: pool(text) } }

test "only the part of a pool that's past the filter leaks" {
  check_config(video("239.1.0.0/17"), [campus()])
  expect worded_problems(video("239.1.0.0/16"), [campus()])
    == [`field video: groups 239.1.128.0/17 leak out of zone campus through boundary lab1`]
  expect worded_problems(video("239.1.127.250-239.1.128.0"), [campus()])
    == [`field video: group 239.1.128.0 leaks out of zone campus through boundary lab1`]
  expect worded_problems(video("239.1.127.250-239.1.128.1"), [campus()])
    == [`field video: groups 239.1.128.0/31 leak out of zone campus through boundary lab1`]
}

test "a run that's worded as a prefix is still read and printed as a range" {
  expect check_config(video("239.1.0.0/16"), [campus()]) fails groupscope.Refused { problems }
    and problems is [:leak(leak)]
    and leak.field.pool.first == Group(239, 1, 128, 0)
    and leak.field.pool.last == Group(239, 1, 255, 255)
    and "{leak.field.pool}" == "239.1.128.0-239.1.255.255"
}

fn studio(filters: [Str]) -> Zone { zone("studio", "239.2.0.0/24", [boundary("up", filters)]) }

test "a pool is accepted once its leaks' prefixes are added to the filters" {
  expect worded_problems(video("239.2.0.0/24"), [studio(["239.2.0.64/26"])]) == [
    `field video: groups 239.2.0.0/26 leak out of zone studio through boundary up`,
    `field video: groups 239.2.0.128/25 leak out of zone studio through boundary up`,
  ]
  check_config(video("239.2.0.0/24"), [studio(["239.2.0.64/26", "239.2.0.0/26", "239.2.0.128/25"])])
}

// The narrowest prefix round this run is 239.2.0.0/24, whose other addresses are all filtered.
test "a run that isn't one prefix is worded without the sound addresses round it" {
  filters = ["239.2.0.0/26", "239.2.0.192/26"]
  expect worded_problems(video("239.2.0.0/24"), [studio(filters)]) == [
    `field video: groups 239.2.0.64/26, 239.2.0.128/26 leak out of zone studio through boundary up`,
  ]
}

test "nor does a run with no zone take in a zone beside it" {
  expect worded_problems(video("239.0.0.0/14"), [zone("low", "239.0.0.0/16", [])])
    == [`field video: groups 239.1.0.0/16, 239.2.0.0/15 are scoped, but no zone owns them`]
}

test "filters can cover a pool between them, overlapping and in any order" {
  service = video("239.2.0.10-239.2.0.200")
  check_config(service, [
    studio(["239.2.0.128/25", "239.2.0.0/26", "239.2.0.64/26", "239.2.0.16/28"]),
  ])
  expect worded_problems(service, [studio(["239.2.0.100", "239.2.0.64/27"])]) == [
    `field video: groups 239.2.0.10/31, 239.2.0.12/30, 239.2.0.16/28, 239.2.0.32/27 leak out of zone studio through boundary up`,
    `field video: groups 239.2.0.96/30 leak out of zone studio through boundary up`,
    `field video: groups 239.2.0.101/32, 239.2.0.102/31, 239.2.0.104/29, 239.2.0.112/28, 239.2.0.128/26, 239.2.0.192/29, 239.2.0.200/32 leak out of zone studio through boundary up`,
  ]
}

test "a pool's addresses outside the scoped block are never blamed" {
  check_config(video(each("232.0.0.0/8", "240.0.0.0-255.255.255.255")), [])
  expect worded_problems(video(each("238.255.255.0-240.0.0.5", "0.0.0.0/0")), [])
    == [`field video: groups 239.0.0.0/8 are scoped, but no zone owns them`]
  expect worded_problems(video("224.0.0.0/4"), [zone("all", "0.0.0.0/0", [boundary("isp", [])])])
    == [`field video: groups 239.0.0.0/8 leak out of zone all through boundary isp`]
}

test "a pool can span several zones" {
  check_config(video("239.3.0.0/23"), [
    zone("b", "239.3.1.0/24", []),
    zone("a", "239.3.0.0/24", []),
  ])

  zones = [
    zone("b", "239.3.1.0/24", [boundary("x", [])]),
    zone("a", "239.3.0.0/24", [boundary("y", [])]),
  ]
  expect worded_problems(video("239.2.255.254-239.3.2.0"), zones) == [
    `field video: groups 239.2.255.254/31 are scoped, but no zone owns them`,
    `field video: group 239.3.2.0 is scoped, but no zone owns it`,
    `field video: groups 239.3.1.0/24 leak out of zone b through boundary x`,
    `field video: groups 239.3.0.0/24 leak out of zone a through boundary y`,
  ]
}

test "every zone that owns part of a pool is checked" {
  org = zone("org", "239.0.0.0/8", [boundary("isp", ["239.1.0.0/17"])])
  expect worded_problems(video("239.1.127.0-239.2.0.9"), [campus(), org]) == [
    `field video: groups 239.1.128.0/17 leak out of zone campus through boundary lab1`,
    `field video: groups 239.1.128.0/17, 239.2.0.0/29, 239.2.0.8/31 leak out of zone org through boundary isp`,
  ]
}

data Mixed { control: Group, sites: Map<Text, List<Pool>>, note: Prefix, backup: Group }

test "pools are listed whole among the groups, and the list is checked as the configuration is" {
  east = ["239.1.0.0/24", "239.1.200.0/24", "239.1.201.0/24"].map(text => pool(text))
  config = Mixed {
    control: Group(239, 9, 0, 1),
    sites: Map.of_pairs([("east", east)]),
    note: prefix("239.7.0.0/16"),
    backup: Group(239, 1, 200, 2),
  }

  fields = find_groups(config)
  expect fields.map(field => "{field.path} {field.pool}") == [
    "control 239.9.0.1",
    "sites[east][0] 239.1.0.0-239.1.0.255",
    "sites[east][1] 239.1.200.0-239.1.200.255",
    "sites[east][2] 239.1.201.0-239.1.201.255",
    "backup 239.1.200.2",
  ]

  expected: List<Text> = [
    `field control: group 239.9.0.1 is scoped, but no zone owns it`,
    `field "sites[east][1]": groups 239.1.200.0/24 leak out of zone campus through boundary lab1`,
    `field "sites[east][2]": groups 239.1.201.0/24 leak out of zone campus through boundary lab1`,
    `field backup: group 239.1.200.2 leaks out of zone campus through boundary lab1`,
  ]

  expect worded_problems(config, [campus()]) == expected
  expect check_fields(fields, [campus()]) fails groupscope.Refused { problems }
    and problems.map(problem => "{problem}") == expected
}

data Relayed { control: Group, relays: Map<Pool, Pool> }

test "a whole refusal words a run as a prefix, and a pool in its path as a range" {
  config = Relayed {
    control: Group(239, 9, 0, 1),
    relays: Map.of_pairs([(pool("239.1.0.0/24"), pool("239.1.200.0/24"))]),
  }

  expect check_config(config, [campus()]) fails groupscope.Refused { problems }
    and "{groupscope.Refused { problems }}"
      == `field control: group 239.9.0.1 is scoped, but no zone owns it; field "relays[239.1.0.0-239.1.0.255]": groups 239.1.200.0/24 leak out of zone campus through boundary lab1`
}
