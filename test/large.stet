// Checks 65,536 groups, and then 100 pools of 16 million each, against 256 zones. Each zone has 16
// boundaries with 16 filters. Then it words 10,000 of the runs that take the most prefixes.

import groupscope { Boundary, Config, Group, Pool, Prefix, Zone }

data Feed { name: Text, group: Group }
data Site { feeds: List<Feed> }
data Fleet { sites: List<Site> }
data Pooled { pools: List<Pool> }

// Site n uses 239.n.0.0/16. The filter that stops it comes last, which is the slowest case.
fn zone_of(site: u8) -> Zone {
  prefix = Prefix(Group(239, site, 0, 0), 16)
  filters = List.filled_by(15, n => Prefix(Group(232, u8(n), 0, 0), 16)) + [prefix]
  boundaries = List.filled_by(16, n => Boundary { name: "eth{n}", filters })
  Zone { name: "site{site}", prefix, boundaries }
}

fn site_of(site: u8) -> Site {
  Site {
    feeds: List.filled_by(256, n => Feed { name: "feed{n}", group: Group(239, site, 0, u8(n)) }),
  }
}

// tests/helpers.tests has this too, but only a test can import it from there.
fn worded_problems(config: any Config, zones: [Zone]) -> List<Text> {
  groupscope.check_config(config, zones) catch refused {
    return refused.problems.map(problem => "{problem}")
  }

  []
}

fn check_pools(zones: [Zone], expected: [Text]) {
  pooled = Pooled { pools: List.filled(100, Prefix(Group(239, 0, 0, 0), 8).to_pool()) }
  start = Clock.monotonic()
  if worded_problems(pooled, zones) != expected { panic("the pools got the wrong answer") }
  if Clock.monotonic() - start > 10s { panic("the pools took over 10 seconds") }
}

fn check_longest_wording() {
  ragged = Pool(Group(239, 0, 0, 1), Group(239, 255, 255, 254))
  lines = worded_problems(Pooled { pools: List.filled(10_000, ragged) }, [])
  if lines.size != 10_000 or lines.any(line => line.count("/") != 46) {
    panic("a run wasn't worded as its 46 prefixes")
  }
}

fn main() {
  fleet = Fleet { sites: List.filled_by(256, n => site_of(u8(n))) }
  var zones = List.filled_by(256, n => zone_of(u8(n)))
  if not worded_problems(fleet, zones).is_empty() { panic("a sealed network was refused") }
  check_pools(zones, [])

  zones[255].boundaries[15].filters.clear()
  expected = List.filled_by(256, n => {
    path = "sites[255].feeds[{n}].group"
    "field \"{path}\": group 239.255.0.{n} leaks out of zone site255 through boundary eth15"
  })

  if worded_problems(fleet, zones) != expected {
    panic("the one open boundary wasn't reported for each of its groups")
  }

  leak = "groups 239.255.0.0/16 leak out of zone site255 through boundary eth15"
  check_pools(zones, List.filled_by(100, n => "field \"pools[{n}]\": {leak}"))
  check_longest_wording()
}
