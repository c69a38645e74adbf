// Checks 65,536 groups against 256 zones, each of which has 16 boundaries with 16 filters.

import groupscope { Boundary, Group, Prefix, Zone }

data Feed { name: Text, group: Group }
data Site { feeds: List<Feed> }
data Fleet { sites: List<Site> }

// Site n uses 239.n.0.0/16. The filter that stops it comes last, which is the slowest case.
fn zone_of(site: u8) -> Zone {
  prefix = Prefix(Group(239, site, 0, 0), 16)
  filters = List.filled_by(15, n => Prefix(Group(232, u8(n), 0, 0), 16)) + [prefix]
  boundaries = List.filled_by(16, n => Boundary { name: "eth{n}", filters })
  Zone { name: "site{site}", prefix, boundaries }
}

fn site_of(site: u8) -> Site {
  Site {
    feeds: List.filled_by(256, n => Feed { name: "feed{n}", group: Group(239, site, 0, u8(n)) }),
  }
}

fn problems(fleet: Fleet, zones: [Zone]) -> List<Text> {
  groupscope.check_config(fleet, zones) catch refused {
    return refused.problems.map(problem => "{problem}")
  }

  []
}

fn main() {
  fleet = Fleet { sites: List.filled_by(256, n => site_of(u8(n))) }
  var zones = List.filled_by(256, n => zone_of(u8(n)))
  if not problems(fleet, zones).is_empty() { panic("a sealed network was refused") }

  zones[255].boundaries[15].filters.clear()
  expected = List.filled_by(256, n => {
    path = "sites[255].feeds[{n}].group"
    "field \"{path}\": group 239.255.0.{n} leaks out of zone site255 through boundary eth15"
  })

  if problems(fleet, zones) != expected {
    panic("the one open boundary wasn't reported for each of its groups")
  }
}
