// Compares the check of a pool, and its wording, with a model that looks at each address in turn.
import groupscope { Boundary, Field, Group, Leak, Pool, Prefix, Problem, Zone }
import ./helpers { config_problems }

// Everything is drawn from 32 addresses, so that pools, zones and filters often overlap.
type Offset = Int where 0 <= it < 32
type HostBits = Int where 0 <= it <= 5
data Block { offset: Offset, host_bits: HostBits }
data Site { owned: Block, boundaries: List<List<Block>> }

fn group_at(address: Int) -> Group { Group { bits: u32(address) } }

fn prefix_of(base: Int, block: Block) -> Prefix {
  address = base + block.offset
  Prefix(group_at(address - address % (1 << block.host_bits)), 32 - block.host_bits)
}

fn zones_of(base: Int, sites: [Site]) -> List<Zone> {
  List.filled_by(sites.size, z => Zone {
    name: "zone{z}",
    prefix: prefix_of(base, sites[z].owned),
    boundaries: List.filled_by(sites[z].boundaries.size, b => Boundary {
      name: "boundary{b}",
      filters: sites[z].boundaries[b].map(block => prefix_of(base, block)),
    }),
  })
}

fn has(prefix: Prefix, address: Int) -> Bool {
  (address >> (32 - prefix.length)) == (Int(prefix.first.bits) >> (32 - prefix.length))
}

fn scoped_runs(pool: Pool, is_bad: fn(Int) -> Bool) -> List<Field> {
  var runs = List<Field>(), was_bad = false
  for address in Int(pool.first.bits)..=Int(pool.last.bits) {
    is_blamed = (address >> 24) == 239 and is_bad(address)
    if is_blamed {
      first = if was_bad and runs.pop() is some(run) { run.pool.first } else { group_at(address) }
      runs.push(Field { path: "", pool: Pool(first, group_at(address)) })
    }

    was_bad = is_blamed
  }

  runs
}

fn model(pool: Pool, zones: [Zone]) -> List<Problem> {
  strays = scoped_runs(pool, address => not zones.any(zone => has(zone.prefix, address)))
  var problems = strays.map(field => Problem.no_zone(field))
  for zone in zones {
    for boundary in zone.boundaries {
      leaking = scoped_runs(pool, address => {
        has(zone.prefix, address) and not boundary.filters.any(filter => has(filter, address))
      })

      for field in leaking {
        problems.push(:leak(Leak { field, zone: zone.name, boundary: boundary.name }))
      }
    }
  }

  problems
}

test "a pool is judged as its addresses would be" (a: Offset, b: Offset, sites: List<Site>) {
  // The addresses are inside the scoped block, and then across each of its edges.
  for base in [0xef01_0000, 0xef00_0000 - 8, 0xf000_0000 - 24] {
    zones = zones_of(base, sites)
    first = base + min(a, b)
    pool = Pool(group_at(first), group_at(base + max(a, b)))
    problems = config_problems(pool, zones)
    expect problems == model(pool, zones)

    listed = List.filled_by((a - b).abs() + 1, n => group_at(first + n))
    expect problems.is_empty() == config_problems(listed, zones).is_empty()
  }
}

// What an operator would copy from a problem's wording, read as filters are.
fn copied(problem: Problem) -> List<Prefix> {
  "{problem}".words().filter_map(word => Prefix.parse(word.trim_suffix(",")))
}

test "a problem's wording gives each address of its run once, and no other" (a: Offset, b: Offset) {
  base = 0xef01_0000
  field = Field {
    path: "video",
    pool: Pool(group_at(base + min(a, b)), group_at(base + max(a, b))),
  }

  problem = each(Problem.no_zone(field), Problem.leak(Leak { field, zone: "z", boundary: "b" }))
  prefixes = copied(problem)
  for offset in -1..=32 {
    times = prefixes.count(prefix => has(prefix, base + offset))
    expect times == if min(a, b) <= offset <= max(a, b) { 1 } else { 0 }
  }
}

test "pasting a leak's wording ends that leak alone" (a: Offset, b: Offset, sites: List<Site>) {
  base = 0xef01_0000
  zones = zones_of(base, sites)
  pool = Pool(group_at(base + min(a, b)), group_at(base + max(a, b)))
  problems = config_problems(pool, zones)
  for problem in problems {
    :leak(leak) = problem else continue
    var mended = copy zones
    edit zone = mended.first_where(zone => zone.name == leak.zone) else panic("no such zone")
    edit boundary = zone.boundaries.first_where(boundary => boundary.name == leak.boundary)
      else panic("no such boundary")
    boundary.filters.append(copied(problem))
    expect config_problems(pool, mended) == problems.filter(other => other != problem)
  }
}
