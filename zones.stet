// The operator's zones, and the rule that keeps a scoped group inside its own.

part of groupscope

// A region that the groups in `prefix` are meant to stay inside. `boundaries` has no default, since
// an empty list says that the zone is isolated, and then nothing can leak from it.
pub data Zone { name: Text, prefix: Prefix, boundaries: List<Boundary> }

// An interface on a zone's edge. It stops a group that matches any of `filters`, and passes the
// rest.
pub data Boundary { name: Text, filters: List<Prefix> }

// A pool, and where the configuration has it, such as `feeds[2].group`. A group is a pool of one.
pub data Field { path: Text, pool: Pool }

// A reason to refuse a configuration. Its Field's `pool` is just the run of addresses that it's
// about. A `no_zone` is a run that's scoped, but that no zone owns.
pub type Problem = leak(Leak) | no_zone(Field)

// The zone owns the field's addresses, and this boundary of it lets them through.
pub data Leak { field: Field, zone: Text, boundary: Text }

// Everything that's wrong with a configuration, in the order of its fields.
pub data Refused { problems: List<Problem> }

pub fn Zone.owns(self, group: Group) -> Bool {
  claim result == has_prefix(group, @prefix)

  @prefix.matches(group)
}

pub fn Boundary.stops(self, group: Group) -> Bool {
  claim result == is_filtered(group, self)

  @filters.any(filter => filter.matches(group))
}

// Adding a run's prefixes to a boundary's filters stops all of the run, and cuts off nothing else.
pub proof fn pasting_stops_just_the_run(run: Pool, boundary: Boundary, mended: Boundary) {
  require mended.filters == boundary.filters + run.prefixes()

  claim every group: Group {
    is_filtered(group, mended) == (is_in(group, run) or is_filtered(group, boundary))
  }
}

// Checks groups and pools that the caller has already listed.
pub fn check_fields(fields: [Field], zones: [Zone]) fails Refused {
  claim succeeds == every field in fields { is_pool_allowed(field.pool, zones) }
  claim if fails Refused { problems } { is_exact_report(problems, fields, zones) }
  claim if fails Refused { problems } { problems == report_in_order(fields, zones) }

  // No leak is ever accepted, and a scoped group is never accepted just because its zone is
  // missing.
  claim if succeeds {
    every field in fields {
      every group: Group {
        if is_in(group, field.pool) and group.is_admin_scoped() {
          (any zone in zones { zone.owns(group) }) and every zone in zones {
            if zone.owns(group) {
              every boundary in zone.boundaries { boundary.stops(group) }
            }
          }
        }
      }
    }
  }

  // Nobody who stays outside 239.0.0.0/8 is refused, whatever the zones say.
  claim if every field in fields {
    field.pool.last.bits < 0xef00_0000 or field.pool.first.bits >= 0xf000_0000
  } {
    succeeds
  }

  problems = fields.flat_map(field => problems_of(field, zones))
  if not problems.is_empty() { fail Refused { problems } }
}

// Every zone that owns an address counts, and not just the narrowest. The same prefix is often
// reused at several sites, and a configuration doesn't say which one it will run at.
fn problems_of(field: Field, zones: [Zone]) -> List<Problem> {
  claim result.is_empty() == is_pool_allowed(field.pool, zones)
  claim every problem in result { is_real(problem, field, zones) }
  claim reports_all(result, field, zones)
  claim result == field_report(field, zones)

  proof report_is_exact(field, zones)
  if field.pool.first == field.pool.last {
    group_problems(field, zones)
  } else {
    pool_problems(field, zones)
  }
}

// `pool_problems` would give a lone group the same answer, but takes up to five times as long.
fn group_problems(field: Field, zones: [Zone]) -> List<Problem> {
  proved require field.pool.first == field.pool.last

  claim result == field_report(field, zones)

  proof lone_stray(field, zones)
  group = field.pool.first
  if not group.is_admin_scoped() { return [] }
  if not zones.any(zone => zone.owns(group)) { return [:no_zone(field)] }
  zones.flat_map(zone => if zone.owns(group) { zone.leaks_of(field) } else { [] })
}

fn Zone.leaks_of(self, field: Field) -> List<Problem> {
  spec group = field.pool.first

  claim if group == field.pool.last and starts_with_239(group) and has_prefix(group, @prefix) {
    result == zone_report(field, self)
  }

  proof lone_leaks(field, self)
  @boundaries.filter_map(boundary => {
    if boundary.stops(field.pool.first) { return none }
    Problem.leak(Leak { field, zone: @name, boundary: boundary.name })
  })
}

const scoped_block = Pool(Group(239, 0, 0, 0), Group(239, 255, 255, 255))

fn pool_problems(field: Field, zones: [Zone]) -> List<Problem> {
  claim result == field_report(field, zones)

  scoped = field.pool.overlap(scoped_block) else return []
  strays = scoped.runs_outside(zones.map(zone => zone.prefix))
  proof runs_are_unique(strays, stray_runs(field.pool, zones))
  strays.map(run => Problem.no_zone(Field { path: field.path, pool: run }))
    + zones.flat_map(zone => zone.pool_leaks(field))
}

fn Zone.pool_leaks(self, field: Field) -> List<Problem> {
  claim result == zone_report(field, self)

  owned = field.pool.overlap(@prefix.to_pool()) else return []
  scoped = owned.overlap(scoped_block) else return []
  @boundaries.flat_map(boundary => {
    runs = scoped.runs_outside(boundary.filters)
    proof runs_are_unique(runs, leak_runs(field.pool, self, boundary))
    runs.map(run => Problem.leak(Leak {
      field: Field { path: field.path, pool: run },
      zone: @name,
      boundary: boundary.name,
    }))
  })
}

// The claims' definitions, which call none of the code above.

pub spec fn is_filtered(group: Group, boundary: Boundary) -> Bool {
  any filter in boundary.filters { has_prefix(group, filter) }
}

pub spec fn has_zone(group: Group, zones: [Zone]) -> Bool {
  any zone in zones { has_prefix(group, zone.prefix) }
}

pub spec fn leaks(group: Group, zone: Zone, boundary: Boundary) -> Bool {
  starts_with_239(group) and has_prefix(group, zone.prefix) and not is_filtered(group, boundary)
}

pub spec fn is_allowed(group: Group, zones: [Zone]) -> Bool {
  opaque

  (not starts_with_239(group) or has_zone(group, zones)) and every zone in zones {
    every boundary in zone.boundaries { not leaks(group, zone, boundary) }
  }
}

// Whether each of the pool's addresses would be allowed as a group.
pub spec fn is_pool_allowed(pool: Pool, zones: [Zone]) -> Bool {
  every group: Group {
    if is_in(group, pool) { is_allowed(group, zones) }
  }
}

spec fn is_stray(group: Group, zones: [Zone]) -> Bool {
  starts_with_239(group) and not has_zone(group, zones)
}

// Whether the problem is about this field, and all that it says is true of each address in its run.
pub spec fn is_real(problem: Problem, field: Field, zones: [Zone]) -> Bool {
  match problem {
    :no_zone(blamed) => is_part(blamed, field) and every group: Group {
      if is_in(group, blamed.pool) { is_stray(group, zones) }
    }
    :leak(leak) => is_part(leak.field, field) and any zone in zones {
      zone.name == leak.zone and any boundary in zone.boundaries {
        boundary.name == leak.boundary and every group: Group {
          if is_in(group, leak.field.pool) { leaks(group, zone, boundary) }
        }
      }
    }
  }
}

spec fn is_part(blamed: Field, field: Field) -> Bool {
  blamed.path == field.path
    and is_in(blamed.pool.first, field.pool)
    and is_in(blamed.pool.last, field.pool)
}

// Whether the list has everything that's wrong with each address of this field.
pub spec fn reports_all(problems: [Problem], field: Field, zones: [Zone]) -> Bool {
  every group: Group {
    if is_in(group, field.pool) {
      (if is_stray(group, zones) {
        any problem in problems { names_stray(problem, field, group) }
      })
        and every zone in zones {
          every boundary in zone.boundaries {
            if leaks(group, zone, boundary) {
              any problem in problems { names_leak(problem, field, group, zone, boundary) }
            }
          }
        }
    }
  }
}

spec fn names_stray(problem: Problem, field: Field, group: Group) -> Bool {
  problem is :no_zone(blamed) and is_part(blamed, field) and is_in(group, blamed.pool)
}

spec fn names_leak(
  problem: Problem,
  field: Field,
  group: Group,
  zone: Zone,
  boundary: Boundary,
) -> Bool {
  problem is :leak(leak)
    and is_part(leak.field, field)
    and is_in(group, leak.field.pool)
    and leak.zone == zone.name
    and leak.boundary == boundary.name
}

// Whether the list has everything that's wrong with these fields, and nothing else.
pub spec fn is_exact_report(problems: [Problem], fields: [Field], zones: [Zone]) -> Bool {
  (every problem in problems {
    any field in fields { is_real(problem, field, zones) }
  }) and every field in fields { reports_all(problems, field, zones) }
}

// The problems in the order of the fields. Each field has its runs with no zone, and then its leaks
// in the order of the zones and the boundaries. Each leak is there once, even if its names are the
// same as another's.
pub spec fn report_in_order(fields: [Field], zones: [Zone]) -> [Problem] {
  fields.flat_map(field => field_report(field, zones))
}

spec fn field_report(field: Field, zones: [Zone]) -> [Problem] {
  stray_report(field, zones) + zones.flat_map(zone => zone_report(field, zone))
}

spec fn stray_report(field: Field, zones: [Zone]) -> [Problem] {
  stray_runs(field.pool, zones).map(run => Problem.no_zone(Field { path: field.path, pool: run }))
}

spec fn zone_report(field: Field, zone: Zone) -> [Problem] {
  opaque

  claim if every group: Group {
    not (is_in(group, field.pool) and starts_with_239(group) and has_prefix(group, zone.prefix))
  } {
    result.size == 0
  } by {
    prove every boundary in zone.boundaries { boundary_report(field, zone, boundary).size == 0 }
  }

  zone.boundaries.flat_map(boundary => boundary_report(field, zone, boundary))
}

spec fn boundary_report(field: Field, zone: Zone, boundary: Boundary) -> [Problem] {
  leak_runs(field.pool, zone, boundary).map(run => Problem.leak(Leak {
    field: Field { path: field.path, pool: run },
    zone: zone.name,
    boundary: boundary.name,
  }))
}

spec fn stray_runs(pool: Pool, zones: [Zone]) -> [Pool] {
  opaque

  claim are_runs(result, group => is_in(group, pool) and is_stray(group, zones))
  claim if result.size > 0 {
    is_in(result[0].first, pool) and is_stray(result[0].first, zones)
  }

  runs_where(group => is_in(group, pool) and is_stray(group, zones))
}

spec fn leak_runs(pool: Pool, zone: Zone, boundary: Boundary) -> [Pool] {
  opaque

  claim are_runs(result, group => is_in(group, pool) and leaks(group, zone, boundary))
  claim if result.size > 0 {
    is_in(result[0].first, pool) and leaks(result[0].first, zone, boundary)
  }

  runs_where(group => is_in(group, pool) and leaks(group, zone, boundary))
}
