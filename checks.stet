// Checks groups and pools against the zones. A lone group has a fast way of its own.

part of groupscope

// Checks groups and pools that the caller has already listed.
pub fn check_fields(fields: [Field], zones: [Zone]) fails Refused {
  claim succeeds == every field in fields { is_pool_allowed(field.pool, zones) }
  claim if fails Refused { problems } { is_exact_report(problems, fields, zones) }
  claim if fails Refused { problems } { problems == report_in_order(fields, zones) }

  // No leak is ever accepted, and a scoped group is never accepted just because its zone is
  // missing.
  claim if succeeds {
    every field in fields {
      every group: Group {
        if is_in(group, field.pool) and group.is_admin_scoped() {
          (any zone in zones { zone.owns(group) }) and every zone in zones {
            if zone.owns(group) {
              every boundary in zone.boundaries { boundary.stops(group) }
            }
          }
        }
      }
    }
  }

  // Nobody who stays outside 239.0.0.0/8 is refused, whatever the zones say.
  claim if every field in fields {
    field.pool.last.bits < 0xef00_0000 or field.pool.first.bits >= 0xf000_0000
  } {
    succeeds
  }

  problems = fields.flat_map(field => problems_of(field, zones))
  if not problems.is_empty() { fail Refused { problems } }
}

// Every zone that owns an address counts, and not just the narrowest. The same prefix is often
// reused at several sites, and a configuration doesn't say which one it will run at.
fn problems_of(field: Field, zones: [Zone]) -> List<Problem> {
  claim result.is_empty() == is_pool_allowed(field.pool, zones)
  claim every problem in result { is_real(problem, field, zones) }
  claim reports_all(result, field, zones)
  claim result == field_report(field, zones)

  proof report_is_exact(field, zones)
  match field.pool.only_group() {
    some(group) => group_problems(field.path, group, zones)
    none => pool_problems(field, zones)
  }
}

// `pool_problems` would give a lone group the same answer, but takes up to five times as long.
fn group_problems(path: Str, group: Group, zones: [Zone]) -> List<Problem> {
  spec lone = Field { path, pool: Pool { first: group, last: group } }

  claim result == field_report(lone, zones)

  proof lone_stray(lone, zones)
  if not group.is_admin_scoped() { return [] }
  if not zones.any(zone => zone.owns(group)) {
    return [:no_zone(Field { path, pool: group.to_pool() })]
  }

  zones.flat_map(zone => if zone.owns(group) { zone.group_leaks(path, group) } else { [] })
}

// The leaks of a scoped group that this zone owns.
fn Zone.group_leaks(self, path: Str, group: Group) -> List<Problem> {
  spec lone = Field { path, pool: Pool { first: group, last: group } }

  claim if starts_with_239(group) and has_prefix(group, @prefix) {
    result == zone_report(lone, self)
  }

  proof lone_leaks(lone, self)
  @boundaries.filter_map(boundary => {
    if boundary.stops(group) { return none }
    field = Field { path, pool: group.to_pool() }
    Problem.leak(Leak { field, zone: @name, boundary: boundary.name })
  })
}

const scoped_block = Pool(Group(239, 0, 0, 0), Group(239, 255, 255, 255))

fn pool_problems(field: Field, zones: [Zone]) -> List<Problem> {
  claim result == field_report(field, zones)

  scoped = field.pool.overlap(scoped_block) else return []
  strays = scoped.runs_outside(zones.map(zone => zone.prefix))
  proof runs_are_unique(strays, stray_runs(field.pool, zones))
  strays.map(run => Problem.no_zone(Field { path: field.path, pool: run }))
    + zones.flat_map(zone => zone.pool_leaks(field))
}

fn Zone.pool_leaks(self, field: Field) -> List<Problem> {
  claim result == zone_report(field, self)

  owned = field.pool.overlap(@prefix.to_pool()) else return []
  scoped = owned.overlap(scoped_block) else return []
  @boundaries.flat_map(boundary => {
    runs = scoped.runs_outside(boundary.filters)
    proof runs_are_unique(runs, leak_runs(field.pool, self, boundary))
    runs.map(run => Problem.leak(Leak {
      field: Field { path: field.path, pool: run },
      zone: @name,
      boundary: boundary.name,
    }))
  })
}
