// What the claims say that a refusal lists. This calls none of the code in checks.stet.

part of groupscope

// Whether the problem is about this field, and all that it says is true of each address in its run.
pub spec fn is_real(problem: Problem, field: Field, zones: [Zone]) -> Bool {
  match problem {
    :no_zone(blamed) => is_part(blamed, field) and every group: Group {
      if is_in(group, blamed.pool) { is_stray(group, zones) }
    }
    :leak(leak) => is_part(leak.field, field) and any zone in zones {
      zone.name == leak.zone and any boundary in zone.boundaries {
        boundary.name == leak.boundary and every group: Group {
          if is_in(group, leak.field.pool) { leaks(group, zone, boundary) }
        }
      }
    }
  }
}

spec fn is_part(blamed: Field, field: Field) -> Bool {
  blamed.path == field.path
    and is_in(blamed.pool.first, field.pool)
    and is_in(blamed.pool.last, field.pool)
}

// Whether the list has everything that's wrong with each address of this field.
pub spec fn reports_all(problems: [Problem], field: Field, zones: [Zone]) -> Bool {
  every group: Group {
    if is_in(group, field.pool) {
      (if is_stray(group, zones) {
        any problem in problems { names_stray(problem, field, group) }
      })
        and every zone in zones {
          every boundary in zone.boundaries {
            if leaks(group, zone, boundary) {
              any problem in problems { names_leak(problem, field, group, zone, boundary) }
            }
          }
        }
    }
  }
}

spec fn names_stray(problem: Problem, field: Field, group: Group) -> Bool {
  problem is :no_zone(blamed) and is_part(blamed, field) and is_in(group, blamed.pool)
}

spec fn names_leak(
  problem: Problem,
  field: Field,
  group: Group,
  zone: Zone,
  boundary: Boundary,
) -> Bool {
  problem is :leak(leak)
    and is_part(leak.field, field)
    and is_in(group, leak.field.pool)
    and leak.zone == zone.name
    and leak.boundary == boundary.name
}

// Whether the list has everything that's wrong with these fields, and nothing else.
pub spec fn is_exact_report(problems: [Problem], fields: [Field], zones: [Zone]) -> Bool {
  (every problem in problems {
    any field in fields { is_real(problem, field, zones) }
  }) and every field in fields { reports_all(problems, field, zones) }
}

// The problems in the order of the fields. Each field has its runs with no zone, and then its leaks
// in the order of the zones and the boundaries. Each leak is there once, even if its names are the
// same as another's.
pub spec fn report_in_order(fields: [Field], zones: [Zone]) -> [Problem] {
  fields.flat_map(field => field_report(field, zones))
}

spec fn field_report(field: Field, zones: [Zone]) -> [Problem] {
  stray_report(field, zones) + zones.flat_map(zone => zone_report(field, zone))
}

spec fn stray_report(field: Field, zones: [Zone]) -> [Problem] {
  stray_runs(field.pool, zones).map(run => Problem.no_zone(Field { path: field.path, pool: run }))
}

spec fn zone_report(field: Field, zone: Zone) -> [Problem] {
  opaque

  claim if every group: Group {
    not (is_in(group, field.pool) and starts_with_239(group) and has_prefix(group, zone.prefix))
  } {
    result.size == 0
  } by {
    prove every boundary in zone.boundaries { boundary_report(field, zone, boundary).size == 0 }
  }

  zone.boundaries.flat_map(boundary => boundary_report(field, zone, boundary))
}

spec fn boundary_report(field: Field, zone: Zone, boundary: Boundary) -> [Problem] {
  leak_runs(field.pool, zone, boundary).map(run => Problem.leak(Leak {
    field: Field { path: field.path, pool: run },
    zone: zone.name,
    boundary: boundary.name,
  }))
}

spec fn stray_runs(pool: Pool, zones: [Zone]) -> [Pool] {
  opaque

  claim are_runs(result, group => is_in(group, pool) and is_stray(group, zones))
  claim if result.size > 0 {
    is_in(result[0].first, pool) and is_stray(result[0].first, zones)
  }

  runs_where(group => is_in(group, pool) and is_stray(group, zones))
}

spec fn leak_runs(pool: Pool, zone: Zone, boundary: Boundary) -> [Pool] {
  opaque

  claim are_runs(result, group => is_in(group, pool) and leaks(group, zone, boundary))
  claim if result.size > 0 {
    is_in(result[0].first, pool) and leaks(result[0].first, zone, boundary)
  }

  runs_where(group => is_in(group, pool) and leaks(group, zone, boundary))
}
