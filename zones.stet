// The operator's zones, and the rule that keeps a scoped group inside its own.

part of groupscope

// A region that the groups in `prefix` are meant to stay inside. `boundaries` has no default, since
// an empty list says that the zone is isolated, and then nothing can leak from it.
pub data Zone { name: Text, prefix: Prefix, boundaries: List<Boundary> }

// An interface on a zone's edge. It stops a group that matches any of `filters`, and passes the
// rest.
pub data Boundary { name: Text, filters: List<Prefix> }

// A group, and where the configuration has it, such as `feeds[2].group`.
pub data Field { path: Text, group: Group }

// A reason to refuse a configuration. A `no_zone` is a scoped group that no zone owns.
pub type Problem = leak(Leak) | no_zone(Field)

// The zone owns the field's group, and this boundary of it lets the group through.
pub data Leak { field: Field, zone: Text, boundary: Text }

// Everything that's wrong with a configuration, in the order of its fields.
pub data Refused { problems: List<Problem> }

pub fn Zone.owns(self, group: Group) -> Bool {
  claim result == has_prefix(group, @prefix)

  @prefix.matches(group)
}

pub fn Boundary.stops(self, group: Group) -> Bool {
  claim result == is_filtered(group, self)

  @filters.any(filter => filter.matches(group))
}

// Checks groups that the caller has already listed.
pub fn check_fields(fields: [Field], zones: [Zone]) fails Refused {
  claim succeeds == every field in fields { is_allowed(field.group, zones) }
  claim if fails Refused { problems } { is_exact_report(problems, fields, zones) }
  claim if fails Refused { problems } { problems == report_in_order(fields, zones) }

  // No leak is ever accepted, and a scoped group is never accepted just because its zone is
  // missing.
  claim if succeeds {
    every field in fields {
      if field.group.is_admin_scoped() {
        (any zone in zones { zone.owns(field.group) }) and every zone in zones {
          if zone.owns(field.group) {
            every boundary in zone.boundaries { boundary.stops(field.group) }
          }
        }
      }
    }
  }

  // Nobody who stays outside 239.0.0.0/8 is refused, whatever the zones say.
  claim if every field in fields {
    field.group.bits < 0xef00_0000 or field.group.bits >= 0xf000_0000
  } {
    succeeds
  }

  problems = fields.flat_map(field => problems_of(field, zones))
  if not problems.is_empty() { fail Refused { problems } }
}

// Every zone that owns the group counts, and not just the narrowest. The same prefix is often
// reused at several sites, and a configuration doesn't say which one it will run at.
fn problems_of(field: Field, zones: [Zone]) -> List<Problem> {
  claim result.is_empty() == is_allowed(field.group, zones)
  claim every problem in result { is_real(problem, field, zones) }
  claim reports_all(result, field, zones)
  claim result == field_report(field, zones)

  if not field.group.is_admin_scoped() { return [] }
  if not zones.any(zone => zone.owns(field.group)) { return [:no_zone(field)] }
  zones.flat_map(zone => if zone.owns(field.group) { zone.leaks_of(field) } else { [] })
}

fn Zone.leaks_of(self, field: Field) -> List<Problem> {
  claim if starts_with_239(field.group) and has_prefix(field.group, @prefix) {
    result == zone_report(field, self)
  }

  @boundaries.filter_map(boundary => {
    if boundary.stops(field.group) { return none }
    Problem.leak(Leak { field, zone: @name, boundary: boundary.name })
  })
}

// The claims' definitions, which call none of the code above.

pub spec fn is_filtered(group: Group, boundary: Boundary) -> Bool {
  any filter in boundary.filters { has_prefix(group, filter) }
}

pub spec fn has_zone(group: Group, zones: [Zone]) -> Bool {
  any zone in zones { has_prefix(group, zone.prefix) }
}

pub spec fn leaks(group: Group, zone: Zone, boundary: Boundary) -> Bool {
  starts_with_239(group) and has_prefix(group, zone.prefix) and not is_filtered(group, boundary)
}

pub spec fn is_allowed(group: Group, zones: [Zone]) -> Bool {
  opaque

  (not starts_with_239(group) or has_zone(group, zones)) and every zone in zones {
    every boundary in zone.boundaries { not leaks(group, zone, boundary) }
  }
}

// Whether the problem is about this field, and all that it says is true.
pub spec fn is_real(problem: Problem, field: Field, zones: [Zone]) -> Bool {
  match problem {
    :no_zone(blamed) =>
      blamed == field and starts_with_239(field.group) and not has_zone(field.group, zones)
    :leak(leak) => leak.field == field and any zone in zones {
      zone.name == leak.zone and any boundary in zone.boundaries {
        boundary.name == leak.boundary and leaks(field.group, zone, boundary)
      }
    }
  }
}

// Whether the list has everything that's wrong with this field.
pub spec fn reports_all(problems: [Problem], field: Field, zones: [Zone]) -> Bool {
  (if starts_with_239(field.group) and not has_zone(field.group, zones) {
    problems.has(:no_zone(field))
  })
    and every zone in zones {
      every boundary in zone.boundaries {
        if leaks(field.group, zone, boundary) {
          problems.has(:leak(Leak { field, zone: zone.name, boundary: boundary.name }))
        }
      }
    }
}

// Whether the list has everything that's wrong with these fields, and nothing else.
pub spec fn is_exact_report(problems: [Problem], fields: [Field], zones: [Zone]) -> Bool {
  (every problem in problems {
    any field in fields { is_real(problem, field, zones) }
  }) and every field in fields { reports_all(problems, field, zones) }
}

// The problems in the order of the fields, then the zones, then the boundaries. Each leak is there
// once, even if its names are the same as another's.
pub spec fn report_in_order(fields: [Field], zones: [Zone]) -> [Problem] {
  fields.flat_map(field => field_report(field, zones))
}

spec fn field_report(field: Field, zones: [Zone]) -> [Problem] {
  if starts_with_239(field.group) and not has_zone(field.group, zones) { return [:no_zone(field)] }
  zones.flat_map(zone => zone_report(field, zone))
}

spec fn zone_report(field: Field, zone: Zone) -> [Problem] {
  opaque

  claim every boundary in zone.boundaries {
    if leaks(field.group, zone, boundary) {
      result.has(:leak(Leak { field, zone: zone.name, boundary: boundary.name }))
    }
  }

  claim if not (starts_with_239(field.group) and has_prefix(field.group, zone.prefix)) {
    result.size == 0
  }

  zone.boundaries.flat_map(boundary => if leaks(field.group, zone, boundary) {
    [Problem.leak(Leak { field, zone: zone.name, boundary: boundary.name })]
  } else {
    []
  })
}
