// Why the runs that the code finds are those in `report_in_order`, and why that report is exact.

part of groupscope

// There's only one way to split some addresses into runs.
proof fn runs_are_unique(a: [Pool], b: [Pool]) {
  require are_apart(a), are_apart(b)
  require every group: Group { is_in_any(group, a) == is_in_any(group, b) }
  decreases a.size

  claim a == b

  if a.size > 0 and b.size > 0 {
    last_run_fits(a, b)
    last_run_fits(b, a)
    runs_are_unique(a[..a.size - 1], b[..b.size - 1])
  }
}

// The last run of `a` ends where that of `b` does, and can't reach back over the gap before it.
proof fn last_run_fits(a: [Pool], b: [Pool]) {
  require a.size > 0, b.size > 0, are_apart(a), are_apart(b)
  require every group: Group { is_in_any(group, a) == is_in_any(group, b) }

  claim a[a.size - 1].last == b[b.size - 1].last
  claim a[a.size - 1].first.bits >= b[b.size - 1].first.bits

  (ours, theirs) = (a[a.size - 1], b[b.size - 1])
  prove is_in_any(ours.last, a) and is_in_any(theirs.last, b)
  prove ours.last == theirs.last
  if ours.first.bits < theirs.first.bits {
    below = Group { bits: theirs.first.bits - 1 }
    prove is_in_any(below, a) and not is_in_any(below, b)
  }
}

// A pool of one address is its own only run, or has none.

proof fn lone_stray(field: Field, zones: [Zone]) {
  require field.pool.first == field.pool.last

  claim stray_report(field, zones)
    == if is_stray(field.pool.first, zones) { [Problem.no_zone(field)] } else { [] }

  if is_stray(field.pool.first, zones) {
    runs_are_unique(stray_runs(field.pool, zones), [field.pool])
  }
}

proof fn lone_leak(field: Field, zone: Zone, boundary: Boundary) {
  require field.pool.first == field.pool.last

  claim boundary_report(field, zone, boundary) == as_lone_leak(field, zone, boundary)

  if leaks(field.pool.first, zone, boundary) {
    runs_are_unique(leak_runs(field.pool, zone, boundary), [field.pool])
  }
}

proof fn lone_leaks(field: Field, zone: Zone) {
  require field.pool.first == field.pool.last

  claim zone_report(field, zone)
    == zone.boundaries.flat_map(boundary => as_lone_leak(field, zone, boundary))

  prove every boundary in zone.boundaries {
    boundary_report(field, zone, boundary) == as_lone_leak(field, zone, boundary)
  } by {
    lone_leak(field, zone, boundary)
  }
}

spec fn as_lone_leak(field: Field, zone: Zone, boundary: Boundary) -> [Problem] {
  if not leaks(field.pool.first, zone, boundary) { return [] }
  [Problem.leak(Leak { field, zone: zone.name, boundary: boundary.name })]
}

// A report has all that's wrong and nothing else. This is shown for each boundary, then for each
// zone, and then for the field.
proof fn report_is_exact(field: Field, zones: [Zone]) {
  spec report = field_report(field, zones)

  claim every problem in report { is_real(problem, field, zones) }
  claim reports_all(report, field, zones)
  claim (report.size == 0) == is_pool_allowed(field.pool, zones)

  strays_are_exact(field, zones)
  prove every zone in zones { is_zone_exact(field, zone) } by { zone_is_exact(field, zone) }
  prove every problem in report { is_real(problem, field, zones) }
  prove reports_all(report, field, zones)
  if report.size > 0 { blames_an_address(report[0], field, zones) }
}

proof fn blames_an_address(problem: Problem, field: Field, zones: [Zone]) {
  require is_real(problem, field, zones)

  claim not is_pool_allowed(field.pool, zones)
}

proof fn strays_are_exact(field: Field, zones: [Zone]) {
  claim every problem in stray_report(field, zones) { is_real(problem, field, zones) }
  claim every group: Group {
    if is_in(group, field.pool) and is_stray(group, zones) {
      any problem in stray_report(field, zones) { names_stray(problem, field, group) }
    }
  }
}

spec fn is_leak_at(problem: Problem, field: Field, zone: Zone, boundary: Boundary) -> Bool {
  problem is :leak(leak)
    and is_part(leak.field, field)
    and zone.name == leak.zone
    and boundary.name == leak.boundary
    and every group: Group {
      if is_in(group, leak.field.pool) { leaks(group, zone, boundary) }
    }
}

spec fn names_leaks(problems: [Problem], field: Field, zone: Zone, boundary: Boundary) -> Bool {
  every group: Group {
    if is_in(group, field.pool) and leaks(group, zone, boundary) {
      any problem in problems { names_leak(problem, field, group, zone, boundary) }
    }
  }
}

spec fn is_zone_exact(field: Field, zone: Zone) -> Bool {
  report = zone_report(field, zone)
  (every problem in report {
    any boundary in zone.boundaries { is_leak_at(problem, field, zone, boundary) }
  }) and every boundary in zone.boundaries { names_leaks(report, field, zone, boundary) }
}

spec fn is_boundary_exact(field: Field, zone: Zone, boundary: Boundary) -> Bool {
  report = boundary_report(field, zone, boundary)
  (every problem in report { is_leak_at(problem, field, zone, boundary) })
    and names_leaks(report, field, zone, boundary)
}

proof fn zone_is_exact(field: Field, zone: Zone) {
  claim is_zone_exact(field, zone)

  prove every boundary in zone.boundaries { is_boundary_exact(field, zone, boundary) }
}
