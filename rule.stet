// What the claims say is allowed. This calls none of the code in checks.stet or zones.stet.

part of groupscope

pub spec fn is_filtered(group: Group, boundary: Boundary) -> Bool {
  any filter in boundary.filters { has_prefix(group, filter) }
}

pub spec fn has_zone(group: Group, zones: [Zone]) -> Bool {
  any zone in zones { has_prefix(group, zone.prefix) }
}

pub spec fn leaks(group: Group, zone: Zone, boundary: Boundary) -> Bool {
  starts_with_239(group) and has_prefix(group, zone.prefix) and not is_filtered(group, boundary)
}

pub spec fn is_allowed(group: Group, zones: [Zone]) -> Bool {
  opaque

  (not starts_with_239(group) or has_zone(group, zones)) and every zone in zones {
    every boundary in zone.boundaries { not leaks(group, zone, boundary) }
  }
}

// Whether each of the pool's addresses would be allowed as a group.
pub spec fn is_pool_allowed(pool: Pool, zones: [Zone]) -> Bool {
  every group: Group {
    if is_in(group, pool) { is_allowed(group, zones) }
  }
}

spec fn is_stray(group: Group, zones: [Zone]) -> Bool {
  starts_with_239(group) and not has_zone(group, zones)
}
