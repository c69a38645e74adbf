// The operator's zones, and their boundaries.

part of groupscope

// A region that the groups in `prefix` are meant to stay inside. `boundaries` has no default, since
// an empty list says that the zone is isolated, and then nothing can leak from it.
pub data Zone { name: Text, prefix: Prefix, boundaries: List<Boundary> }

// An interface on a zone's edge. It stops a group that matches any of `filters`, and passes the
// rest.
pub data Boundary { name: Text, filters: List<Prefix> }

pub fn Zone.owns(self, group: Group) -> Bool {
  claim result == has_prefix(group, @prefix)

  @prefix.matches(group)
}

pub fn Boundary.stops(self, group: Group) -> Bool {
  claim result == is_filtered(group, self)

  @filters.any(filter => filter.matches(group))
}

// Adding a run's prefixes to a boundary's filters stops all of the run, and cuts off nothing else.
pub proof fn pasting_stops_just_the_run(run: Pool, boundary: Boundary, mended: Boundary) {
  require mended.filters == boundary.filters + run.prefixes()

  claim every group: Group {
    is_filtered(group, mended) == (is_in(group, run) or is_filtered(group, boundary))
  }
}
