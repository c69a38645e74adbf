import sim
import tasks

test "the scoped block runs from 239.0.0.0 to 239.255.255.255" {
  expect Group(239, 0, 0, 0).is_admin_scoped()
  expect Group(239, 255, 255, 255).is_admin_scoped()
  expect not Group(238, 255, 255, 255).is_admin_scoped()
  expect not Group(240, 0, 0, 0).is_admin_scoped()
  expect not Group(224, 239, 239, 239).is_admin_scoped()
}

test "a prefix can end inside a byte" {
  organization = Prefix(Group(239, 192, 0, 0), 14)
  expect organization.matches(Group(239, 192, 0, 0))
  expect organization.matches(Group(239, 195, 255, 255))
  expect not organization.matches(Group(239, 191, 255, 255))
  expect not organization.matches(Group(239, 196, 0, 0))
}

test "a /0 matches everything, and a /32 only itself" (group: Group, other: Group) {
  expect Prefix(Group(0, 0, 0, 0), 0).matches(group)
  expect Prefix(group, 32).matches(group)
  expect Prefix(group, 32).matches(other) == (group == other)
}

test "a prefix's pool runs from its first address to its last" {
  expect Prefix(Group(239, 192, 0, 0), 14).to_pool()
    == Pool(Group(239, 192, 0, 0), Group(239, 195, 255, 255))
  expect Prefix(Group(0, 0, 0, 0), 0).to_pool()
    == Pool(Group(0, 0, 0, 0), Group(255, 255, 255, 255))
  expect Prefix(Group(239, 1, 0, 7), 32).to_pool() == Group(239, 1, 0, 7).to_pool()
}

test "a pool can't end below its first address" {
  sim.allow_panics(2)
  (first, last) =
    each((Group(239, 1, 0, 9), Group(239, 1, 0, 8)), (Group(255, 0, 0, 0), Group(0, 0, 0, 0)))
  expect tasks.isolated(() => Pool(first, last)) fails tasks.StopReport { .. }
  expect tasks.isolated(() => Pool { first, last }) fails tasks.StopReport { .. }
}
