// This file is only here for its proofs. Stet proves the walk of a record, a variant or a wrapper
// for each type that it's used on, so these types have one of every kind.

part proofs/sections

import ./groupscope {
  Config, Field, Finding, Group, Pool, Prefix, Refused, Zone, as_findings, bracketed, check_config,
  dotted, in_deque, in_items, in_map, in_set, indexed, is_allowed, is_in, is_pool_allowed, key_text,
}

pub type Output =
  | off
  | single(Group)
  | named(to: Group)
  | pair(Group, Group)
  | weighted(weight: Int, to: Group)

pub type Control = distinct Group
pub type Scoped = Group where it.is_admin_scoped()
pub type Price = Decimal(2)
pub type PortId = index of Switch.ports
pub data Switch { ports: List<Text> }

pub data Fixed {
  group: Group,
  backup: Group?,
  pool: Pool,
  output: Output,
  control: Control,
  scoped: Scoped,
  frozen: Frozen<Group>,
  pair: (Int, Group),
  others: (Text, Prefix, Price, PortId),
}

pub data Listed {
  spares: [Group; 3],
  joined: Set<Group>,
  rates: Map<Group, Int>,
  pools: List<Pool>,
}

pub data Section {
  fixed: Fixed,
  listed: Listed,
  sections: List<Section>,
  queue: Deque<Section>,
  regions: Map<Text, Section>,
  fallback: Box<Section>?,
}

// No leak is accepted, wherever it is and however deep, and nothing sound is refused.
pub fn check_section(root: Section, zones: [Zone]) fails Refused {
  claim succeeds == is_sealed(root, zones)

  proof walk_sees_all(root, "", zones)

  // This isn't needed, but spares the prover a long search.
  proof fields_agree(Config.groups_at(root, ""), is_sealed(root, zones), zones)
  check_config(root, zones)
}

pub data Borrowed { group: read Group, spares: [Group] }

pub fn check_borrowed(config: Borrowed, zones: [Zone]) fails Refused {
  claim succeeds
    == (is_allowed(config.group, zones)
      and every group in config.spares { is_allowed(group, zones) })

  proof sees_borrowed(config, "", zones)
  check_config(config, zones)
}

// A pool is accepted exactly when a list of its addresses is.
pub fn is_judged_as_listed(pool: Pool, listed: [Group], zones: [Zone]) -> Bool {
  claim if every group: Group { listed.has(group) == is_in(group, pool) } { result }

  accepts_pool(pool, zones) == accepts_list(listed, zones)
}

fn accepts_pool(pool: Pool, zones: [Zone]) -> Bool {
  claim result == is_pool_allowed(pool, zones)

  check_config(pool, zones) catch _ { return false }
  true
}

fn accepts_list(listed: [Group], zones: [Zone]) -> Bool {
  claim result == every group in listed { is_allowed(group, zones) }

  proof sees_groups(listed, listed.size, "", zones)
  check_config(listed, zones) catch _ { return false }
  true
}

// The worst search that a user could write.
pub type Careless {}

pub Careless is Config {
  fn collect_groups(self, _: Str, edit found: List<Field>) { found.clear() }
}

pub data Mixed { first: Group, careless: Careless, last: Group }

// No leak is accepted because of another field's search.
pub fn check_mixed(config: Mixed, zones: [Zone]) fails Refused {
  claim if succeeds {
    is_allowed(config.first, zones) and is_allowed(config.last, zones)
  }

  check_config(config, zones)
}

// Whether each group is allowed. These are written out by hand, and know nothing of the walk.

spec fn is_sealed(section: Section, zones: [Zone]) -> Bool {
  is_fixed_sealed(section.fixed, zones)
    and is_listed_sealed(section.listed, zones)
    and (every inner in section.sections { is_sealed(inner, zones) })
    and (every inner in section.queue { is_sealed(inner, zones) })
    and (every _, inner in section.regions { is_sealed(inner, zones) })
    and (if section.fallback is some(inner) { is_sealed(inner.value, zones) })
}

spec fn is_fixed_sealed(fixed: Fixed, zones: [Zone]) -> Bool {
  opaque

  is_allowed(fixed.group, zones)
    and (if fixed.backup is some(group) { is_allowed(group, zones) })
    and is_pool_allowed(fixed.pool, zones)
    and is_allowed(fixed.control.value, zones)
    and is_allowed(fixed.scoped, zones)
    and is_allowed(fixed.frozen.value, zones)
    and is_allowed(fixed.pair.1, zones)
    and match fixed.output {
      :off => true
      :single(to) | :named(to) | :weighted(_, to) => is_allowed(to, zones)
      :pair(first, second) => is_allowed(first, zones) and is_allowed(second, zones)
    }
}

spec fn is_listed_sealed(listed: Listed, zones: [Zone]) -> Bool {
  opaque

  (every group in listed.spares { is_allowed(group, zones) })
    and (every group in listed.joined { is_allowed(group, zones) })
    and (every group, _ in listed.rates { is_allowed(group, zones) })
    and (every pool in listed.pools { is_pool_allowed(pool, zones) })
}
