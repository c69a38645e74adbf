// This file is only here for its proofs. Stet proves the walk of a record, a variant or a wrapper
// for each type that it's used on, so these types have one of every kind.

import ./groupscope { Config, Field, Group, Prefix, adds_exactly, find_groups }

pub type Output =
  | off
  | single(Group)
  | named(to: Group)
  | pair(Group, Group)
  | weighted(weight: Int, to: Group)

pub type Control = distinct Group
pub type Scoped = Group where it.is_admin_scoped()
pub type Price = Decimal(2)
pub type PortId = index of Switch.ports
pub data Switch { ports: List<Text> }

pub data Section {
  group: Group,
  backup: Group?,
  output: Output,
  control: Control,
  scoped: Scoped,
  frozen: Frozen<Group>,
  pair: (Int, Group),
  spares: [Group; 3],
  joined: Set<Group>,
  rates: Map<Group, Int>,
  others: (Text, Prefix, Price, PortId),
  sections: List<Section>,
  queue: Deque<Section>,
  regions: Map<Text, Section>,
  fallback: Box<Section>?,
}

pub fn groups_of(root: Section) -> List<Field> {
  claim adds_exactly([], result, Config.groups_at(root, ""))

  find_groups(root)
}
