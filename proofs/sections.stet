// The induction behind `check_section`: what the walk finds in a section is what `is_sealed` looks
// at.

part of proved

// Whether nothing in the list is unknown, and `is_sound` says if all of its groups are allowed.
spec fn agrees(findings: [Finding], is_sound: Bool, zones: [Zone]) -> Bool {
  unknown = findings.count(finding => finding is :unknown)
  unsound =
    findings.count(finding => finding is :pool(_, pool) and not is_pool_allowed(pool, zones))
  unknown == 0 and is_sound == (unsound == 0)
}

proof fn fields_agree(findings: [Finding], is_sound: Bool, zones: [Zone]) {
  require agrees(findings, is_sound, zones)
  claim not findings.has(:unknown)
  claim every fields: List<Field> {
    if as_findings(fields) == findings {
      is_sound == every field in fields { is_pool_allowed(field.pool, zones) }
    }
  }
}

proof fn walk_sees_all(section: Section, path: [u8], zones: [Zone]) {
  claim agrees(Config.groups_at(section, path), is_sealed(section, zones), zones)

  sees_fixed(section.fixed, dotted(path, "fixed"), zones)
  sees_listed(section.listed, dotted(path, "listed"), zones)
  sees_list(section.sections, section.sections.size, dotted(path, "sections"), zones)
  sees_deque(section.queue, section.queue.size, dotted(path, "queue"), zones)
  sees_map(section.regions, section.regions.size, dotted(path, "regions"), zones)
  prove agrees(
    Config.groups_at(section.sections, dotted(path, "sections")),
    every inner in section.sections { is_sealed(inner, zones) },
    zones,
  )
  prove agrees(
    Config.groups_at(section.queue, dotted(path, "queue")),
    every inner in section.queue { is_sealed(inner, zones) },
    zones,
  )
  prove agrees(
    Config.groups_at(section.regions, dotted(path, "regions")),
    every _, inner in section.regions { is_sealed(inner, zones) },
    zones,
  )
  if section.fallback is some(inner) { walk_sees_all(inner.value, dotted(path, "fallback"), zones) }
}

proof fn sees_fixed(fixed: Fixed, path: [u8], zones: [Zone]) {
  claim agrees(Config.groups_at(fixed, path), is_fixed_sealed(fixed, zones), zones)
}

proof fn sees_listed(listed: Listed, path: [u8], zones: [Zone]) {
  claim agrees(Config.groups_at(listed, path), is_listed_sealed(listed, zones), zones)

  sees_groups(listed.spares[..], 3, dotted(path, "spares"), zones)
  sees_set(listed.joined, listed.joined.size, dotted(path, "joined"), zones)
  sees_keys(listed.rates, listed.rates.size, dotted(path, "rates"), zones)
  sees_pools(listed.pools, listed.pools.size, dotted(path, "pools"), zones)
}

proof fn sees_borrowed(config: Borrowed, path: [u8], zones: [Zone]) {
  claim agrees(
    Config.groups_at(config, path),
    is_allowed(config.group, zones) and every group in config.spares { is_allowed(group, zones) },
    zones,
  )

  sees_groups(config.spares, config.spares.size, dotted(path, "spares"), zones)
}

proof fn sees_groups(groups: [Group], count: Int, path: [u8], zones: [Zone]) {
  require 0 <= count <= groups.size
  claim agrees(
    in_items(groups, count, path),
    every at in 0..count { is_allowed(groups[at], zones) },
    zones,
  )

  if count > 0 { sees_groups(groups, count - 1, path, zones) }
}

proof fn sees_pools(pools: [Pool], count: Int, path: [u8], zones: [Zone]) {
  require 0 <= count <= pools.size
  claim agrees(
    in_items(pools, count, path),
    every at in 0..count { is_pool_allowed(pools[at], zones) },
    zones,
  )

  if count > 0 { sees_pools(pools, count - 1, path, zones) }
}

proof fn sees_set(groups: Set<Group>, count: Int, path: [u8], zones: [Zone]) {
  require 0 <= count <= groups.size
  claim agrees(
    in_set(groups, count, path),
    every at in 0..count { is_allowed(groups.keys()[at], zones) },
    zones,
  )

  if count > 0 { sees_set(groups, count - 1, path, zones) }
}

proof fn sees_keys(rates: Map<Group, Int>, count: Int, path: [u8], zones: [Zone]) {
  require 0 <= count <= rates.size
  claim agrees(
    in_map(rates, count, path),
    every at in 0..count { is_allowed(rates.entry_list()[at].key, zones) },
    zones,
  )

  if count > 0 { sees_keys(rates, count - 1, path, zones) }
}

proof fn sees_list(sections: [Section], count: Int, path: [u8], zones: [Zone]) {
  require 0 <= count <= sections.size
  claim agrees(
    in_items(sections, count, path),
    every at in 0..count { is_sealed(sections[at], zones) },
    zones,
  )

  if count > 0 {
    sees_list(sections, count - 1, path, zones)
    walk_sees_all(sections[count - 1], indexed(path, count - 1), zones)
  }
}

proof fn sees_deque(queue: Deque<Section>, count: Int, path: [u8], zones: [Zone]) {
  require 0 <= count <= queue.size
  claim agrees(
    in_deque(queue, count, path),
    every at in 0..count { is_sealed(queue[at], zones) },
    zones,
  )

  if count > 0 {
    sees_deque(queue, count - 1, path, zones)
    walk_sees_all(queue[count - 1], indexed(path, count - 1), zones)
  }
}

proof fn sees_map(regions: Map<Text, Section>, count: Int, path: [u8], zones: [Zone]) {
  require 0 <= count <= regions.size
  claim agrees(
    in_map(regions, count, path),
    every at in 0..count { is_sealed(regions.entry_list()[at].value, zones) },
    zones,
  )

  if count > 0 {
    sees_map(regions, count - 1, path, zones)
    entry = regions.entry_list()[count - 1]
    walk_sees_all(entry.value, bracketed(path, key_text(entry.key)), zones)
  }
}
