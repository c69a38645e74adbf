// What the walk's claims say that it finds. Apart from `key_text`, this calls none of its code.

part of groupscope

// A pool and its path, or a value whose own `collect_groups` doesn't say what it holds.
pub spec type Finding = pool(List<u8>, Pool) | unknown

pub spec fn as_findings(fields: [Field]) -> [Finding] {
  fields.map(field => Finding.pool(field.path, field.pool))
}

// Whether the list keeps what it had, and gains just these groups, in this order. A user's own
// `collect_groups` may add anything, so beside one of those, the list just has to have the others.
pub spec fn adds_exactly(before: [Field], after: [Field], added: [Finding]) -> Bool {
  opaque

  if added.has(:unknown) {
    every finding in added { finding is :unknown or as_findings(after).has(finding) }
  } else {
    as_findings(after) == as_findings(before) + added
  }
}

spec fn keeps(before: [Field], after: [Field]) -> Bool {
  opaque

  every finding in as_findings(before) { as_findings(after).has(finding) }
}

proof fn adds_in_turn(
  start: [Field],
  middle: [Field],
  end: [Field],
  first: [Finding],
  second: [Finding],
) {
  require adds_exactly(start, middle, first), adds_exactly(middle, end, second), keeps(middle, end)

  claim adds_exactly(start, end, first + second)
}

// Each of these lists what's in a container's first `count` items. They take the container itself,
// so that the prover can see that the recursion ends for a type that holds itself.

internal spec fn in_items<T: Config>(items: [T], count: Int, path: [u8]) -> [Finding] {
  require count <= items.size

  if count <= 0 { return [] }
  in_items(items, count - 1, path) + items[count - 1].groups_at(indexed(path, count - 1))
}

internal spec fn in_deque<T: Config>(deque: Deque<T>, count: Int, path: [u8]) -> [Finding] {
  require count <= deque.size

  if count <= 0 { return [] }
  in_deque(deque, count - 1, path) + deque[count - 1].groups_at(indexed(path, count - 1))
}

internal spec fn in_set<T: Config + Key>(set: Set<T>, count: Int, path: [u8]) -> [Finding] {
  require count <= set.size

  if count <= 0 { return [] }
  in_set(set, count - 1, path) + set.key_at(count - 1).groups_at(indexed(path, count - 1))
}

internal spec fn in_map<K: Config + Key + Shown, V: Config>(
  map: Map<K, V>,
  count: Int,
  path: [u8],
) -> [Finding] {
  require count <= map.size

  if count <= 0 { return [] }
  entry = map.entry_list()[count - 1]
  in_map(map, count - 1, path)
    + entry.key.groups_at(bracketed(dotted(path, "keys"), key_text(entry.key)))
    + entry.value.groups_at(bracketed(path, key_text(entry.key)))
}

// These follow the rule for paths in NOTES.md.

internal spec fn dotted(path: [u8], name: [u8]) -> [u8] {
  opaque

  if path.size == 0 { name } else { path + "." + name }
}

spec fn label(name: [u8], position: Int) -> [u8] {
  opaque

  if name.size == 0 { signed_decimal(position) } else { name }
}

// A case's only unnamed value adds nothing.
spec fn in_case(path: [u8], case_name: [u8], value_count: Int, name: [u8], position: Int) -> [u8] {
  case_path = dotted(path, case_name)
  if value_count == 1 and name.size == 0 {
    case_path
  } else {
    dotted(case_path, label(name, position))
  }
}

internal spec fn bracketed(path: [u8], inside: [u8]) -> [u8] { path + "[" + inside + "]" }

internal spec fn indexed(path: [u8], position: Int) -> [u8] {
  bracketed(path, signed_decimal(position))
}
