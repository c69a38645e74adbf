// These import the package as a user does, so they see only what a user's types would get.
import groupscope {
  Boundary, Config, Field, Group, Leak, Pool, Prefix, Refused, Zone, check_config, find_groups,
}
import json { Json }
import ./helpers { stray, worded_problems }

const group = Group(239, 1, 2, 3)

fn paths(config: any Config) -> List<Text> { find_groups(config).map(field => field.path) }

data Feed { name: Text, group: Group, backup: Group? = none }
data Video { is_on: Bool, feeds: List<Feed> }
data Station { discovery: Group, port: Int, video: Video }

fn station() -> Station {
  news = Feed { name: "news", group: Group(239, 1, 0, 1) }
  sport = Feed { name: "239.9.9.9", group: Group(239, 1, 0, 2), backup: Group(239, 1, 200, 2) }
  Station {
    discovery: Group(224, 0, 0, 251),
    port: 5004,
    video: Video { is_on: true, feeds: [news, sport] },
  }
}

test "groups are found through sections, lists and optionals, and text is left alone" {
  expect find_groups(station()) == [
    Field { path: "discovery", pool: Group(224, 0, 0, 251).to_pool() },
    Field { path: "video.feeds[0].group", pool: Group(239, 1, 0, 1).to_pool() },
    Field { path: "video.feeds[1].group", pool: Group(239, 1, 0, 2).to_pool() },
    Field { path: "video.feeds[1].backup", pool: Group(239, 1, 200, 2).to_pool() },
  ]
}

fn campus(filter: Prefix) -> Zone {
  Zone {
    name: "campus",
    prefix: Prefix(Group(239, 1, 0, 0), 16),
    boundaries: [Boundary { name: "wan", filters: [filter] }],
  }
}

test "a configuration is refused for a leak deep inside it" {
  check_config(station(), [campus(Prefix(Group(239, 1, 0, 0), 16))])

  field = Field { path: "video.feeds[1].backup", pool: Group(239, 1, 200, 2).to_pool() }
  refused = Refused { problems: [:leak(Leak { field, zone: "campus", boundary: "wan" })] }
  expect check_config(station(), [campus(Prefix(Group(239, 1, 0, 0), 17))]) fails refused
}

type Output =
  | off
  | single(Group)
  | named(to: Group)
  | pair(Group, Group)
  | weighted(weight: Int, to: Group)

data Encoder { output: Output }

test "a variant's path has its case" {
  expect paths(Encoder { output: :off }).is_empty()
  expect paths(Encoder { output: :single(group) }) == ["output.single"]
  expect paths(Encoder { output: :named(group) }) == ["output.named.to"]
  expect paths(Encoder { output: :pair(group, group) }) == ["output.pair.0", "output.pair.1"]
  expect paths(Encoder { output: :weighted(1, group) }) == ["output.weighted.to"]
}

type Control = distinct Group
type Scoped = Group where it.is_admin_scoped()

data Wrapped {
  control: Control,
  scoped: Scoped,
  boxed: Box<Group>,
  frozen: Frozen<Group>,
  pair: (Int, Group),
}

test "groups are found inside wrappers and tuples" {
  wrapped = Wrapped {
    control: Control(group),
    scoped: group,
    boxed: Box.of(group),
    frozen: Frozen.of(group),
    pair: (1, group),
  }

  expect paths(wrapped) == ["control", "scoped", "boxed", "frozen", "pair.1"]
}

type Private { group: Group, retired: Group? = none }

Private is Config {
  may read
  skip retired
}

test "a type can lend its private fields, and leave one out" {
  expect paths(Private { group, retired: group }) == ["group"]
}

// Without its line for Config, this doesn't compile (test/hidden_groups.sh).
data Sender { group: Group, retired: Group? = none }

Sender is Json { skip retired }
Sender is Config { may read }

test "a field that's only skipped for JSON is still checked" {
  expect worded_problems(Sender { group: Group(224, 0, 0, 251), retired: stray }, [])
    == ["field retired: group 239.9.0.1 is scoped, but no zone owns it"]
}

data Site { zones: List<Zone>, group: Group }

test "a configuration's own zones aren't taken for groups" {
  expect paths(Site { zones: [campus(Prefix(group, 32))], group }) == ["group"]
}

data Section {
  group: Group?,
  pool: Pool?,
  output: Output,
  sections: List<Section>,
  spares: [Group; 3],
  joined: Set<Group>,
  queue: Deque<Section>,
  relays: Map<Group, Section>,
  fallback: (Int, Box<Section>)?,
}

fn listed_by_hand(section: Section, path: Str) -> List<Field> {
  var fields = List<Field>()
  if section.group is some(own) {
    fields.push(Field { path: "{path}group", pool: own.to_pool() })
  }

  if section.pool is some(pool) { fields.push(Field { path: "{path}pool", pool }) }
  match section.output {
    :off => {}
    :single(to) => fields.push(Field { path: "{path}output.single", pool: to.to_pool() })
    :named(to) => fields.push(Field { path: "{path}output.named.to", pool: to.to_pool() })
    :weighted(_, to) => fields.push(Field { path: "{path}output.weighted.to", pool: to.to_pool() })
    :pair(first, second) => {
      fields.push(Field { path: "{path}output.pair.0", pool: first.to_pool() })
      fields.push(Field { path: "{path}output.pair.1", pool: second.to_pool() })
    }
  }

  for index, inner in section.sections {
    fields.append(listed_by_hand(inner, "{path}sections[{index}]."))
  }

  for index, spare in section.spares {
    fields.push(Field { path: "{path}spares[{index}]", pool: spare.to_pool() })
  }

  for index, member in section.joined.keys() {
    fields.push(Field { path: "{path}joined[{index}]", pool: member.to_pool() })
  }

  for index in 0..section.queue.size {
    fields.append(listed_by_hand(section.queue[index], "{path}queue[{index}]."))
  }

  for entry in section.relays.entry_list() {
    fields.push(Field { path: "{path}relays.keys[{entry.key}]", pool: entry.key.to_pool() })
    fields.append(listed_by_hand(entry.value, "{path}relays[{entry.key}]."))
  }

  if section.fallback is some((_, inner)) {
    fields.append(listed_by_hand(inner.value, "{path}fallback.1."))
  }

  fields
}

test "the walk of any tree of sections matches one that's written by hand" (root: Section) {
  expect find_groups(root) == listed_by_hand(root, "")
}

// Each case nests a link in another kind of holder.
type Link = end(Group) | list(List<Link>) | queue(Deque<Link>) | map(Map<Text, Link>) | hop(Hop)

data Hop { next: Frozen<Link>? }

test "a leak is found and named a thousand levels down" {
  var link = Link.end(group), path = "end"
  for _ in 0..250 {
    link = :list([
      :queue(Deque.of([:map(Map.of_pairs([("east", :hop(Hop { next: Frozen.of(link) }))]))])),
    ])
    path = "list[0].queue[0].map[east].hop.next.{path}"
  }

  leak = Leak { field: Field { path, pool: group.to_pool() }, zone: "campus", boundary: "wan" }
  refused = Refused { problems: [:leak(leak)] }
  expect check_config(link, [campus(Prefix(Group(239, 2, 0, 0), 16))]) fails refused
}

type Choice<T> = neither | one(T) | named(to: T)

data Everywhere<T: Key + Owned> {
  plain: T,
  optional: T?,
  choices: [Choice<T>; 2],
  wrapped: (Box<T>, Frozen<T>),
  queue: Deque<T>,
  members: Set<T>,
  keyed: Map<T, List<T>>,
}

fn everywhere<T: Key + Copy + Owned>(value: T) -> Everywhere<T> {
  Everywhere {
    plain: value,
    optional: some(value),
    choices: [:one(value), :named(value)],
    wrapped: (Box.of(value), Frozen.of(value)),
    queue: Deque.of([value]),
    members: Set.of([value]),
    keyed: Map.of_pairs([(value, [value].list())]),
  }
}

test "a pool is found whole wherever a group would be, by the same path" (pool: Pool) {
  expected =
    paths(everywhere(group)).map(path => Field { path: path.replace("{group}", "{pool}"), pool })
  expect expected.size == 10
  expect find_groups(everywhere(pool)) == expected
}
