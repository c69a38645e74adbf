// Types whose `collect_groups` a user wrote.
import groupscope { Config, Field, Group, Pool, Refused, check_config, find_groups }
import ./helpers { stray }

// Its search sets the list, where it should add to it.
type Packed { words: List<u32> }

Packed is Config {
  fn collect_groups(self, path: Str, edit found: List<Field>) {
    found = @words.map(bits => Field { path, pool: Group { bits }.to_pool() })
  }
}

data Station { discovery: Group, packed: Packed }

test "a search that replaces its list doesn't hide the field before it" {
  station = Station { discovery: stray, packed: Packed { words: [Group(224, 0, 0, 251).bits] } }
  refused = Refused { problems: [:no_zone(Field { path: "discovery", pool: stray.to_pool() })] }
  expect check_config(station, []) fails refused
}

// A route is a group that the package finds, or words that the careless search above does.
type Route = plain(Group) | packed(Packed)
type Pair = both(Route, Route)

Route is Shown {
  fn text(self) -> Text { "route" }
}

fn groups_in(config: any Config) -> List<Pool> { find_groups(config).map(field => field.pool) }

fn listed_by_hand(routes: [Route]) -> List<Pool> {
  routes.flat_map(route => match route {
    :plain(group) => [group.to_pool()].list()
    :packed(packed) => packed.words.map(bits => Group { bits }.to_pool())
  })
}

test "a careless search hides nothing in a tuple, case, array or entry" (a: Route, b: Route) {
  expected = listed_by_hand([a, b])
  expect groups_in((a, b)) == expected
  expect groups_in(Pair.both(a, b)) == expected
  expect groups_in([a, b]) == expected
  expect groups_in(Map.of_pairs([(a, b)])) == expected
}

test "a careless search hides no other item of a collection" (members: Set<Route>) {
  routes = members.keys()
  expected = listed_by_hand(routes)
  expect groups_in(routes) == expected
  expect groups_in(members) == expected
  expect groups_in(Deque.of(routes)) == expected
  expect groups_in(Map.of(routes, route => (route, true))) == expected
  expect groups_in(Map.of_pairs(List.filled_by(routes.size, n => (n, routes[n])))) == expected
}

// The search can't see a table's columns, so this is the line that README.md asks for.
table Channel | group: Group {
  mdns        | Group(224, 0, 0, 251)
  sport       | stray
}

Channel is Config {
  fn collect_groups(self, path: Str, edit found: List<Field>) {
    @group.collect_groups("{path}.group", edit found)
  }
}

data Receiver { channel: Channel }

test "a table's column is checked once the table has a search of its own" {
  check_config(Receiver { channel: :mdns }, [])

  refused = Refused { problems: [:no_zone(Field { path: "channel.group", pool: stray.to_pool() })] }
  expect check_config(Receiver { channel: :sport }, []) fails refused
}

// It holds a pool, though none of its fields is one.
type Block { start: Group, count: u8 }

Block is Config {
  fn collect_groups(self, path: Str, edit found: List<Field>) {
    found.push(Field { path, pool: Pool(@start, Group { bits: @start.bits + @count - 1 }) })
  }
}

test "a user's own search can report a pool" {
  field = Field { path: "[0]", pool: Pool(stray, Group(239, 9, 0, 10)) }
  refused = Refused { problems: [:no_zone(field)] }
  expect check_config([Block { start: stray, count: 10 }], []) fails refused
}
