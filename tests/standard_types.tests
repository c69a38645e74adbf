import addr
import groupscope { Config, Field, Group, Prefix, check_config, find_groups }
import net
import settings
import system
import time
import uuid
import ./helpers { boundary, prefix, worded_problems, zone }

const first = Group(239, 0, 0, 1)
const second = Group(239, 0, 0, 2)

data Holder<T> { items: T }

test "each kind of sequence is searched, by position" {
  expected = [
    Field { path: "items[0]", pool: first.to_pool() },
    Field { path: "items[1]", pool: second.to_pool() },
  ]
  groups = [first, second]
  var queue = Deque<Group>()
  queue.push_back(second)
  queue.push_front(first)
  expect find_groups(Holder { items: groups }) == expected
  expect find_groups(Holder { items: groups[..] }) == expected
  expect find_groups(Holder { items: groups.list() }) == expected
  expect find_groups(Holder { items: Set.of(groups) }) == expected
  expect find_groups(Holder { items: queue }) == expected
}

// They're in falling order, so that a walk which sorts them fails.
fn many_groups() -> List<Group> {
  List.filled_by(1000, n => Group { bits: u32(0xefff_ffff - n) })
}

test "a long sequence is searched to its end" {
  groups = many_groups()
  expected = List.filled_by(1000, n => Field { path: "items[{n}]", pool: groups[n].to_pool() })

  // Filling it from the front makes its items wrap around in memory.
  var queue = Deque.of(copy groups[500..])
  for group in reverse groups[..500] { queue.push_front(group) }
  expect find_groups(Holder { items: groups }) == expected
  expect find_groups(Holder { items: Set.of(groups) }) == expected
  expect find_groups(Holder { items: queue }) == expected
}

test "a large map is searched to its end, each key before its value" {
  groups = many_groups()
  expect find_groups(Holder { items: Map.of(groups, key => (key, first)) })
    == groups.flat_map(key => [
      Field { path: "items.keys[{key}]", pool: key.to_pool() },
      Field { path: "items[{key}]", pool: first.to_pool() },
    ])
}

test "a map's values are searched, by key" {
  items = Map<Text, List<Group>>.of_pairs([("east", []), ("west", [first, second])])
  expect find_groups(Holder { items }) == [
    Field { path: "items[west][0]", pool: first.to_pool() },
    Field { path: "items[west][1]", pool: second.to_pool() },
  ]
}

test "a map's keys are searched too" {
  expect find_groups(Holder { items: Map.of_pairs([(first, second)]) }) == [
    Field { path: "items.keys[239.0.0.1]", pool: first.to_pool() },
    Field { path: "items[239.0.0.1]", pool: second.to_pool() },
  ]
}

data Router { routes: Map<Prefix, Group> }

test "a prefix that's a map's key is in the path, and isn't blamed" {
  router = Router { routes: Map.of_pairs([(prefix("239.9.0.0/16"), Group(239, 1, 200, 2))]) }
  campus = zone("campus", "239.1.0.0/16", [boundary("lab1", ["239.1.0.0/17"])])
  expect worded_problems(router, [campus]) == [
    `field "routes[239.9.0.0/16]": group 239.1.200.2 leaks out of zone campus through boundary lab1`,
  ]
}

test "a key goes into a path just as it's printed" (name: Text) {
  key = each(name, "{name.repeat(10)} East.1[{"a".repeat(2000)}]\n")
  expect find_groups(Holder { items: Map.of_pairs([(key, first)]) })
    == [Field { path: "items[{key}]", pool: first.to_pool() }]
}

test "a group is found inside a key that has several parts" {
  expect find_groups(Holder { items: Map.of_pairs([((first, 5004), true)]) })
    == [Field { path: "items.keys[(239.0.0.1, 5004)].0", pool: first.to_pool() }]
}

data Borrower { holder: read Holder<Group> }

test "a borrowed section is searched" {
  holder = Holder { items: first }
  expect find_groups(Borrower { holder }) == [Field { path: "holder.items", pool: first.to_pool() }]
}

type Usd = Decimal(2)
type PortId = index of Switch.ports
data Switch { ports: List<Text> }

data Ordinary {
  integers: (i8, i16, i32, Int, i128, u8, u16, u32, u64, Size),
  numbers: (F32, F64, Usd, PortId),
  words: (Bool, Char, Str, Text, uuid.Uuid),
  times: (
    Duration,
    Moment,
    time.Date,
    time.TimeOfDay,
    time.Timestamp,
    time.Seconds,
    time.Milliseconds,
  ),
  addresses: (addr.Addr, addr.Net, addr.Endpoint, net.Host, net.Port, net.Address, Url),
  local: (Path, system.Setting),
}

// Most of this test is that it compiles.
test "a configuration can hold the usual types beside its groups" {
  config = Holder<(Ordinary?, Group)> { items: (none, first) }
  expect find_groups(config) == [Field { path: "items.1", pool: first.to_pool() }]
}

type Word = distinct u32
data Words { bits: u32, word: Word, listed: List<u32>, keyed: Map<u32, u32>, pair: (u32, u32) }

test "a u32 is never taken for an address" {
  bits: u32 = 0xef09_0001
  words = Words {
    bits,
    word: Word(bits),
    listed: [bits],
    keyed: Map.of_pairs([(bits, bits)]),
    pair: (bits, bits),
  }

  expect find_groups(words).is_empty()
  check_config(words, [])
}

// Secret has no line, since a package has to be trusted before it can import `settings`.
data Sender { key: settings.Secret?, group: Group }

Sender is Config { skip key }

test "a configuration with a secret skips it" {
  expect find_groups(Sender { key: none, group: first })
    == [Field { path: "group", pool: first.to_pool() }]
}

type Routes = distinct addr.Table<Group>

Routes is Config {
  fn collect_groups(self, path: Str, edit found: List<Field>) {
    @value.all.collect_groups(path, edit found)
  }
}

test "a user can say how to search another package's container" {
  var table = addr.Table<Group>.new()
  _ = table.put(addr.parse_net("10.0.0.0/8") else panic("that's a network"), first)
  expect find_groups(Holder { items: Routes(table) })
    == [Field { path: "items[10.0.0.0/8]", pool: first.to_pool() }]
}
