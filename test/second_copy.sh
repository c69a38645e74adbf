#!/bin/sh
# A library can bring its own copy of this package, whose types are different ones to the compiler.
# This adds such libraries to a new program, whose configurations hold their groups.
set -eu

package=$PWD
work=$(mktemp -d)
trap 'rm -rf "$work"' EXIT

# Makes an empty package called $1 in the folder $2, and goes there.
new_package() {
  mkdir "$work/$2"
  cd "$work/$2"
  stet new . package empty --name "$1"
  rm -f ./*.tests
}

# This library has the package under another name.
new_package feeds feeds
stet add "$package" mc/groupscope
cat > feeds.stet <<'END'
pub module

import mc/groupscope { Group, Pool, Prefix }

pub data Feed { group: Group, video: Pool }
pub data Filter { prefix: Prefix }
pub data Spread { pool: Pool }

pub const sport: Feed = Feed {
  group: Group(239, 9, 0, 1),
  video: Pool(Group(239, 9, 1, 0), Group(239, 9, 1, 255)),
}

pub const filter: Filter = Filter { prefix: Prefix(Group(239, 0, 0, 0), 8) }
pub const spread: Spread = Spread { pool: Pool(Group(238, 255, 255, 255), Group(240, 0, 0, 0)) }
END

# This one has it under the same name, but from before there were pools. These were its types then.
new_package groupscope before_pools
cat > groupscope.stet <<'END'
pub module

pub data Group { bits: u32 }
pub type PrefixLength = Int where 0 <= it <= 32
pub data Prefix { first: Group, length: PrefixLength }
END

new_package radio radio
stet add ../before_pools net/groupscope
cat > radio.stet <<'END'
pub module

import net/groupscope { Group }

pub data Feed { group: Group }
pub type OldGroup = Group
pub type OldPrefix = groupscope.Prefix

pub const news: Feed = Feed { group: Group { bits: 0xef09_0001 } }
END

mkdir "$work/program"
cd "$work/program"
stet new . tool empty
rm -f src/*
stet add "$package" net/groupscope
stet add "$package" mc/groupscope
stet add ../feeds tv/feeds
stet add ../radio tv/radio --with-its net/groupscope

# The program also has a copy among its own files, and two modules that only look like one.
mkdir -p src/vendored/proofs src/lookalike
cp "$package"/*.stet src/vendored
cp "$package"/proofs/*.stet src/vendored/proofs
rm src/vendored/package.stet src/vendored/proved.stet src/vendored/proofs/sections.stet

cat > src/lookalike/groupscope.stet <<'END'
pub data Group { bits: u32 }
pub data Pool { first: Group, last: Group }
pub data Prefix<T> { first: T }
END

cat > src/lookalike/teams.stet <<'END'
pub data Group { bits: u32 }

Group is Shown, FromText {
  fn text(self) -> Text { "{@bits}" }
  fn read(text: Str) -> Group? { Group { bits: try u32.of(try text.to_int()) } }
}
END

cat > src/main.stet <<'END'
must not panic

import net/groupscope { Zone, is_allowed, is_pool_allowed }
import tv/feeds
import tv/radio

data Mixed { own: groupscope.Group, feed: feeds.Feed, filter: feeds.Filter, older: radio.Feed }

// The claim reads the copies' addresses by hand, and knows nothing of the search.
fn check_mixed(mixed: Mixed, zones: [Zone]) {
  spec video = groupscope.Pool {
    first: groupscope.Group { bits: mixed.feed.video.first.bits },
    last: groupscope.Group { bits: mixed.feed.video.last.bits },
  }

  claim succeeds
    == (is_allowed(mixed.own, zones)
      and is_allowed(groupscope.Group { bits: mixed.feed.group.bits }, zones)
      and is_pool_allowed(video, zones)
      and is_allowed(groupscope.Group { bits: mixed.older.group.bits }, zones))

  groupscope.check_config(mixed, zones)
}

fn main() {
  own = groupscope.Group(224, 0, 0, 251)
  check_mixed(Mixed { own, feed: feeds.sport, filter: feeds.filter, older: radio.news }, [])
}
END

cat > src/main.tests <<'END'
import mc/groupscope as renamed
import net/groupscope { Config, find_groups }
import tv/feeds
import tv/radio
import ./lookalike/groupscope as lookalike
import ./lookalike/teams
import ./vendored/groupscope as vendored

fn problems(config: any Config) -> List<Text> {
  groupscope.check_config(config, []) catch refused {
    return refused.problems.map(problem => "{problem}")
  }

  []
}

data Station { discovery: groupscope.Group, feed: feeds.Feed }
data RadioStation { feeds: List<radio.Feed> }

test "a copy with another name has its groups and pools checked" {
  expect problems(Station { discovery: groupscope.Group(224, 0, 0, 251), feed: feeds.sport }) == [
    "field feed.group: group 239.9.0.1 is scoped, but no zone owns it",
    "field feed.video: groups 239.9.1.0/24 are scoped, but no zone owns them",
  ]
}

test "a copy from before pools has its groups checked" {
  expect problems(RadioStation { feeds: [radio.news] })
    == [`field "feeds[0].group": group 239.9.0.1 is scoped, but no zone owns it`]
}

test "a copy's prefix isn't blamed as a group" {
  expect problems(feeds.filter).is_empty()
}

test "a copy's pool is checked between its ends" {
  expect problems(feeds.spread)
    == ["field pool: groups 239.0.0.0/8 are scoped, but no zone owns them"]
}

data Group { bits: u32 }
data Pool { first: Group, last: Group }

test "the program's own Group and Pool are just records" {
  group = Group { bits: 0xef09_0001 }
  expect problems((group, Pool { first: group, last: group })).is_empty()
}

test "neither a module's name nor being read from text makes a type a copy's" {
  group = lookalike.Group { bits: 0xef09_0001 }
  expect problems((group, lookalike.Pool { first: group, last: group })).is_empty()
  expect problems(teams.Group { bits: 0xef09_0001 }).is_empty()
  expect problems(lookalike.Prefix { first: feeds.sport.group })
    == ["field first: group 239.9.0.1 is scoped, but no zone owns it"]
}

type Choice<T> = neither | one(T) | named(to: T)

fn everywhere<T: Config + Key + Shown + Copy + Owned>(value: T) -> List<groupscope.Field> {
  find_groups(value)
    + find_groups((
      some(value),
      [Choice.one(value), Choice.named(value)],
      (Box.of(value), Frozen.of(value)),
      Deque.of([value]),
      Set.of([value]),
      Map.of_pairs([(value, [value].list())]),
    ))
}

test "any copy's group is found as this copy's is, in each holder" (group: groupscope.Group) {
  expected = everywhere(group)
  expect expected.size == 10
  expect everywhere(renamed.Group { bits: group.bits }) == expected
  expect everywhere(vendored.Group { bits: group.bits }) == expected
  expect find_groups([radio.OldGroup { bits: group.bits }]) == find_groups([group])
}

test "any copy's pool is found as this copy's is, in each holder" (pool: groupscope.Pool) {
  expect everywhere(renamed.Pool.parse("{pool}") else panic("it reads back")) == everywhere(pool)
  expect everywhere(vendored.Pool.parse("{pool}") else panic("it reads back")) == everywhere(pool)
}

type Scoped = renamed.Group where it.is_admin_scoped()
type Video = distinct renamed.Pool

test "a copy's group or pool is found under a refined or distinct type" {
  scoped: Scoped = feeds.sport.group
  expect find_groups((scoped, Video(feeds.sport.video))).map(field => "{field.path} {field.pool}")
    == ["0 239.9.0.1", "1 239.9.1.0-239.9.1.255"]
}

test "no copy's prefix or zone is taken for a group" (
  zone: renamed.Zone,
  prefix: vendored.Prefix,
  older: radio.OldPrefix,
) {
  expect everywhere(zone.prefix).is_empty() and everywhere(prefix).is_empty()
  expect find_groups((zone, older)).is_empty()
}
END
stet test src/main.tests
stet prove src/main.stet
