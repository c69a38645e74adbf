#!/bin/sh
# A library can bring its own copy of this package, whose types are different ones to the compiler.
# This adds such libraries to a new program, whose configurations hold their groups.
set -eu

package=$PWD
work=$(mktemp -d)
trap 'rm -rf "$work"' EXIT

# Makes an empty package called $1 in the folder $2, and goes there.
new_package() {
  mkdir "$work/$2"
  cd "$work/$2"
  stet new . package empty --name "$1"
  rm -f ./*.tests
}

# This library has the package under another name.
new_package feeds feeds
stet add "$package" mc/groupscope
cat > feeds.stet <<'END'
pub module

import mc/groupscope { Group, Pool, Prefix }

pub data Feed { group: Group, video: Pool }
pub data Filter { prefix: Prefix }
pub data Spread { pool: Pool }

pub const sport: Feed = Feed {
  group: Group(239, 9, 0, 1),
  video: Pool(Group(239, 9, 1, 0), Group(239, 9, 1, 255)),
}

pub const filter: Filter = Filter { prefix: Prefix(Group(239, 0, 0, 0), 8) }
pub const spread: Spread = Spread { pool: Pool(Group(238, 255, 255, 255), Group(240, 0, 0, 0)) }
END

# This one has it under the same name, but from before there were pools. These were its types then.
new_package groupscope before_pools
cat > groupscope.stet <<'END'
pub module

pub data Group { bits: u32 }
pub type PrefixLength = Int where 0 <= it <= 32
pub data Prefix { first: Group, length: PrefixLength }
END

new_package radio radio
stet add ../before_pools net/groupscope
cat > radio.stet <<'END'
pub module

import net/groupscope { Group }

pub data Feed { group: Group }

pub const news: Feed = Feed { group: Group { bits: 0xef09_0001 } }
END

mkdir "$work/program"
cd "$work/program"
stet new . tool empty
rm -f src/*
stet add "$package" net/groupscope
stet add ../feeds tv/feeds
stet add ../radio tv/radio --with-its net/groupscope

cat > src/main.stet <<'END'
fn main() {}
END

cat > src/main.tests <<'END'
import net/groupscope { Config }
import tv/feeds
import tv/radio

fn problems(config: any Config) -> List<Text> {
  groupscope.check_config(config, []) catch refused {
    return refused.problems.map(problem => "{problem}")
  }

  []
}

data Station { discovery: groupscope.Group, feed: feeds.Feed }
data RadioStation { feeds: List<radio.Feed> }

test "a copy with another name has its groups and pools checked" {
  expect problems(Station { discovery: groupscope.Group(224, 0, 0, 251), feed: feeds.sport }) == [
    "field feed.group: group 239.9.0.1 is scoped, but no zone owns it",
    "field feed.video: groups 239.9.1.0/24 are scoped, but no zone owns them",
  ]
}

test "so does a copy from before pools" {
  expect problems(RadioStation { feeds: [radio.news] })
    == [`field "feeds[0].group": group 239.9.0.1 is scoped, but no zone owns it`]
}

test "a copy's prefix isn't blamed as a group" {
  expect problems(feeds.filter).is_empty()
}

test "a copy's pool is checked between its ends" {
  expect problems(feeds.spread)
    == ["field pool: groups 239.0.0.0/8 are scoped, but no zone owns them"]
}

data Group { bits: u32 }
data Pool { first: Group, last: Group }

test "the program's own Group and Pool are just records" {
  group = Group { bits: 0xef09_0001 }
  expect problems((group, Pool { first: group, last: group })).is_empty()
}
END
stet test
