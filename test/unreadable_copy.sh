#!/bin/sh
# If the search can't read what comes from a second copy of this package, that has to be a compile
# error, which says so. If it compiled, the groups inside would never be checked.
set -eu
. test/support/scratch.sh

copy_fixture feeds
stet add "$package" mc/groupscope

cd "$scratch"
stet new later package empty --name groupscope

new_program
stet add ../feeds tv/feeds

# Expects that a program with the import $1 can't have a field of type $2 in its configuration.
refused() {
  cat > src/main.stet <<END
import net/groupscope
import $1

data Station { section: $2 }

fn main() { groupscope.check_config(List<Station>(), []) }
END
  if stet check > output 2>&1; then
    echo "A field of type $2 compiled, though its groups can't be found."
    exit 1
  fi

  if ! grep -q 'error: .*comes from a second copy.*same version.*same name' output; then
    echo "A field of type $2 was refused for another reason."
    cat output
    exit 1
  fi
}

# A later version of the package might lay its addresses out in any way. $1 is the field's type, and
# the other arguments are that version's lines.
refused_later() {
  (shift; printf '%s\n' 'pub module' "$@") > ../later/groupscope.stet
  stet add ../later next/groupscope
  refused 'next/groupscope as later' "$1"
}

for holder in later.Group 'Map<Text, List<later.Group?>>'; do
  refused_later "$holder" 'pub data Group { bits: u64 }'
  refused_later "$holder" 'pub data Group { bits: u32, count: u32 }'
  refused_later "$holder" 'pub type Group { bits: u32 }'
  refused_later "$holder" 'pub type Group = v4(u32) | v6(u64, u64)'
  refused_later "$holder" 'pub type Group = distinct u32'
done

refused_later 'later.Group<u64>' 'pub data Group<Bits> { bits: Bits }'

group='pub data Group { bits: u32 }'
refused_later later.Pool "$group" 'pub data Pool { first: Group, count: u32 }'
refused_later later.Pool "$group" 'pub data Pool { first: Group, end: Group }'
refused_later later.Prefix "$group" 'pub type Prefix = all | from_group(Group, Int)'

refused tv/feeds feeds.Private
refused tv/feeds feeds.Skipping
