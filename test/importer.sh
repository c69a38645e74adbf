#!/bin/sh
# A user's `stet prove` repeats the walk's proof for their own types, so a proof that's lost there
# would stop their release. This adds the package to a new program whose types are wide, hold
# themselves, or have a walk of their own that claims nothing.
set -eu
. test/support/scratch.sh

new_program

# Writes $1 times four named parts.
parts() {
  for n in $(seq "$1"); do
    printf 'group%s: Group, backups%s: List<Group>, name%s: Text, port%s: Int?, ' "$n" "$n" "$n" "$n"
  done
}

cat > src/main.stet <<END
import net/groupscope { Config, Field, Group, Pool, Zone }

data Wide { $(parts 25) }
type Output = off | split($(parts 8)) | both(Output, Output) | queued(Deque<Output>)

type Sender { group: Group, retired: Group? = none }

Sender is Config {
  may read
  skip retired
}

type Packed { words: List<u32> }

Packed is Config {
  fn collect_groups(self, path: Str, edit found: List<Field>) {
    for bits in @words { found.push(Field { path, pool: Group { bits }.to_pool() }) }
  }
}

data Station { wide: Wide?, output: Output, sender: Sender?, packed: Packed?, pools: List<Pool> }

fn start(station: Station, zones: [Zone]) {
  claim if succeeds {
    every field in groupscope.find_groups(station) { groupscope.is_pool_allowed(field.pool, zones) }
  }

  groupscope.check_config(station, zones)
}

fn main() { start(Station { wide: none, output: :off, sender: none, packed: none, pools: [] }, []) }
END
stet prove
