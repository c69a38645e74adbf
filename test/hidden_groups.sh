#!/bin/sh
# A type that the walk can't see into has to be a compile error, wherever a configuration has it.
# If it compiled, the groups inside it would never be checked.
set -eu

folder=tmp/hidden_groups
mkdir -p "$folder"
trap 'rm -rf "$folder"' EXIT

# Compiles a user's program whose configuration has a field of type $1. Any other arguments are
# lines that it needs.
compile() {
  cat > "$folder/main.stet" <<END
import groupscope { Group }
$(shift; printf '%s\n' "$@")

data Station { discovery: Group, section: $1 }

fn main() {
  stations = List<Station>()
  groupscope.check_config(stations, [])
}
END
  stet check "$folder/main.stet" > "$folder/output" 2>&1
}

stop() {
  echo "$1"
  cat "$folder/output"
  exit 1
}

accepted() {
  compile "$@" || stop "A field of type $1 was refused."
}

# It has to be refused for that reason, and with the advice on what to write.
refused() {
  if compile "$@"; then stop "A field of type $1 compiled, though its groups can't be found."; fi
  grep -q 'error: unmet-trait: .*is Config { may read }.*is Config { skip field }' "$folder/output" \
    || stop "A field of type $1 was refused for another reason."
}

# Each of these holds a Sender, which is fine until its field is private.
for holder in 'Sender' 'Sender?' 'List<Sender>' '[Sender; 2]' 'Deque<Sender>' 'Set<Sender>' \
  'Map<Text, Sender>' 'Box<Sender>' 'Frozen<Sender>' '(Int, Sender)'; do
  accepted "$holder" 'data Sender { group: Group }'
  refused "$holder" 'type Sender { group: Group }'
done

for declaration in 'type Output = off | to(Sender)' 'type Output = distinct Sender'; do
  accepted Output "$declaration" 'data Sender { group: Group }'
  refused Output "$declaration" 'type Sender { group: Group }'
done

# A type that skips a field for another trait has to say whether the search may read it.
set -- 'import json { Json }' 'data Sender { group: Group, retired: Group? = none }' \
  'Sender is Json { skip retired }'
refused Sender "$@"
accepted Sender "$@" 'Sender is groupscope.Config { may read }'

refused 'Heap<Group>'
refused 'Map<Sender, Int>' 'type Sender { group: Group }' \
  'Sender is Shown { fn text(self) -> Text { "{@group}" } }'
refused 'addr.Table<Group>' 'import addr'
refused 'sorted.SortedMap<Int, Group>' 'import sorted'
refused 'settings.Secret' 'import settings'
refused 'fn(Int) -> Group'
