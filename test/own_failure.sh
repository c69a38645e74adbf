#!/bin/sh
# A program that ends with a failure of its own, which holds a refusal, has to log every problem.
set -eu

package=$PWD
project=$(mktemp -d)
trap 'rm -rf "$project"' EXIT

cd "$project"
stet new . tool empty
rm -f src/*
stet add "$package" net/groupscope

cat > src/main.stet <<'END'
import net/groupscope { Group, Refused }

data Station { groups: List<Group> }
type StartError = bad_config(Refused) | no_network

fn main() {
  station = Station { groups: List.filled_by(100, n => Group(239, 9, 0, u8(n))) }
  groupscope.check_config(station, []) catch refused { fail StartError.bad_config(refused) }
}
END

# Runs the program, and writes the whole problems that it logs to a file, one on each line.
log_problems() {
  stet build src/main.stet --dev -o program
  if ./program 2> log; then
    echo "The configuration was accepted."
    exit 1
  fi

  grep -o 'field [^;]* owns it' log > logged
}

for n in $(seq 0 99); do
  echo "field \"groups[$n]\": group 239.9.0.$n is scoped, but no zone owns it"
done > expected

log_problems
if ! cmp -s expected logged; then
  echo "The log should have all 100 problems, and has $(wc -l < logged)."
  exit 1
fi
