#!/bin/sh
# Runs README.md's program that ends with a failure of its own, which has to log every problem.
set -eu
. test/support/scratch.sh

new_program
readme_block 'Logging a refusal' stet > src/main.stet

# Runs the program, and writes the whole problems that it logs to a file, one on each line.
log_problems() {
  stet build src/main.stet --dev -o program
  if ./program 2> log; then
    echo "The configuration was accepted."
    exit 1
  fi

  grep -o 'field [^;]* owns it' log > logged
}

for n in $(seq 0 99); do
  echo "field \"groups[$n]\": group 239.9.0.$n is scoped, but no zone owns it"
done > expected

log_problems
if ! cmp -s expected logged; then
  echo "The log should have all 100 problems, and has $(wc -l < logged)."
  exit 1
fi

# Without the line for Shown, Stet cuts the failure where README.md says that it does.
sed '/^StartError is Shown/,/^}/d' src/main.stet > plain
mv plain src/main.stet
log_problems
if ! head -n 14 expected | cmp -s - logged; then
  echo "A plain failure should be cut after 14 problems, and has $(wc -l < logged)."
  exit 1
fi
