#!/bin/sh
# README.md's examples have to run as they're shown. own_failure.sh runs the one on logging.
set -eu
. test/support/scratch.sh

# Expects that standard input is the output that's shown below the heading $1.
is_shown() {
  readme_block "$1" text > "$scratch/shown"
  diff "$scratch/shown" -
}

readme_block 'Trying the demo' sh | sh | is_shown 'Trying the demo'

new_program
readme_block 'Checking a configuration' stet > src/main.stet
stet build src/main.stet -o program
./program 2>&1 | is_shown 'Checking a configuration'

readme_block 'Proving the search for your own types' stet > src/main.stet
stet prove
stet run
