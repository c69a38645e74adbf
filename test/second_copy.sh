#!/bin/sh
# A library can bring its own copy of this package, whose types are different ones to the compiler.
# This gives such copies to the program in fixtures/second_copy, and runs its tests and its proof.
set -eu
. test/support/scratch.sh

# One library has the package under another name, and one has an older version under the same name.
copy_fixture feeds
stet add "$package" mc/groupscope

copy_fixture before_pools
copy_fixture radio
stet add ../before_pools net/groupscope

copy_fixture second_copy
stet add "$package" net/groupscope
stet add "$package" mc/groupscope
stet add ../feeds tv/feeds
stet add ../radio tv/radio --with-its net/groupscope

# The program also has a copy among its own files.
cp -R deps/net.groupscope src/vendored
rm src/vendored/package.stet src/vendored/proved.stet src/vendored/proofs/sections.stet

# Its tests use the same helpers as the package's own.
sed 's|^import groupscope|import net/groupscope|' "$package/tests/helpers.tests" > src/helpers.tests

stet test src/main.tests
stet prove src/main.stet
