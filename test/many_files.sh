#!/bin/sh
# Lifts five thousand icons from among as many card files, and puts them back.
set -eu
. "$(dirname "$0")/common.sh"

mkdir -p bundle game
seq 5000 | split -l 1 -a 4 -d --additional-suffix=.svg - bundle/icon
seq 5000 | split -l 1 -a 4 -d --additional-suffix=.svg - game/card
cp -r bundle/. game

# The two sets arrived together, so only the clean copy can tell them apart.
snapshot game > before
expect_exit 0 lift game/icon2500.svg --bundle bundle --gap 1m < /dev/null
grep -q "Moved 5,000 files" out || die "not all were moved"
[ "$(wc -l < out)" -lt 40 ] || die "the report is too long to read"
[ "$(ls game | wc -l) $(ls game | grep -c card)" = "5000 5000" ]
expect_exit 0 undo game-spill
snapshot game | diff before -

# So it does into a folder that has a tenth of their names.
mkdir store
cp bundle/icon0[0-4]* store
snapshot store >> before
expect_exit 1 lift game/icon2500.svg --bundle bundle --gap 1m --yes --into store
grep -q "Moved 4,500 files" out || die "not all the others were moved"
expect_exit 0 undo store
{ snapshot game; snapshot store; } | diff before -
