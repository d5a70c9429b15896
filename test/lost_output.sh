#!/bin/sh
# Nothing moves if the list can't be shown, and an undo that can't print still says what it did.
set -eu
. "$(dirname "$0")/common.sh"
needs_birth_times

# Prints the program's exit code.
run_with_full_output() { "$PROGRAM" "$@" < /dev/null > /dev/full 2> err && echo 0 || echo $?; }

make_case . axe.png bow.png
pack icons
sleep 3
tar xf icons.tar -C game
sleep 3
snapshot game > before
: > out

[ "$(run_with_full_output lift game/bow.png --bundle icons.tar)" = 2 ] || die "lift should exit with 2"
snapshot game | diff before -
[ ! -e game-spill ]

expect_exit 0 lift game/bow.png --bundle icons.tar < /dev/null
expect_names game rules.md
sleep 3
[ "$(run_with_full_output undo game-spill)" = 1 ] || die "undo should exit with 1"
grep -q "^Put 2 files back" err || die "the undo didn't say what it did"
snapshot game | diff before -
