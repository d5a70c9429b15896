#!/bin/sh
# Lifts a real spill, undoes that, and does both again from other strays.
set -eu
. "$(dirname "$0")/common.sh"
needs_birth_times

make_bundle bundle $mixed_names
backdate bundle
ln bundle/axe.png bundle/icons/same-axe.png
touch -d 2019-05-05 "bundle/$(printf 'caf\351\nmenu')" bundle/-rf
mkfifo bundle/icons/pipe
chmod 555 bundle/icons/big
make_project game
pause
cp -a bundle/. game
pause
echo "my change" >> game/icons/orc.png
chmod 755 bundle/icons/big

snapshot game > before

# Takes the names that should stay, and then lift's arguments.
lift_and_undo() {
  staying=$1
  shift
  expect_exit 0 lift "$@" --yes
  expect_names game "$staying"
  expect_exit 0 undo game-spill
  snapshot game | diff before - || die "the undo from $1 wasn't exact"
  [ ! -e game-spill ]
  pause
}

owners="README.md cards cards/goblin.txt drafts icons icons/orc.png rules.txt"
lift_and_undo "$owners" game/axe.png

# The undo has changed the status of the link and the pipe, which alone tied them to the spill.
lift_and_undo "$owners" game/axe.png --bundle bundle
undated="README.md cards cards/goblin.txt drafts hatchet.png icons icons/orc.png icons/pipe rules.txt"
lift_and_undo "$undated" game/icons/big/elf.png
lift_and_undo "$undated" game/cards/back.png

# A file that a program has open for writing is about to be edited.
exec 3>> game/bow.png
expect_exit 1 lift game/axe.png --yes
expect_listed "Left undone" "bow.png: a program is writing to it"
[ -f game/bow.png ]
