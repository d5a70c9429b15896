#!/bin/sh
# Lifts a real spill, undoes that, and does both again from other strays.
set -eu
. "$(dirname "$0")/common.sh"
needs_birth_times

make_bundle
ln bundle/axe.png bundle/icons/same-axe.png
touch -d 2019-05-05 "bundle/$(printf 'caf\351\nmenu')" bundle/-rf
mkfifo bundle/icons/pipe
chmod 555 bundle/icons/big
make_project game
pause
cp -a bundle/. game
pause
echo "my change" >> game/icons/orc.png
chmod 755 bundle/icons/big

snapshot game > before
for stray in axe.png icons/big/elf.png cards/back.png; do
  expect_exit 0 lift game/$stray --yes
  expect_names game "README.md cards cards/goblin.txt drafts icons icons/orc.png rules.txt"
  expect_exit 0 undo game-spill
  snapshot game | diff before - || die "the undo from $stray wasn't exact"
  [ ! -e game-spill ]
  pause
done

# A file that a program has open for writing is about to be edited.
exec 3>> game/bow.png
expect_exit 1 lift game/axe.png --yes
expect_listed "Left undone" "bow.png: a program is writing to it"
[ -f game/bow.png ]
