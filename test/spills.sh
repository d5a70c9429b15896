#!/bin/sh
# Traces spills that the real tar and cp made.
set -eu
. "$(dirname "$0")/common.sh"
needs_birth_times

make_bundle bundle $mixed_names
pack bundle
for game in untarred copied preserved; do make_project $game; done
mkdir -p dotted/.settings hidden/.settings
for path in dotted/axe.png dotted/.settings/palette dotted/.settings/theme hidden/.settings/theme
do echo "$path" > $path; done
pause
tar xf bundle.tar -C untarred
cp -r bundle/. copied
cp -a bundle/. preserved
cp -r dotted/. hidden
pause

for game in untarred copied preserved; do
  echo "my change" >> $game/bow.png
  expect_exit 0 show $game/icons/big/elf.png
  expect_listed "To move if you confirm" "icons/ (2 files)"
  expect_listed "To move if you confirm" hatchet.png
  expect_listed "Staying, changed" bow.png
  if [ $game = untarred ]; then sureness=Possibly; else sureness=Probably; fi
  expect_listed "$sureness overwritten" README.md
  ! grep -v "arrived close in time" out | grep -q -e rules.txt -e goblin.txt ||
    die "the owner's files are listed"

  expect_exit 2 show $game/bow.png
  grep -q "has been edited" err
done

# In a hidden folder of the owner's, a copied file may as well be one that his own programs wrote.
expect_exit 0 show hidden/axe.png
expect_listed "Staying, from the same moment" .settings/palette
expect_listed "Probably overwritten" .settings/theme
