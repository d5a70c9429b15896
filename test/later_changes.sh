#!/bin/sh
# The owner goes on working after a real spill, and has no clean copy.
set -eu
. "$(dirname "$0")/common.sh"
needs_birth_times

make_bundle bundle $mixed_names
pack bundle
for game in edited chowned chowned_at_once; do make_project $game; done
ln -s rules.txt chowned/mine
ln -s rules.txt chowned_at_once/mine
sleep 4.5  # Longer than the widest gap below.
cp -r bundle/. edited
tar xf bundle.tar -C chowned
tar xf bundle.tar -C chowned_at_once && chown -R "$(id -u)" chowned_at_once
pause
chown -R "$(id -u)" chowned
echo "my change" >> edited/bow.png
pause
echo "my notes" > edited/notes.txt

# The edit shows that the spill was over, even with a gap that would take in the notes.
expect_exit 0 show edited/axe.png
! grep -q "notes.txt arrived" out || die "a gap that reaches the notes is suggested"
expect_exit 0 lift edited/axe.png --gap 4s --yes
expect_listed "Staying, changed" bow.png
expect_names edited "README.md bow.png cards cards/goblin.txt drafts notes.txt rules.txt"

# A link has no birth time that the program can read, so now his looks just like the bundle's.
expect_exit 0 show chowned/axe.png --bundle bundle
expect_listed "To move if you confirm" hatchet.png
! grep -q "^  mine" out || die "the owner's link is listed"
for game in chowned chowned_at_once; do
  expect_exit 0 lift $game/axe.png --yes
  expect_listed "Staying, as only a clean copy" mine
  expect_names $game "cards cards/goblin.txt drafts hatchet.png mine rules.txt"
done
