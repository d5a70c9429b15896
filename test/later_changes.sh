#!/bin/sh
# The owner goes on working after a real spill, and has no clean copy.
set -eu
. "$(dirname "$0")/common.sh"
needs_birth_times

make_bundle
make_project edited
sleep 4.5  # Longer than the widest gap below.
cp -r bundle/. edited
pause
echo "my change" >> edited/bow.png
pause
echo "my notes" > edited/notes.txt

# The edit shows that the spill was over, even with a gap that would take in the notes.
expect_exit 0 show edited/axe.png
! grep -q "notes.txt arrived" out || die "a gap that reaches the notes is suggested"
expect_exit 0 lift edited/axe.png --gap 4s --yes
expect_listed "Staying, changed" bow.png
expect_names edited "README.md bow.png cards cards/goblin.txt drafts notes.txt rules.txt"
