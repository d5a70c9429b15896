#!/bin/sh
# The owner goes on working after a real spill, and has no clean copy.
set -eu
. "$(dirname "$0")/common.sh"
needs_birth_times

make_bundle
make_project edited
sleep 4.5  # Longer than the widest gap below.
cp -r bundle/. edited
pause
echo "my change" >> edited/bow.png
echo "my notes" > edited/notes.txt

# A wide gap takes in the time of the edit, but the file's own birth still gives it away.
expect_exit 0 lift edited/axe.png --gap 4s --yes --keep edited/notes.txt
expect_listed "Staying, changed" bow.png
expect_names edited "README.md bow.png cards cards/goblin.txt drafts notes.txt rules.txt"
