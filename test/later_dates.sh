#!/bin/sh
# With a clean copy, a later date doesn't make a file edited, but it does take a yes to move it.
set -eu
. "$(dirname "$0")/common.sh"
needs_birth_times

make_bundle icons $plain_names
mkdir -p linked readme/empty
cp icons/README.md readme
ln -s big linked/large
cp -r icons/. linked
for game in twice appended touched chmodded undone with_link with_folder
do make_project $game; done
pause
find icons -exec touch -d "3 seconds" {} +
tar cf icons.tar -C icons .
for game in chmodded undone; do tar xf icons.tar -C $game --warning=no-timestamp; done
for game in twice appended touched; do cp -r icons/. $game; done
cp -r linked/. with_link
cp -r readme/. with_folder
pause
for game in twice appended; do cp -r icons/. $game; done
cp -r linked/. with_link
touch touched/bow.png
pause
echo "my change" >> appended/bow.png
pause

asked="To move if you confirm, being unreadable or touched since the spill"
owners="README.md cards cards/goblin.txt drafts rules.txt"
with_bow="README.md bow.png cards cards/goblin.txt drafts rules.txt"
snapshot twice > before
echo n > no
echo y > yes

expect_exit 0 show twice/axe.png --bundle icons
for name in axe.png bow.png big/axe.png big/bow.png; do expect_listed "$asked (4 files)" $name; done
expect_listed "Probably overwritten" README.md
expect_exit 1 lift twice/axe.png --bundle icons < no
expect_exit 2 lift twice/README.md --bundle icons --yes
expect_exit 2 show twice/axe.png
grep -q -e --bundle err || die "--bundle isn't suggested"
snapshot twice | diff before -

expect_exit 0 lift twice/axe.png --bundle icons < yes
expect_names twice "$owners"
expect_exit 0 undo twice-spill
snapshot twice | diff before -

expect_exit 2 lift appended/bow.png --bundle icons --yes
expect_exit 0 lift appended/axe.png --bundle icons --yes
expect_listed "Staying, changed" bow.png
expect_names appended "$with_bow"

expect_exit 1 lift touched/axe.png --bundle icons < no
expect_listed "$asked (1 file)" bow.png
expect_names touched "$with_bow"
expect_exit 0 lift touched/bow.png --bundle icons < yes
expect_names touched "$owners"

# The second cp has made the link anew.
expect_exit 0 lift with_link/axe.png --bundle linked --yes
expect_names with_link "$owners"

# The one name that he didn't have is a folder's.
expect_exit 2 lift with_folder/README.md --bundle readme --yes

# The dates in icons.tar have passed by now.
chmod -R u+w chmodded
expect_exit 0 lift undone/axe.png --bundle icons.tar < no
expect_exit 0 undo undone-spill
for game in chmodded undone; do
  expect_exit 0 show $game/axe.png --bundle icons.tar --all
  for name in README.md axe.png bow.png big/axe.png big/bow.png
  do expect_listed "$asked (5 files)" $name; done
done
