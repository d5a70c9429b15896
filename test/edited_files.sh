#!/bin/sh
# I add a line to one of the bundle's files, before the lift or after it.
set -eu
. "$(dirname "$0")/common.sh"
needs_birth_times

top=$PWD
for case in stray lifted; do
  make_case $case axe.png bow.png
  pack $case/icons
done
sleep 3
for case in stray lifted; do tar xf $case/icons.tar -C $case/game; done
sleep 3
echo "my line" >> stray/game/axe.png
(cd lifted && expect_exit 0 lift game/bow.png --bundle icons.tar < /dev/null)
sleep 3
echo "my line" >> lifted/game-spill/axe.png
sleep 3

cd "$top/stray"
snapshot game > before
expect_exit 2 lift game/axe.png --yes
grep -q "has been edited since it arrived" err || die "it was refused for another reason"
snapshot game | diff before -
[ ! -e game-spill ]

cd "$top/lifted"
expect_exit 0 undo game-spill
expect_names game "axe.png bow.png rules.md"
printf 'picture of axe.png\nmy line\n' | diff - game/axe.png
[ ! -e game-spill ]
