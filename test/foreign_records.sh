#!/bin/sh
# Undoes from folders that no lift filled: one with a record that came in a bundle, and a copy.
set -eu
. "$(dirname "$0")/common.sh"
needs_birth_times

top=$(pwd -P)
record=.unspill-undo.json
planted=${top#/}/planted/elsewhere/planted
make_case planted axe.png bow.png "$planted"
mkdir planted/elsewhere
printf '{"root":"","root_inode":%s,"files":["%s"],"folders":[]}' "$(stat -c %i /)" "$planted" \
  > planted/icons/$record
make_case copied axe.png bow.png
mkdir -p copied/game/assets/icons
for case in planted copied; do pack $case/icons; done
pause
for case in planted copied; do tar xf $case/icons.tar -C $case/game; done
pause

cd "$top/planted"
snapshot game > before
expect_exit 2 undo game
grep -q -e --in err || die "--in isn't mentioned"
expect_names elsewhere ""
for command in show lift; do
  expect_exit 2 $command game/bow.png --bundle icons.tar
  grep -q "game/$record.*deleting.*gives up the undo" err || die "the way out isn't given"
done
snapshot game | diff before -
rm game/$record
expect_exit 0 lift game/bow.png --bundle icons.tar < /dev/null
expect_names game rules.md

cd "$top/copied"
expect_exit 0 lift game/bow.png --bundle icons.tar --into game/assets/icons < /dev/null
cp -a game game2
{ snapshot game; snapshot game2; } > before
expect_exit 2 undo game2/assets/icons
grep -q -e --in err || die "--in isn't mentioned"
{ snapshot game; snapshot game2; } | diff before -

snapshot game > before
expect_exit 0 undo game2/assets/icons --in game2
expect_names game2 "assets assets/icons axe.png bow.png rules.md"
snapshot game | diff before -

mv game/assets/icons game/assets/pack
expect_exit 0 undo game/assets/pack
expect_names game "assets assets/pack axe.png bow.png rules.md"
