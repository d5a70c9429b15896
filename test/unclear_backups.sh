#!/bin/sh
# A backup mustn't hide the loss of a file: one of a folder inside the project, or one of hard links.
set -eu
. "$(dirname "$0")/common.sh"
needs_birth_times

top=$PWD
for case in inner outer written replaced; do
  make_case $case axe.png bow.png README.md
  pack $case/icons
  echo "my game" > $case/game/README.md
done
pause
for case in inner outer; do
  mkdir $case/game/expansion
  for name in rules.md README.md; do echo "my expansion" > $case/game/expansion/$name; done
done
cp -a inner/game/expansion inner/old
cp -a outer/game outer/old
for case in written replaced; do cp -al $case/game $case/old; done
pause
for case in inner outer; do tar xf $case/icons.tar -C $case/game/expansion; done
cp -r written/icons/. written/game
tar xf replaced/icons.tar -C replaced/game
pause

cd "$top/outer"
expect_exit 0 lift game/expansion/bow.png --bundle icons.tar --backup old < /dev/null
expect_counts 3 1
diff -r old/expansion game/expansion

cd "$top/inner"
snapshot game > before
expect_exit 2 lift game/expansion/bow.png --bundle icons.tar --backup old < /dev/null
grep -q unclear err || die "it was refused for another reason"
snapshot game | diff before -

cd "$top/replaced"
expect_exit 0 lift game/bow.png --bundle icons --backup old < /dev/null
expect_counts 3 1
[ "$(cat game/README.md)" = "my game" ]

cd "$top/written"
expect_exit 0 lift game/bow.png --bundle icons --backup old < /dev/null
expect_counts 2 0
expect_listed "Probably overwritten" README.md
expect_names game "README.md rules.md"
