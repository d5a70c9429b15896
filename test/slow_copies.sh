#!/bin/sh
# A large file may take long to write, but that mustn't stretch the spill back over my own work.
set -eu
. "$(dirname "$0")/common.sh"
needs_birth_times

# Only the size counts, so it takes no room.
enlarge() { truncate -s 300M "$1"; }

top=$PWD
make_case rulebook axe.png bow.png
mkdir rulebook/game/cards
for name in cards/a.txt cards/b.txt rulebook.pdf; do echo mine > rulebook/game/$name; done
enlarge rulebook/game/rulebook.pdf
pack rulebook/icons
for case in copied first second slow; do
  make_case $case axe.png bow.png board.tif
  enlarge $case/icons/board.tif
done
pause
for case in copied first second; do echo "my board" > $case/game/board.tif; done

(cd slow && cp icons/axe.png game && touch game/board.tif)
sleep 5
(cd slow && cp icons/board.tif icons/bow.png game)
sleep 15
(cd rulebook && cp -r icons/. game && chmod -R g+w game)
(cd copied && cp -r icons/. game)
(cd first && cp icons/board.tif icons/axe.png icons/bow.png game)
(cd second && cp icons/axe.png game && sleep 0.1 && cp icons/board.tif icons/bow.png game)
pause
echo n > no

cd "$top/rulebook"
expect_exit 0 lift game/bow.png --yes
expect_names game "cards cards/a.txt cards/b.txt rulebook.pdf rules.md"

# Another file was born while it would still have been copied, so it was overwritten.
cd "$top/second"
expect_exit 0 lift game/bow.png --bundle icons --yes
expect_listed "Probably overwritten" board.tif
expect_names game "board.tif rules.md"

cd "$top/first"
expect_exit 1 lift game/bow.png --bundle icons < ../no
expect_listed "Possibly overwritten" board.tif
expect_names game "board.tif rules.md"

# cp chooses the order, so this is like one of those two.
cd "$top/copied"
"$PROGRAM" lift game/bow.png --bundle icons < ../no > out 2> err || [ $? = 1 ]
expect_listed "P[a-z]*bly overwritten" board.tif
expect_names game "board.tif rules.md"

cd "$top/slow"
expect_exit 0 lift game/bow.png --bundle icons < ../no
! grep overwritten out || die "a slow copy was taken for an overwrite"
expect_names game rules.md
