#!/bin/sh
# A read-only folder is opened up so that it can be emptied, and gets its mode back if it stays.
set -eu
. "$(dirname "$0")/common.sh"
needs_birth_times

make_bundle icons $plain_names
chmod 555 icons/big
tar cf icons.tar -C icons .
chmod u+w icons/big
make_project game
pause
tar xf icons.tar -C game
exec 3>> game/big/bow.png

expect_exit 1 lift game/axe.png --bundle icons.tar
grep -q "Moved 4 files" out || die "four files should have moved"
expect_listed "Left undone" "big/bow.png: a program is writing to it"
expect_names game "big big/bow.png cards cards/goblin.txt drafts rules.txt"
[ "$(stat -c %a game/big)" = 555 ] || die "big/ has lost its mode"
chmod u+w game/big
