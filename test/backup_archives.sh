#!/bin/sh
# An archive as the backup: its modes and links come back exactly, and no unpacked copy is left.
set -eu
. "$(dirname "$0")/common.sh"
needs_birth_times

make_backed_up_projects
odd_target=$(printf './a/.//caf\351/../')
ln -s "$odd_target" game/credits.txt
chmod 2775 game/README.md
tar czf game/saved.tgz game/README.md game/art game/credits.txt game/rules.md
mkdir scratch
export TMPDIR="$PWD/scratch"
pause
tar xf icons.tar -C game

# A signal at the question ends the lift, and isn't taken for an answer.
snapshot game > before
mkfifo answers
"$PROGRAM" lift game/bow.png --backup game/saved.tgz <> answers > out 2> err &
for try in $(seq 300); do if grep -qsF "[y/N]" out; then break; else sleep 0.1; fi; done
sleep 0.5
kill $!
code=0
wait $! || code=$?
[ $code = 143 ] || die "the lift didn't end by the signal"
expect_names scratch ""
snapshot game | diff before -

# Root's tar ignores the umask by default, and this makes it act like anyone else's.
umask 077
export TAR_OPTIONS=--no-same-permissions
expect_exit 0 lift game/bow.png --backup game/saved.tgz --yes
expect_counts 6 3
[ "$(stat -c %a game/README.md game/art/axe.png | xargs)" = "2775 664" ] || die "a mode was lost"
[ "$(readlink game/credits.txt)" = "$odd_target" ] || die "the link leads elsewhere"
expect_names scratch ""
