#!/bin/sh
# Kills a lift that restores a file of 200 MB, later each time, until one gets to its end.
set -eu
. "$(dirname "$0")/common.sh"
needs_birth_times

make_backed_up_projects
head -c 200000000 /dev/urandom > old/art/axe.png
pause
tar xf icons.tar -C game
snapshot game > before
mkdir scratch
export TMPDIR="$PWD/scratch"  # A kill leaves the unpacked clean copy behind.

# An undo changes the files' status, so the later lifts need a yes.
for delay in 0.01 0.02 0.05 0.1 0.2 0.4 0.8 1.6 3.2 6.4 60; do
  code=0
  timeout -s KILL $delay "$PROGRAM" lift game/bow.png --bundle icons.tar --backup old --yes \
    --into aside > out 2> err || code=$?
  [ ! -e game/art/axe.png ] || cmp -s game/art/axe.png old/art/axe.png ||
    cmp -s game/art/axe.png icons/art/axe.png || die "axe.png is neither version"
  [ $code != 0 ] || cmp game/art/axe.png old/art/axe.png
  [ ! -e aside/.unspill-undo.json ] || expect_exit 0 undo aside
  snapshot game | diff before - || die "the undo after $delay s wasn't exact"
  rm -rf aside
  [ $code != 0 ] || exit 0
done

die "no lift got to its end"
