#!/bin/bash
# Lifts a real spill into folders that the owner already has.
set -eu
. "$(dirname "$0")/common.sh"
needs_birth_times

mkdir bin
ln -s "$PROGRAM" bin/unspill
PATH="$PWD/bin:$PATH"

make_bundle icons bow.png credits.txt art/axe.png big/orc.png
pack icons
echo "the bundle's" > icons/README.md
touch -d 2019-05-05 icons/README.md
tar cf with_readme.tar -C icons .

cases="inside beside linked refused fresh busy restored"
for case in $cases; do
  mkdir -p $case/game/{art,assets/icons} $case/store/{art,drafts}
  for name in game/{rules.md,art/map.png} store/{notes.txt,art/elf.png}; do echo mine > $case/$name; done
  chmod 755 $case/game/assets/icons
  chmod 775 $case/store
  chmod 750 $case/store/art
  chmod +t $case
  ln -s store $case/shelf
done
echo mine > restored/game/README.md
cp -a restored/game restored/old
pause
for case in ${cases% restored}; do tar xf icons.tar -C $case/game; done
tar xf with_readme.tar -C restored/game
pause

enter() {
  cd "$top/$1"
  { snapshot game; snapshot store; } > before
}

expect_as_before() { { snapshot game; snapshot store; } | diff before - || die "something has changed"; }

run_printed_undo() {
  command=$(sed -n 's/^To take it back: //p' out)
  bash -c "$command" > out 2> err || die "the undo failed"
}

expect_exact_undo() {
  run_printed_undo
  [ "$(cat out err)" = "Put 4 files back in $(pwd -P)/game/." ] || die "the undo said more"
  expect_as_before
}

top=$PWD
record=.unspill-undo.json

enter inside
expect_exit 0 lift game/bow.png --bundle ../icons.tar --into game/assets/icons < /dev/null
grep -q "^Moved 4 files" out && ! grep -qF "[y/N]" out || die "four files should move unasked"
expect_names game/assets/icons "$record art art/axe.png big big/orc.png bow.png credits.txt"
[ "$(stat -c %a game/assets/icons)" = 755 ]
[ ! -e game/big ]
expect_exact_undo

for pair in beside:store linked:shelf; do
  enter "${pair%:*}"
  expect_exit 0 lift game/bow.png --yes --into "${pair#*:}"
  grep -q "^Moved 4 files" out || die "four files should have moved"
  expect_names store/art "axe.png elf.png"
  [ "$(stat -c %a store store/art | xargs)" = "775 750" ]
  expect_exact_undo
  [ "$(readlink shelf)" = store ]
done

enter refused
echo n | expect_exit 1 lift game/bow.png --into store
places=store/notes.txt
if [ -d /dev/shm ] && [ "$(stat -c %d /dev/shm)" != "$(stat -c %d .)" ]; then places+=" /dev/shm"; fi
for place in $places; do
  echo y | expect_exit 2 lift game/bow.png --into $place
  grep -q -e "isn't a folder" -e "another disk" err || die "$place was refused for another reason"
  ! grep -qF "[y/N]" out || die "$place was refused too late"
done
expect_as_before

enter fresh
expect_exit 0 lift game/bow.png --yes --into fresh
[ "$(stat -c %a fresh)" = 700 ]
expect_exact_undo
[ ! -e fresh ]

# A file that's open for writing only turns out to stay once the record has been saved.
enter busy
exec 3>> game/big/orc.png
expect_exit 1 lift game/bow.png --yes --into store \
  --keep game/bow.png --keep game/credits.txt --keep game/art
grep -q "^Nothing was moved" out || die "nothing should have moved"
expect_as_before
expect_exit 1 lift game/bow.png --yes --into store
expect_names store "$record art art/axe.png art/elf.png bow.png credits.txt drafts notes.txt"
run_printed_undo
expect_as_before
exec 3>&-

enter restored
expect_exit 0 lift game/bow.png --bundle ../with_readme.tar --backup old --into game/assets/icons
expect_counts 5 1
cmp game/README.md old/README.md
cmp game/assets/icons/README.md ../icons/README.md
run_printed_undo
expect_listed "Your versions from the backup are now in .*game.assets.icons" README.md
cmp game/README.md ../icons/README.md
expect_names game/assets/icons README.md
cmp game/assets/icons/README.md old/README.md
