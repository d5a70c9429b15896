#!/bin/sh
# A folder that an undo makes anew inherits from the one above it, which the first one may not have.
set -eu
. "$(dirname "$0")/common.sh"
needs_birth_times

# Gives a folder an access control list of this kind, which lets in the user with this number.
let_in() {
  python3 -c '
import os, struct, sys
folder, kind, user = sys.argv[1:]
rules = [(1, 7, -1), (2, 7, int(user)), (4, 5, -1), (16, 7, -1), (32, 5, -1)]
value = struct.pack("<I", 2) + b"".join(struct.pack("<HHi", *rule) for rule in rules)
os.setxattr(folder, "system.posix_acl_" + kind, value)' "$@"
}

attributes() {
  python3 -c '
import os, sys
for folder, _, _ in sorted(os.walk(sys.argv[1])):
    for name in sorted(os.listxattr(folder)): print(folder, name, os.getxattr(folder, name).hex())
' "$1"
}

mkdir probe
let_in probe default 1 || { echo "this needs python3 and access control lists" > "$SKIP_FILE"; exit 0; }

# The bundle has a folder with each mix of the two lists, and a plain one inside each.
make_bundle bundle $mixed_names
backdate bundle
for kinds in access default access,default; do
  mkdir -p bundle/$kinds/plain
  for kind in $(echo $kinds | tr , ' '); do let_in bundle/$kinds $kind 77; done
done

# A project hands down a list or its group, from before the spill or only since.
games=
for tool in -a -r; do
  for gift in list group; do
    for time in before since; do games="$games $gift.$time.$tool"; done
  done
done

hand_down() {
  case $1 in
    list.*) let_in "$1" default 1234 ;;
    group.*) chmod g+s "$1" ;;
  esac
}

for game in $games; do make_project $game; done
for game in *.before.*; do hand_down $game; done
pause
for game in $games; do cp "${game##*.}" bundle/* $game; done
for game in *.since.*; do hand_down $game; done

for game in $games; do
  { snapshot $game; attributes $game; } > expected
  expect_exit 0 lift $game/axe.png --in $game --yes
  [ ! -e $game/access ] || die "$game: the folders weren't removed"
  expect_exit 0 undo $game-spill
  { snapshot $game; attributes $game; } | diff expected - || die "$game: the undo wasn't exact"
done
