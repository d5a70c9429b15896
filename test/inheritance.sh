#!/bin/sh
# A folder that an undo makes anew inherits from the one above it, which the first one may not have.
set -eu
. "$(dirname "$0")/common.sh"
needs_birth_times

# Gives a folder an access control list of this kind, which lets in the user with this number.
let_in() {
  python3 -c '
import os, struct, sys
folder, kind, user = sys.argv[1:]
rules = [(1, 7, -1), (2, 7, int(user)), (4, 5, -1), (16, 7, -1), (32, 5, -1)]
value = struct.pack("<I", 2) + b"".join(struct.pack("<HHi", *rule) for rule in rules)
os.setxattr(folder, "system.posix_acl_" + kind, value)' "$@"
}

attributes() {
  python3 -c '
import os, sys
for folder, _, _ in sorted(os.walk(sys.argv[1])):
    for name in sorted(os.listxattr(folder)): print(folder, name, os.getxattr(folder, name).hex())
' "$1"
}

mkdir probe
let_in probe default 1 || { echo "this needs python3 and access control lists" > "$SKIP_FILE"; exit 0; }

make_bundle
make_project game
let_in game default 1234
pause
cp -a bundle/* game

attributes game > before
expect_exit 0 lift game/axe.png --yes
expect_exit 0 undo game-spill
attributes game | diff before - || die "the undo wasn't exact"
