#!/bin/sh
# Points to a file of mine that matches the bundle, and that unzip was told not to replace.
set -eu
. "$(dirname "$0")/common.sh"
needs_birth_times
command -v zip > /dev/null || { echo "zip isn't installed" > "$SKIP_FILE"; exit 0; }

make_case . axe.png bow.png elf.png orc.png helm.png
pack icons
(cd icons && zip -qr ../icons.zip .)
pause
cp icons/axe.png icons/bow.png game
pause
unzip -qn icons.zip -d game
pause

snapshot game > before
echo n | expect_exit 1 lift game/bow.png --bundle icons.zip
grep -qE "point to .*game/(elf|orc|helm).png" out || die "no later file is named"
snapshot game | diff before -

expect_exit 0 lift game/elf.png --bundle icons.zip < /dev/null
expect_names game "axe.png bow.png rules.md"
