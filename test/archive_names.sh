#!/bin/sh
# The clean copy is the very archive that was named, whatever its name means to unzip or tar.
set -eu
. "$(dirname "$0")/common.sh"
command -v zip > /dev/null || { echo "zip isn't installed" > "$SKIP_FILE"; exit 0; }

make_bundle
mkdir game
cp -a bundle/. game
(cd bundle && zip -qry ../whole.zip . && zip -q ../icons1.zip axe.png)

cp whole.zip "icons[1].zip"
expect_exit 0 show game/axe.png --bundle "icons[1].zip"
expect_listed "To move, confirmed by the clean copy (8 files)" bow.png
