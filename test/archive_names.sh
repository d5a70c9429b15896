#!/bin/sh
# The clean copy is the very archive that was named, whatever its name means to unzip or tar.
set -eu
. "$(dirname "$0")/common.sh"
command -v zip > /dev/null || { echo "zip isn't installed" > "$SKIP_FILE"; exit 0; }

make_bundle bundle $mixed_names
backdate bundle
mkdir game
cp -a bundle/. game
(cd bundle && zip -qry ../whole.zip . && tar cf ../whole.tar .)

# This one has other contents, and is what each pattern below would match.
mkdir other
echo "another axe" > other/axe.png
(cd other && zip -q ../icons1.zip axe.png)

for archive in whole.zip whole.tar; do
  for name in 'icons[1].zip' 'icons[0-9].zip' 'icons?.zip' 'icons*.zip' 'icon\s[1].zip' '[i.zip' \
    icons1 host:icons -icons.zip
  do
    cp $archive "./$name"
    expect_exit 0 show game/axe.png --bundle "./$name"
    expect_listed "To move, confirmed by the clean copy (8 files)" bow.png
    rm "./$name"
  done
done
