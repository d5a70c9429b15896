#!/bin/sh
# The real cp and unzip write through the owner's links.
set -eu
. "$(dirname "$0")/common.sh"
needs_birth_times
command -v zip > /dev/null || { echo "zip isn't installed" > "$SKIP_FILE"; exit 0; }

make_bundle bundle $mixed_names
backdate bundle
(cd bundle && zip -qry ../icons.zip .)
make_project copied
make_project unzipped
mkdir shared quiet
echo "my orc" > shared/orc.png
ln -s rules.txt copied/bow.png
ln -s ../shared unzipped/icons
ln -s ../quiet unzipped/other
ln -s loop unzipped/loop
ln -s . unzipped/top
pause
cp -r bundle/. copied
unzip -qo icons.zip -d unzipped
here=$(pwd -P)

expect_exit 0 show copied/axe.png --bundle bundle
expect_listed "Links that the spill" "bow.png -> $here/copied/rules.txt"

for options in "" "--bundle icons.zip"; do
  expect_exit 0 show unzipped/axe.png --in unzipped $options
  expect_listed "Links that the spill" "icons -> $here/shared"
  [ "$(grep -c -- ' -> ' out)" = 1 ] || die "other links are listed"
done
