#!/bin/sh
# Uses the very archive that was unpacked as the clean copy.
set -eu
. "$(dirname "$0")/common.sh"
needs_birth_times
command -v zip > /dev/null || { echo "zip isn't installed" > "$SKIP_FILE"; exit 0; }

make_bundle bundle $mixed_names
backdate bundle
(cd bundle && zip -qry "../icons [v2].zip" . && tar czf ../icons.tar.gz .)
make_project unzipped
make_project untarred
mv icons.tar.gz untarred
mkdir scratch
export TMPDIR="$PWD/scratch"
pause
unzip -qo "icons [v2].zip" -d unzipped
tar xf untarred/icons.tar.gz -C untarred
pause

# sed saves by renaming a new file into place, as many editors do.
sed -i s/picture/drawing/ unzipped/bow.png untarred/bow.png

expect_exit 0 lift unzipped/cards/back.png --bundle "icons [v2].zip" < /dev/null
expect_listed "Staying, changed" bow.png
expect_listed "Possibly overwritten" README.md
expect_names unzipped "bow.png cards cards/goblin.txt drafts rules.txt"

# An undo changes every file's status, so now it asks.
expect_exit 0 undo unzipped-spill
expect_exit 1 lift unzipped/axe.png --bundle "icons [v2].zip" < /dev/null
expect_listed "To move if you confirm, being" axe.png

head -c 100 untarred/icons.tar.gz > cut.tar.gz
expect_exit 2 lift untarred/axe.png --bundle cut.tar.gz
grep -q "couldn't be unpacked" err

expect_exit 0 lift untarred/axe.png --bundle untarred/icons.tar.gz < /dev/null
expect_names untarred "bow.png cards cards/goblin.txt drafts icons.tar.gz rules.txt"
expect_names scratch ""
