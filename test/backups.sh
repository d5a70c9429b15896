#!/bin/sh
# Restores what the real tar, unzip and cp overwrote, from a folder, a tar and a zip.
set -eu
. "$(dirname "$0")/common.sh"
needs_birth_times
command -v zip > /dev/null || { echo "zip isn't installed" > "$SKIP_FILE"; exit 0; }

make_backed_up_projects from_tar from_zip unzipped declined copied by_times edited linked refused
zip -qry old.zip game
(cd icons && zip -qr ../icons.zip .)
make_bundle art axe.png logo.png elf.png
backdate art
tar cf art.tar -C art axe.png logo.png elf.png
mkdir unrelated
echo other | tee other.txt > unrelated/other.txt
pause
for project in game from_tar from_zip edited refused; do tar xf icons.tar -C $project; done
unzip -qo icons.zip -d unzipped
for project in declined copied by_times; do cp -r icons/. $project; done
tar xf art.tar -C linked/art
pause
echo n > no
echo y > yes
to_restore="Overwritten, to restore from your backup"
snapshot old > backup
snapshot game > before

expect_exit 0 show game/bow.png --bundle icons.tar --backup old
expect_listed "$to_restore" "README.md (yours is from 2020-02-02"
expect_listed "$to_restore" art/axe.png
expect_listed "Staying, the same as in your backup" LICENSE
! grep "Possibly overwritten" out || die "a guess is left"
snapshot game | diff before -
mv out shown
expect_exit 0 lift game/bow.png --bundle icons.tar --backup old < no
head -n "$(wc -l < shown)" out | diff shown -
expect_counts 5 2
expect_as_backed_up game

expect_exit 0 lift from_tar/bow.png --bundle icons.tar --backup old.tgz < no
expect_as_backed_up from_tar
expect_exit 0 lift from_zip/bow.png --bundle icons.tar --backup old.zip < no
expect_as_backed_up from_zip

snapshot unzipped > unzipped.before
expect_exit 1 lift unzipped/bow.png --backup old < no
snapshot unzipped | diff unzipped.before -
expect_exit 0 lift unzipped/bow.png --backup old < yes
expect_counts 5 2
expect_as_backed_up unzipped

expect_exit 1 lift declined/bow.png --bundle icons --backup old < no
expect_counts 3 0
expect_exit 0 lift copied/bow.png --bundle icons --backup old < yes
for name in README.md art/axe.png; do expect_listed "To move if you confirm.*(2 files)" $name; done
expect_counts 5 2
expect_as_backed_up copied
expect_exit 0 lift by_times/bow.png --backup old --yes
for name in README.md art/axe.png; do expect_listed "Probably overwritten.*(2 files)" $name; done
expect_counts 3 0

echo "my change" | tee -a edited/README.md >> edited/rules.md
rm edited/cards/a.txt
expect_exit 0 lift edited/bow.png --bundle icons.tar --backup old --keep edited/art/axe.png < no
for name in README.md art/axe.png; do expect_listed "Overwritten, but staying" $name; done
expect_counts 3 0
expect_names edited "LICENSE README.md art art/axe.png art/logo.png art/map.png cards rules.md"
[ "$(cat edited/README.md edited/rules.md | grep -c "my change")" = 2 ]

expect_exit 0 lift linked/art/elf.png --backup old.tgz --yes --into aside
grep -qxF "The backup is of $(pwd -P)/linked/." out || die "the backup is taken for another folder"
expect_counts 3 2
expect_as_backed_up linked

cp -a refused newer
snapshot refused > refused.before
expect_exit 2 lift refused/README.md --backup old --yes
for name in newer unrelated nothing other.txt
do expect_exit 2 lift refused/bow.png --backup $name --yes; done
snapshot refused | diff refused.before -

snapshot old | diff backup -
rm -r old
expect_exit 0 undo game-spill
snapshot game | diff before -
expect_names game-spill "README.md art art/axe.png"
[ "$(cat game-spill/README.md game-spill/art/axe.png | xargs)" = "my README.md my art/axe.png" ]

echo "my change" >> from_tar/README.md
expect_exit 1 undo from_tar-spill
grep -q "^Put 4 files back" out || die "the other four should have gone back"
grep -q "my change" from_tar/README.md
