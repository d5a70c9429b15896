#!/bin/sh
# What the report lists after a real spill: long lists, leftovers and an earlier cleanup.
set -eu
. "$(dirname "$0")/common.sh"
needs_birth_times

# Checks that the lines under the heading are just those on standard input, in any order.
expect_section() {
  sed -n "/^$1/,/^\$/s/^  //p" out | sort > section
  sort | diff - section || die "other lines are under '$1'"
}

numbered() { seq -f 'i%02g.png' "$1"; }

top=$PWD
make_case long $(numbered 14)
make_case leftovers axe.png bow.png elf.png orc.png helm.png
for name in axe.png.orig elf.png.old '#orc.png#' '.~lock.helm.png#'
do echo mine > "leftovers/game/$name"; done
make_case again axe.png bow.png
for case in long leftovers again; do pack $case/icons; done
sleep 3
for case in long leftovers again; do tar xf $case/icons.tar -C $case/game; done
sleep 3

# A list is cut to twelve lines, unless that would hide only one, or it needs my yes.
cd "$top/long"
expect_exit 0 show game/i01.png --bundle icons.tar
{ numbered 12; echo "and 2 more (--all lists them)"; } | expect_section "To move, confirmed"
expect_exit 0 show game/i01.png --bundle icons.tar --all
numbered 14 | expect_section "To move, confirmed"
expect_exit 0 show game/i01.png --bundle icons.tar --keep game/i14.png
numbered 13 | expect_section "To move, confirmed"
expect_exit 0 show game/i01.png
numbered 14 | expect_section "To move if you confirm"

cd "$top/leftovers"
expect_exit 0 lift game/bow.png --bundle icons.tar < /dev/null
expect_names game "#orc.png# .~lock.helm.png# axe.png.orig elf.png.old rules.md"
expect_names game-spill ".unspill-undo.json axe.png bow.png elf.png helm.png orc.png"
expect_section "Possibly overwritten" <<END
axe.png (your axe.png.orig is older than the spill)
elf.png (your elf.png.old is older than the spill)
helm.png (your .~lock.helm.png# is older than the spill)
orc.png (your #orc.png# is older than the spill)
END

cd "$top/again"
expect_exit 0 lift game/bow.png --bundle icons.tar --into game/aside < /dev/null
sleep 3
tar xf icons.tar -C game
sleep 3
snapshot game/aside > before
expect_exit 0 lift game/bow.png --bundle icons.tar < /dev/null
echo "aside/ (it holds an earlier cleanup)" | expect_section "Not looked into"
expect_names game-spill ".unspill-undo.json axe.png bow.png"
expect_names game "aside aside/.unspill-undo.json aside/axe.png aside/bow.png rules.md"
snapshot game/aside | diff before -
