#!/bin/bash
# A restored file is set-ID only for the user and group that it had in the backup.
set -eu
. "$(dirname "$0")/common.sh"
needs_birth_times
touch owned
chown 1234:1234 owned 2> err || { echo "files can't be given away" > "$SKIP_FILE"; exit 0; }

me=$(id -u):$(id -g)
for owner in 1234:1234 "$me"; do
  make_case "$owner" axe.png bow.png tool
  pack "./$owner/icons"
  echo "a program" > "$owner/game/tool"
  chown "$owner" "$owner/game/tool"
  chmod 6755 "$owner/game/tool"
  tar czf "./$owner/old.tgz" -C "$owner" game
done
pause

for pair in 1234:1234=755 "$me=6755"; do
  (
    cd "${pair%=*}"
    tar xf icons.tar -C game
    expect_exit 0 lift game/bow.png --bundle icons.tar --backup old.tgz < /dev/null
    expect_counts 3 1
    [ "$(stat -c %a game/tool)" = "${pair#*=}" ] || die "it came back as $(ls -l game/tool)"
  )
done

# Every mix of owner, mode and name is in one project. Another user chooses his files' names, which
# may imitate a line of tar's listing.
forms="old old.tgz dotted.tar absolute.tar appended.tar old.zip"
names=(tool 'é "a" \b' $'\xe9\t\001' $'x\n-rwsr-sr-x 0 "y' 'a" link to "b')
mkdir game icons
echo "my rules" > game/rules.md
echo picture > icons/bow.png
for owner in "$me" 1234:1234 "1234:$(id -g)" "$(id -u):1234"; do
  for mode in 755 2755 4755 6755; do
    for name in "${names[@]}"; do
      for top in game icons
      do mkdir -p "$top/$owner-$mode" && echo $top > "$top/$owner-$mode/$name"; done
      chown "$owner" "game/$owner-$mode/$name"
      chmod $mode "game/$owner-$mode/$name"
    done
    ln "game/$owner-$mode/tool" "game/$owner-$mode/second"
    echo icons > "icons/$owner-$mode/second"
  done
done
cp -a game old
tar czf old.tgz game
tar cf dotted.tar -C game .
tar cPf absolute.tar --transform 's,^game,//game,' game
tar cf appended.tar --owner=4321 --group=4321 --mode=6755 game/"$me"-*
tar rf appended.tar --owner="$(id -u)" --group="$(id -g)" --mode=6755 game/1234:*
tar rf appended.tar game
if command -v zip > /dev/null; then zip -qr old.zip game; else forms=${forms% *}; fi
for form in $forms; do cp -a old "from-$form"; done
pack icons
pause

# This makes unzip keep set-ID bits, though a zip doesn't say whose they are.
export UNZIP=-K
for form in $forms; do
  tar xf icons.tar -C "from-$form"
  expect_exit 0 lift "from-$form/bow.png" --bundle icons --backup $form < /dev/null
  for saved in old/*/*; do
    restored=from-$form/${saved#old/}
    if cmp -s "$saved" "$restored"; then
      expected=755
      if [ $form != old.zip ] && [ "$(stat -c %u:%g "$saved")" = "$(stat -c %u:%g "$restored")" ]
      then expected=$(stat -c %a "$saved"); fi
      [ "$(stat -c %a "$restored")" = $expected ] || die "$restored should have mode $expected"
    elif [ $form != old.zip ]; then  # unzip alters some of the names.
      die "$restored wasn't restored"
    fi
  done
done
