#!/bin/bash
# A restored file is set-ID only for the user and group that it had in the backup.
set -eu
. "$(dirname "$0")/common.sh"
needs_birth_times
touch owned
chown 1234:1234 owned 2> err || { echo "files can't be given away" > "$SKIP_FILE"; exit 0; }

me=$(id -u):$(id -g)
for owner in 1234:1234 "$me"; do
  make_case "$owner" tool
  pack_icons "./$owner"
  echo "a program" > "$owner/game/tool"
  chown "$owner" "$owner/game/tool"
  chmod 6755 "$owner/game/tool"
  tar czf "./$owner/old.tgz" -C "$owner" game
done
pause

for pair in 1234:1234=755 "$me=6755"; do
  (
    cd "${pair%=*}"
    tar xf icons.tar -C game
    expect_exit 0 lift game/bow.png --bundle icons.tar --backup old.tgz < /dev/null
    expect_counts 3 1
    [ "$(stat -c %a game/tool)" = "${pair#*=}" ] || die "it came back as $(ls -l game/tool)"
  )
done
