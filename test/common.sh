# Helpers for the scripts here, which run the built $PROGRAM in an empty folder on a real disk.

# Like /tmp, this stops the search for the spilled-into folder from climbing to other scripts' files.
chmod +t .

die() { echo "$*"; cat out err; exit 1; }

# Runs the program, saves what it prints in the files out and err, and checks its exit code.
expect_exit() {
  expected_code=$1
  shift
  code=0
  "$PROGRAM" "$@" > out 2> err || code=$?
  [ "$code" = "$expected_code" ] || die "$*: expected exit code $expected_code, but got $code"
}

# Checks that a line is listed under the heading that begins with the given words.
expect_listed() {
  sed -n "/^$1/,/^\$/p" out | grep -qF -- "  $2" || die "expected '$2' under '$1'"
}

# Longer than the pause that ends a spill.
pause() { sleep 1.5; }

needs_birth_times() {
  if [ "$(stat -c %W .)" = 0 ]; then echo "this disk keeps no birth times" > "$SKIP_FILE"; exit 0; fi
}

# All that an undo has to put back. A folder is made anew, so it has another inode.
snapshot() {
  (cd "$1" && {
    find . -type d -printf '%p %m %U:%G %T@\n'
    find . ! -type d -printf '%p %y %m %U:%G %T@ %i %n %l\n'
    find . -type f -exec sha256sum {} +
  }) | sort
}

expect_names() {
  actual=$(cd "$1" && find . -mindepth 1 -printf '%P\n' | LC_ALL=C sort | xargs)
  [ "$actual" = "$2" ] || die "$1 holds: $actual"
}

expect_counts() {
  grep -q "^Moved $1 file" out && grep -q "^Restored $2 file" out ||
    die "expected $1 moved and $2 restored"
}

expect_as_backed_up() {
  diff -r --no-dereference old "$1" || die "$1 differs from the backup"
  [ "$(stat -c '%a %Y' "$1/README.md" "$1/art/axe.png")" = \
    "$(stat -c '%a %Y' old/README.md old/art/axe.png)" ] || die "$1 has other modes or dates"
}

# Makes a sample bundle in FOLDER, from the names after it. Each is a file that says "picture of
# NAME", an empty folder if it ends in a slash, or a link if it's written NAME=TARGET.
make_bundle() (
  mkdir -p "$1"
  cd "$1"
  shift
  for name in "$@"; do
    case $name in
      */) mkdir -p "$name" ;;
      *=*) ln -s "${name#*=}" "${name%=*}" ;;
      *) mkdir -p "$(dirname "$name")"; echo "picture of $name" > "$name" ;;
    esac
  done
)

# The names of two bundles. Each has a README.md, as the project of make_project does.
plain_names="README.md axe.png bow.png big/axe.png big/bow.png"
mixed_names="axe.png bow.png README.md cards/back.png drafts/x.png icons/orc.png icons/big/elf.png
  icons/empty/ hatchet.png=axe.png"

# Gives all that's in FOLDER an old date.
backdate() { find "$1" -exec touch -h -d 2019-05-05 {} +; }

# Does that, and packs it as FOLDER.tar.
pack() {
  backdate "$1"
  tar cf "$1.tar" -C "$1" .
}

make_project() {
  mkdir -p "$1/cards" "$1/drafts"
  for name in rules.txt README.md cards/goblin.txt; do echo "my $name" > "$1/$name"; done
}

# Makes the folder CASE, with my game/ and the bundle icons/, which has the names that follow.
make_case() (
  mkdir -p "$1/game"
  chmod +t "$1"
  cd "$1"
  shift
  echo "my rules" > game/rules.md
  make_bundle icons "$@"
)

# For tests of --backup: a project whose README.md and art/axe.png the pack in icons/ replaces, and
# whose LICENSE it has too. old/ and old.tgz are backups of it, and the other names are copies.
make_backed_up_projects() {
  mkdir -p game/art game/cards
  for name in rules.md README.md art/axe.png art/map.png cards/a.txt
  do echo "my $name" > "game/$name"; done
  make_bundle icons README.md art/axe.png bow.png credits.txt big/orc.png
  echo "the same terms" | tee game/LICENSE > icons/LICENSE
  ln -s ../rules.md game/art/logo.png
  chmod 600 game/README.md
  chmod 664 game/art/axe.png
  touch -d 2020-02-02 game/README.md
  pack icons
  for name in old "$@"; do cp -a game "$name"; done
  tar czf old.tgz game
}
