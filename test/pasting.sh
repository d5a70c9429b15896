#!/bin/bash
# What the program prints to be pasted into bash works there, whatever the path is.
set -eu
. "$(dirname "$0")/common.sh"
needs_birth_times

mkdir bin
ln -s "$PROGRAM" bin/unspill
PATH="$PWD/bin:$PATH"

# Prints the rest of the last line after the given words, once it's known to be safe to show.
printed_after() {
  ! LC_ALL=C grep -q '[[:cntrl:]]' out || die "a control character was printed"
  tail -n 1 out | LC_ALL=C sed -n "s/^.*$1//p" | grep . || die "expected '$1' on the last line"
}

make_bundle icons $plain_names
pack icons
games=($'jeu\xe9' $'two\tparts' $'it\'s\nmine')
for game in "${games[@]}"; do make_project "$game"; done
pause

for game in "${games[@]}"; do
  (cd "$game" && tar xf ../icons.tar)
  snapshot "$game" > before
  expect_exit 0 lift "$game/axe.png" --in "$game" --yes
  bash -c "$(printed_after 'To take it back: ')" > out 2> err || die "the undo failed"
  grep -q "Put 5 files back" out || die "not all were put back"
  snapshot "$game" | diff before -
done

# A spill into two of the project's folders, and none beside them, only gets a hint.
pause
for game in "${games[@]}"; do
  cp -p icons/axe.png "$game/cards"
  cp -p icons/bow.png "$game/drafts"
  expect_exit 0 show "$game/cards/axe.png"
  option=$(printed_after 'part of it, try ')
  STRAY="$game/cards/axe.png" bash -c "unspill show \"\$STRAY\" $option" > out 2> err ||
    die "the hint failed"
  expect_listed "To move if you confirm" drafts/bow.png
done

# Every byte, each kind of character that isn't shown, and what means something to bash. Each is
# tried alone, and after a tab. A digit follows, which an escape mustn't take in.
pieces=('é' $'\xc2\x85' $'\xe2\x80\xae' $'\xe2\x80\xa8' $'\xef\xbf\xbd' $'\xf4\x8f\xbb\xa9')
pieces+=($'\xed\xa0\x80' '\x41' "\\'" "'!!" '$(false)' '{a,b}' '$HOME')
for code in $(seq 1 46) $(seq 48 255); do
  printf -v piece "\\x$(printf %02x "$code")"
  pieces+=("$piece")
done

mkdir lifted
cp -p icons/axe.png lifted
here=$(pwd -P)
for piece in "${pieces[@]}"; do
  for name in "${piece}1" $'\t'"${piece}1x"; do
    expect_exit 0 lift lifted/axe.png --in lifted --gap 0s --yes --into "./$name"
    printed_after 'To take it back: ' >> commands
    printf 'undo\0%s\0' "$here/$name" >> expected
    expect_exit 0 undo "$here/$name"
  done
done

iconv -f UTF-8 -t UTF-8 commands > /dev/null
! LC_ALL=C grep -q -e $'\xc2\x85' -e $'\xe2\x80' commands || die "an unsafe character was printed"

# Only an interactive bash gives "!" its meaning.
for locale in C C.UTF-8; do
  { echo 'unspill() { printf "%s\0" "$@"; }'; cat commands; } |
    HISTFILE= LC_ALL=$locale bash --norc --noediting -i 2> err | cmp - expected ||
    die "bash read another path in the locale $locale"
done
