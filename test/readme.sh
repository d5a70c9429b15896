#!/bin/sh
# Runs the example in README.md, and compares what it prints with what's shown there.
set -eu
. "$(dirname "$0")/common.sh"
needs_birth_times

readme=$(dirname "$0")/../README.md
blocks() { sed -n "/^\`\`\`$1\$/,/^\`\`\`\$/p" "$readme" | grep -v '^```'; }
without_times() { sed 's/ on [-0-9]* [:0-9]*, in [.0-9]* s\.$//'; }

mkdir bin empty
ln -s "$PROGRAM" bin/unspill
PATH="$PWD/bin:$PATH"
blocks sh > commands
blocks text | sed "s|/home/ann|$(pwd -P)/empty|" | without_times > expected

(cd empty && sh -e ../commands) < /dev/null > out 2> err || die "a command failed"
without_times < out | diff expected - || die "something else was printed"
expect_names empty/game "axe.png bow.png rules.md"
