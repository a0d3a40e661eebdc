#!/bin/sh
# README.md's example runs as it's shown, and ends with the summary that's shown.
set -eu

# Prints the fenced block that's marked with this language.
block() {
  sed -n "/^\`\`\`$1\$/,/^\`\`\`\$/p" "$(dirname "$0")/../README.md" | sed '1d;$d'
}

mkdir out
ln -s "$PROGRAM" out/choir
block sh > example
block text > expected
test -s expected

sh example > printed
sed -n '/^AGREED$/,$p' printed | diff expected -
