#!/bin/sh
# README.md's first example shows the files that it runs on, and prints what it shows.
set -eu

library=$(dirname "$0")/..

# The lines of README.md's block in this language.
block() { sed -n "/^\`\`\`$1\$/,/^\`\`\`\$/p" "$library/README.md" | grep -v '^```'; }

block json | diff - "$library/demo/simple/contract.json"
block csv | diff - "$library/demo/simple/indexes.csv"

arguments=$(block sh | sed -n 's|^tmp/main ||p')
(cd "$library" && "$PROGRAM" $arguments) > printed
block text | diff - printed
