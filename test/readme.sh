#!/bin/sh
# Runs README.md's commands on the built program, $PROGRAM, and expects the output that it shows.
set -eu
top=$(cd "$(dirname "$0")/.." && pwd)

blocks() { sed -n "/^\`\`\`$1\$/,/^\`\`\`\$/p" "$top/README.md" | grep -v '^```'; }

# This stands in for `stet build`, since the program is already built.
stet() { mkdir tmp && ln -s "$PROGRAM" tmp/main; }

ln -s "$top/example" example
blocks sh > commands
. ./commands > out
blocks text > shown
diff shown out
