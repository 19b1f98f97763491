#!/bin/sh
# The example at the top of README.md has to print just what it shows.
set -e
readme="$(dirname "$0")/../README.md"

# Prints the lines of the block that's fenced with this name.
block() { sed -n "/^\`\`\`$1\$/,/^\`\`\`\$/p" "$readme" | grep -v '^```'; }

# The program is already built, so this stands in for the example's first line.
mkdir tmp
ln -s "$PROGRAM" tmp/main
block sh | grep -vx 'stet build' > example.sh
block text > shown
sh example.sh > printed
diff shown printed
