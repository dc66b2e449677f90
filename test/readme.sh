#!/bin/sh
# Runs the examples in README.md with the built program, $PROGRAM, and compares what they print.
set -eu

# Prints the README's blocks of code in this language.
block() {
  sed -n "/^\`\`\`$1\$/,/^\`\`\`\$/p" "$(dirname "$0")/../README.md" | sed '/^```/d'
}

# Each example has a gap, so most exit with 1.
lineup() { "$PROGRAM" "$@" || [ $? = 1 ]; }

eval "$(block sh)" > printed
block text | diff - printed
[ lined/key/key.0002.exr -ef key/k2.exr ]
[ lined/fill/fill.0002.exr -ef fill/f12.exr ]
