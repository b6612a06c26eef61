#!/bin/sh
# README.md's examples run in a new program, and print what it says that they do.
set -eu

package=$PWD
work=$(mktemp -d)
trap 'rm -rf "$work"' EXIT
cd "$work"
stet new planner tool empty > log 2>&1
cd planner
stet add "$package" airline/crew_margins > log 2>&1

# Prints the README's blocks that are in that language.
blocks() {
  awk -v opening="\`\`\`$1" '/^```/ { inside = $0 == opening; next } inside' "$package/README.md"
}

# The later examples go at the end of the first one's main.
{ blocks stet | grep -v '^}$'; echo '}'; } > src/main.stet
stet run src/main.stet > printed 2> log || { cat log printed; exit 1; }
blocks text | diff - printed
