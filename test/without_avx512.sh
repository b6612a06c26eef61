#!/bin/sh
# A machine with AVX-512 never runs the vector code that most others do, unless it's built this way.
set -eu

work=$(mktemp -d)
trap 'rm -rf "$work"' EXIT
stet build test/full_size.stet --no-avx512 -o "$work/full_size"
"$work/full_size"
