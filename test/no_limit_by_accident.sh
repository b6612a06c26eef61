#!/bin/sh
# A program doesn't compile if it gives none for a limit, or a value that may be none.
set -eu

package=$PWD
work=$(mktemp -d)
trap 'rm -rf "$work"' EXIT
cd "$work"
stet new . tool empty > log 2>&1
stet add "$package" airline/crew_margins > log 2>&1

cat > src/main.stet <<'END'
import airline/crew_margins { Limits, Minutes }

pub fn set(limits: Limits) -> Limits { Limits { ..limits, flying_365_days: Minutes.of(1000 * 60) } }

fn main() {}
END

if stet check > log 2>&1; then echo "a limit that may be none compiled"; exit 1; fi
grep -q '^src/main.stet:3:.*type-mismatch' log || { cat log; exit 1; }
