#!/bin/sh
# A program that imports the package isn't warned about its guards, or left to prove its claims.
# A `pub` function with a `proved require` would leave it a minute's proving, so those are `internal`.
set -eu

package=$PWD
work=$(mktemp -d)
trap 'rm -rf "$work"' EXIT
cd "$work"
stet new . tool empty > log 2>&1
stet add "$package" airline/crew_margins > log 2>&1

cat > src/main.stet <<'END'
import airline/crew_margins { Duty, Limits, Roster }

pub fn plan(duties: [Duty], extra: [Duty], line: [Size], limits: Limits) -> List<Size> {
  var roster = Roster.of(duties)
  for duty in extra { roster.add(duty) }
  for at, duty in extra { roster.replace(at, duty) }
  if roster.size > 0 { roster.dissolve_line(0) }
  roster.add_line(line)
  margins = roster.check(limits)
  margins.standby(45).filter(at => not margins.verdict(at).absorbs(0))
}

fn main() {}
END

{ stet check -v && stet prove; } > log 2>&1 || { cat log; exit 1; }
if grep -E '^deps/.*warning|^Proved' log; then exit 1; fi
