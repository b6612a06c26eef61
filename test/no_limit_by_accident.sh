#!/bin/sh
# A program doesn't compile if it gives none for a limit, or a value that may be none.
set -eu

package=$PWD
work=$(mktemp -d)
trap 'rm -rf "$work"' EXIT
cd "$work"
stet new . tool empty > log 2>&1
stet add "$package" airline/crew_margins > log 2>&1
status=0

# Takes a field of Limits, the type of its figure, and any slips to try besides the usual ones.
# Each slip has a line of the program to itself, and has to be refused for its type.
refuses() {
  field=$1 figure=$2
  shift 2
  set -- none maybe ':at_most(none)' ':at_most(maybe)' "other?.$field" "$@"

  echo 'import airline/crew_margins { Limits, Minutes, Table, YearMinutes }' > src/main.stet
  line=1
  for slip; do
    line=$((line + 1))
    echo "pub fn slip_$line(limits: Limits, other: Limits?, maybe: $figure?) -> Limits {" \
      "Limits { ..limits, $field: $slip } }" >> src/main.stet
  done

  echo 'fn main() {}' >> src/main.stet
  stet check -v > log 2>&1 || true
  line=1
  for slip; do
    line=$((line + 1))
    if ! grep -q "^src/main.stet:$line:[0-9]*: error: type-mismatch" log; then
      echo "not refused for its type: $field: $slip"
      status=1
    fi
  done
}

refuses flight_time Table
refuses duty_7_days Minutes
refuses duty_14_days Minutes
refuses duty_28_days Minutes
refuses flying_28_days Minutes
refuses flying_365_days YearMinutes 'Minutes.of(1000 * 60)' ':at_most(Minutes.of(1000 * 60))'
exit $status
