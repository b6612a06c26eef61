// Follows a delay along one line, to find the later duty that it would break first.

import ./limits { Rule }
import ./links { Link }

must only panic explicitly

// A delay of more minutes than this would break a rule of the duty at index `later` in the line.
pub data Bound { minutes: Size, later: Size, rule: Rule }

// Returns the tightest bound on each duty's delay, or none where no later duty sets one.
pub fn tightest_bounds(links: [Link]) -> List<Bound?> {
  var bounds: List<Bound?> = List.filled(links.size, none)
  for next in 1..links.size {
    for rule in [Rule.minimum_rest, :duty_period] {
      if links[next].room(rule) is some(minutes) {
        tighten(edit bounds[next - 1], Bound { minutes, later: next, rule })
      }
    }
  }

  bounds
}

// In a tie the earliest duty decides, and then the first rule.
inline fn tighten(edit tightest: Bound?, bound: Bound) {
  if tightest is some(known) and known.rank() <= bound.rank() { return }
  tightest = bound
}

inline fn Bound.rank(self) -> (Int, Int, Int) { (@minutes, @later, Int(@rule)) }
