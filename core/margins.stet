// The verdicts of a whole roster, and the standby list that follows from them.

import ./keys { Key, unpack }
import ./ranking { rank_below }
import ./verdicts { Verdict }

// It stays as it was when the roster was checked, whatever happens to the roster afterward.
pub type Margins { keys: List<Key> }

internal fn Margins.of_keys(take keys: List<Key>) -> Margins { Margins { keys } }

pub fn Margins.size(self) -> Size { @keys.size }

// Returns the verdict of the duty at that position in the roster.
pub fn Margins.verdict(self, position: Size) -> Verdict {
  require position < @size()

  unpack(@keys[position])
}

// Returns the positions of the duties that can't absorb the delay, worst first. That's those with
// unknown rest, then those with too many flights, then those that are illegal by the most minutes,
// and then those with the fewest to spare. Duties that tie are in the roster's order.
pub fn Margins.standby(self, delay: Size) -> List<Size> {
  tested claim every at in 0..@size() { @verdict(at).absorbs(delay) or result.has(at) }
  tested claim every at in result { not @verdict(at).absorbs(delay) }
  tested claim every at in 1..result.size { @comes_before(result[at - 1], result[at]) }

  rank_below(@keys, delay)
}

spec fn Margins.comes_before(self, a: Size, b: Size) -> Bool {
  (urgency(@verdict(a)), a) < (urgency(@verdict(b)), b)
}

spec fn urgency(verdict: Verdict) -> (Int, Int) {
  match verdict {
    :rest_unknown => (0, 0)
    :too_many_flights => (1, 0)
    :over(minutes, _) => (2, -minutes)
    :spare(minutes, _) => (3, minutes)
  }
}
