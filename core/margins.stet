// The verdicts of a whole roster, and the standby list that follows from them.

import masks
import ./duties { four_weeks }
import ./keys { Key, minutes_of, one_minute, unpack }
import ./verdicts { Verdict }

// It stays as it was when the roster was checked, whatever happens to the roster afterward.
pub type Margins { keys: List<Key> }

internal fn Margins.of_keys(take keys: List<Key>) -> Margins { Margins { keys } }

pub fn Margins.size(self) -> Size { @keys.size }

// Returns the verdict of the duty at that position in the roster.
pub fn Margins.verdict(self, position: Size) -> Verdict {
  require position < @size()

  unpack(@keys[position])
}

// Returns the positions of the duties that can't absorb the delay, worst first. That's those with
// unknown rest, then those with too many flights, then those that are illegal by the most minutes,
// and then those with the fewest to spare. Duties that tie are in the roster's order.
pub fn Margins.standby(self, delay: Size) -> List<Size> {
  tested claim every at in 0..@size() { @verdict(at).absorbs(delay) or result.has(at) }
  tested claim every at in result { not @verdict(at).absorbs(delay) }
  tested claim every at in 1..result.size { @comes_before(result[at - 1], result[at]) }

  // No margin is as long as four weeks, so a longer delay picks the same duties.
  cutoff = i32(min(delay, four_weeks) * one_minute)
  var picked = positions_below(@keys, cutoff)
  picked.sort_by_int(at => minutes_of(@keys[at]))
  picked
}

spec fn Margins.comes_before(self, a: Size, b: Size) -> Bool {
  (urgency(@verdict(a)), a) < (urgency(@verdict(b)), b)
}

spec fn urgency(verdict: Verdict) -> (Int, Int) {
  match verdict {
    :rest_unknown => (0, 0)
    :too_many_flights => (1, 0)
    :over(minutes, _) => (2, -minutes)
    :spare(minutes, _) => (3, minutes)
  }
}

simd fn positions_below(keys: [Key], cutoff: i32) -> List<Size> {
  var found = List<Size>(), at: Size = 0
  while at + 64 <= keys.size {
    var mask = masks.bitmask_x64(k => keys[at + k] < cutoff)
    while mask != 0 {
      found.push(at + masks.first_set_bit(mask))
      mask = masks.clear_first_set_bit(mask)
    }

    at += 64
  }

  for position in at..keys.size {
    if keys[position] < cutoff { found.push(position) }
  }

  found
}
