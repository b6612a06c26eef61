// The verdicts of a whole roster.

import ./keys { unpack }
import ./verdicts { Verdict }

// It stays as it was when the roster was checked, whatever happens to the roster afterward.
pub type Margins { keys: List<i32> }

internal fn Margins.of_keys(take keys: List<i32>) -> Margins { Margins { keys } }

pub fn Margins.size(self) -> Size { @keys.size }

// Returns the verdict of the duty at that position in the roster.
pub fn Margins.verdict(self, position: Size) -> Verdict {
  require position < @size()

  unpack(@keys[position])
}
