// The vector code. It looks up and adjusts every limit for sixteen duties at once, and keeps each
// duty's tightest.

import cpu/simd
import ./blocks { Block, lanes, unknown_rest }
import ./duties { four_weeks, leap_year }
import ./grids { Grid, Layout, forbidden }
import ./keys { Key, pack }
import ./limits { Limits, Rule }
import ./sheets { Sheet }

// More room than any duty period can have, even after a whole year's flying is taken off it.
const never_decides = 2 * leap_year

type Figure = i32 where -four_weeks <= it <= never_decides

// The limits that are the same for every duty, with nothing optional left to branch on.
pub type Caps {
  minimum_rest: Figure,
  full_rest: Figure,
  // These three are net of the work after landing.
  duty_7_days: Figure,
  duty_14_days: Figure,
  duty_28_days: Figure,
  flying_28_days: Figure,
  flying_365_days: Figure,
  // The least key that a flying rule can't decide with. At the gate, that's any that isn't broken.
  flying_ignored_from: i32,
}

pub fn Caps.of(limits: Limits) -> Caps {
  Caps {
    minimum_rest: i32(limits.minimum_rest),
    full_rest: i32(limits.full_rest),
    duty_7_days: i32((limits.duty_7_days else never_decides) - limits.after_landing),
    duty_14_days: i32((limits.duty_14_days else never_decides) - limits.after_landing),
    duty_28_days: i32((limits.duty_28_days else never_decides) - limits.after_landing),
    flying_28_days: i32(limits.flying_28_days else never_decides),
    flying_365_days: i32(limits.flying_365_days else never_decides),
    flying_ignored_from: match limits.delay_spent {
      :at_the_gate => 0
      :in_the_air => i32.max_value()
    },
  }
}

// Judges the first `size` duties of a page.
pub simd fn judge(blocks: [Block], size: Size, grid: Grid, caps: Caps) -> Sheet {
  require blocks.size == size.ceil_div(lanes)

  simd.enable_gathers()
  cells = grid.cells[..]
  layout = copy grid.layout
  Sheet.of(size, at => judge_block(blocks[at], cells, layout, caps))
}

inline fn judge_block(block: Block, cells: [u32], layout: Layout, caps: Caps) -> [Key; lanes] {
  claim never allocates

  var index = [u32(0); lanes], cell = [u32(0); lanes], row: [Key; lanes] = [0; lanes]
  for k in 0..lanes {
    index[k] = layout.index(block.start(k), block.flight_count[k])
  }

  for k in 0..lanes { cell[k] = cells[Int(index[k])] }
  for k in 0..lanes { row[k] = tightest(block, k, cell[k], caps) }
  row
}

// One lane's work. Each `if` here only chooses between values, so that it becomes a blend.
inline fn tightest(block: Block, k: Size, cell: u32, caps: Caps) -> i32 {
  require k < lanes

  period = i32(block.period[k])
  flying = i32(block.flying[k])
  rest = i32(block.rest_plus_one[k]) - 1
  longest = i32(cell & 0xffff)
  most_flying = i32(cell >> 16)

  var key = pack(longest - max(caps.full_rest - rest, 0) - period, :duty_period)
  key = min(key, pack(caps.duty_7_days - i32(block.duty_7_days[k]) - period, :duty_7_days))
  key = min(key, pack(caps.duty_14_days - i32(block.duty_14_days[k]) - period, :duty_14_days))
  key = min(key, pack(caps.duty_28_days - i32(block.duty_28_days[k]) - period, :duty_28_days))

  var flown = pack(most_flying - flying, :flight_time)
  flown =
    min(flown, pack(caps.flying_28_days - i32(block.flying_28_days[k]) - flying, :flying_28_days))
  flown =
    min(flown, pack(caps.flying_365_days - block.flying_365_days(k) - flying, :flying_365_days))
  key = if flown < caps.flying_ignored_from { min(key, flown) } else { key }

  // No delay can shorten the rest, so it only decides if it's too short already.
  rested = pack(rest - caps.minimum_rest, :minimum_rest)
  key = if rested < 0 { min(key, rested) } else { key }

  key = if max(longest, most_flying) == forbidden { keys.too_many_flights } else { key }
  if block.rest_plus_one[k] == unknown_rest { keys.rest_unknown } else { key }
}
