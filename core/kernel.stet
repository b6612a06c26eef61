// The vector code. It looks up and adjusts every limit for sixteen duties at once, and keeps each
// duty's tightest.

import cpu/simd
import ./blocks { Block, Row, Rows, lanes, unknown_rest }
import ./duties { four_weeks, leap_year }
import ./grids { Grid, Layout, forbidden }
import ./keys { Key, pack }
import ./limits { Limits, Rule }
import ./pages { Page }
import ./sheets { Sheet }

// More room than any duty period can have, even after a whole year's flying is taken off it.
const never_decides = 2 * leap_year

// The processor doesn't fetch a page's blocks early enough by itself.
const blocks_ahead = 16

type Cap = i32 where -four_weeks <= it <= never_decides

// The limits that are the same for every duty, with nothing optional left to branch on.
pub type Caps {
  minimum_rest: Cap,
  full_rest: Cap,
  // These three are net of the work after landing.
  duty_7_days: Cap,
  duty_14_days: Cap,
  duty_28_days: Cap,
  flying_28_days: Cap,
  flying_365_days: Cap,
  // The least key that a flying rule can't decide with. At the gate, that's any that isn't broken.
  flying_ignored_from: i32,
}

pub fn Caps.of(limits: Limits) -> Caps {
  Caps {
    minimum_rest: i32(limits.minimum_rest),
    full_rest: i32(limits.full_rest),
    duty_7_days: i32((limits.duty_7_days else never_decides) - limits.after_landing),
    duty_14_days: i32((limits.duty_14_days else never_decides) - limits.after_landing),
    duty_28_days: i32((limits.duty_28_days else never_decides) - limits.after_landing),
    flying_28_days: i32(limits.flying_28_days else never_decides),
    flying_365_days: i32(limits.flying_365_days else never_decides),
    flying_ignored_from: match limits.delay_spent {
      :at_the_gate => 0
      :in_the_air => i32.max_value()
    },
  }
}

// Judges the first `size` duties of a page.
pub simd fn judge(page: Page, size: Size, grid: Grid, caps: Caps) -> Sheet {
  require page.blocks.size == size.ceil_div(lanes)

  simd.enable_gathers()
  (blocks, tops, cells) = (page.blocks[..], page.tops[..], grid.cells[..])
  layout = copy grid.layout
  own_caps = copy caps

  // Each call of `Sheet.of` has its own copy of the code, and the usual one has no work for tops.
  if tops.is_empty() {
    return Sheet.of(size, at => judge_block(rows_at(blocks, [], at), cells, layout, own_caps))
  }

  Sheet.of(size, at => judge_block(rows_at(blocks, tops, at), cells, layout, own_caps))
}

inline fn rows_at(blocks: [Block], tops: [Row], at: Size) -> Rows {
  blocks.prefetch(at + blocks_ahead)
  Rows.of(blocks[at], tops.get(at) else [0; lanes])
}

inline fn judge_block(rows: Rows, cells: [u32], layout: Layout, caps: Caps) -> [Key; lanes] {
  claim never allocates

  var index = [u32(0); lanes], cell = [u32(0); lanes], row: [Key; lanes] = [0; lanes]
  for k in 0..lanes {
    index[k] = layout.index(u32(rows.get(:start, k)), u32(rows.get(:flight_count, k)))
  }

  for k in 0..lanes { cell[k] = cells[Int(index[k])] }
  for k in 0..lanes { row[k] = tightest(rows, k, cell[k], caps) }
  row
}

// One lane's work. Each `if` here only chooses between values, so that it becomes a blend.
inline fn tightest(rows: Rows, k: Size, cell: u32, caps: Caps) -> i32 {
  require k < lanes

  flying = rows.get(:flying, k)
  period = flying + rows.get(:on_the_ground, k)
  rest_plus_one = rows.get(:rest_plus_one, k)
  rest = rest_plus_one - 1
  longest = i32(cell & 0xffff)
  most_flying = i32(cell >> 16)

  // The duty's own minutes come off all of a group's limits, so they're taken off just the least.
  var worked = pack(longest - max(caps.full_rest - rest, 0), :duty_period)
  worked = min(worked, pack(caps.duty_7_days - rows.get(:duty_7_days, k), :duty_7_days))
  worked = min(worked, pack(caps.duty_14_days - rows.get(:duty_14_days, k), :duty_14_days))
  worked = min(worked, pack(caps.duty_28_days - rows.get(:duty_28_days, k), :duty_28_days))
  worked -= period * keys.one_minute

  var flown = pack(most_flying, :flight_time)
  flown = min(flown, pack(caps.flying_28_days - rows.get(:flying_28_days, k), :flying_28_days))
  flown = min(flown, pack(caps.flying_365_days - rows.get(:flying_365_days, k), :flying_365_days))
  flown -= flying * keys.one_minute
  var key = if flown < caps.flying_ignored_from { min(worked, flown) } else { worked }

  // No delay can shorten the rest, so it only decides if it's too short already.
  rested = pack(rest - caps.minimum_rest, :minimum_rest)
  key = if rested < 0 { min(key, rested) } else { key }

  key = if max(longest, most_flying) == forbidden { keys.too_many_flights } else { key }
  if rest_plus_one == unknown_rest { keys.rest_unknown } else { key }
}
