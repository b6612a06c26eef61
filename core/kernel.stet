// The vector code. It looks up and adjusts every limit for sixteen duties at once, and keeps each
// duty's tightest.

import masks
import cpu/simd
import ./blocks { Block, Row, Rows, lanes, unknown_rest }
import ./codes { Code, Counts, count_codes, encode, far_above, far_below, is_far }
import ./duties { Duty, four_weeks, leap_year }
import ./grids { Grid, Layout, forbidden, is_cell_for }
import ./keys { Key, LaneKey, key_for, one_minute, pack }
import ./limits { Limits, Rule }
import ./pages { Page }
import ./sheets { Sheet }

// More room than any duty period can have, even after a whole year's flying is taken off it.
const never_decides = 2 * leap_year

// The processor doesn't fetch a page's blocks early enough by itself.
const blocks_ahead = 16

type Rest = i32 where 0 <= it <= four_weeks

// A rolling limit, as the key of a duty that uses none of it.
type Allowance = i32 where -four_weeks * one_minute <= it < (never_decides + 1) * one_minute

// The limits that are the same for every duty, with nothing optional left to branch on.
pub type Caps {
  minimum_rest: Rest,
  full_rest: Rest,
  // These three are net of the work after landing.
  duty_7_days: Allowance,
  duty_14_days: Allowance,
  duty_28_days: Allowance,
  flying_28_days: Allowance,
  flying_365_days: Allowance,
  // The least key that a flying rule can't decide with. At the gate, that's any that isn't broken.
  flying_ignored_from: i32,
}

pub fn Caps.of(limits: Limits) -> Caps {
  Caps {
    minimum_rest: i32(limits.minimum_rest),
    full_rest: i32(limits.full_rest),
    duty_7_days: pack(
      i32((limits.duty_7_days else never_decides) - limits.after_landing),
      :duty_7_days,
    ),
    duty_14_days: pack(
      i32((limits.duty_14_days else never_decides) - limits.after_landing),
      :duty_14_days,
    ),
    duty_28_days: pack(
      i32((limits.duty_28_days else never_decides) - limits.after_landing),
      :duty_28_days,
    ),
    flying_28_days: pack(i32(limits.flying_28_days else never_decides), :flying_28_days),
    flying_365_days: pack(i32(limits.flying_365_days else never_decides), :flying_365_days),
    flying_ignored_from: match limits.delay_spent {
      :at_the_gate => 0
      :in_the_air => i32.max_value()
    },
  }
}

// Writes the verdicts of a page of `size` duties on an empty sheet, and counts those in each
// bucket. The lists get their sizes here, so that the loops over the blocks can't allocate.
pub fn judge(
  page: Page,
  size: Size,
  grid: Grid,
  caps: Caps,
  edit sheet: Sheet,
  edit counts: Counts,
) {
  var codes = sheet.take_codes(), far_keys = List<Key>()
  codes.grow_by(page.blocks.size * lanes, 0)
  write_codes(page, size, grid, caps, edit codes, edit counts)
  if counts[far_below] > 0 or counts[far_above] > 0 {
    far_keys.grow_by(codes.size, 0)
    write_far_keys(page, grid, caps, codes, edit far_keys)
  }

  codes.truncate(size)
  sheet = Sheet.of(codes, far_keys)
}

// Writes a code for every lane of every block, and counts the first `size` of them.
simd fn write_codes(
  page: Page,
  size: Size,
  grid: Grid,
  caps: Caps,
  edit codes: [Code],
  edit counts: Counts,
) {
  require size >= 1,
    page.blocks.size == size.ceil_div(lanes),
    codes.size == page.blocks.size * lanes
  claim never allocates

  simd.enable_gathers()

  // Each call has its own copy of the code, and the usual one has no work for tops.
  if page.tops.is_empty() {
    judge_blocks(page.blocks, [], grid, caps, edit codes, edit counts)
  } else {
    judge_blocks(page.blocks, page.tops, grid, caps, edit codes, edit counts)
  }

  count_codes(codes[codes.size - lanes..size], edit counts)
}

// This counts the codes of every block but the last, whose spare lanes don't count.
inline fn judge_blocks(
  blocks: [Block],
  tops: [Row],
  grid: Grid,
  caps: Caps,
  edit codes: [Code],
  edit counts: Counts,
) {
  // Copies can stay in registers.
  (cells, layout, own_caps) = (grid.cells[..], copy grid.layout, copy caps)

  // A gather takes a long time to answer, so each is begun a block early.
  var rows = rows_at(blocks, tops, 0), found = look_up(rows, cells, layout)
  for at in 0..blocks.size {
    blocks.prefetch(at + blocks_ahead)
    next_rows = rows_at(blocks, tops, min(at + 1, blocks.size - 1))
    next_found = look_up(next_rows, cells, layout)
    row = judge_block(rows, found, own_caps)
    (rows, found) = (next_rows, next_found)

    // Codes are counted a block late, since the loop would otherwise be waiting for memory.
    if at > 0 { count_codes(codes.chunk(at - 1, lanes), edit counts) }
    write_row(row, at, edit codes)
  }
}

inline fn write_row(row: [LaneKey; lanes], at: Size, edit codes: [Code]) {
  var wide = [u32(0); lanes]
  for k in 0..lanes { wide[k] = encode(row[k]) }
  for k in 0..lanes { codes[at * lanes + k] = u16(wide[k]) }
}

// Judges the blocks that have a far code again, to keep their whole keys. There are seldom any.
simd fn write_far_keys(page: Page, grid: Grid, caps: Caps, codes: [Code], edit far_keys: [Key]) {
  require codes.size == page.blocks.size * lanes, far_keys.size == codes.size
  claim never allocates

  simd.enable_gathers()
  for at in 0..page.blocks.size {
    if masks.bitmask_x16(k => is_far(codes[at * lanes + k])) == 0 { continue }
    rows = rows_at(page.blocks, page.tops, at)
    row = judge_block(rows, look_up(rows, grid.cells, grid.layout), caps)
    for k in 0..lanes { far_keys[at * lanes + k] = row[k] }
  }
}

inline fn rows_at(blocks: [Block], tops: [Row], at: Size) -> Rows {
  Rows.of(blocks[at], tops.get(at) else [0; lanes])
}

inline fn look_up(rows: Rows, cells: [u32], layout: Layout) -> Row {
  var index: Row = [0; lanes], found: Row = [0; lanes]
  for k in 0..lanes {
    index[k] = layout.index(u32(rows.get(:start, k)), u32(rows.get(:flight_count, k)))
  }

  for k in 0..lanes { found[k] = cells[Int(index[k])] }
  found
}

inline fn judge_block(rows: Rows, found: Row, caps: Caps) -> [LaneKey; lanes] {
  var row: [LaneKey; lanes] = [0; lanes]
  for k in 0..lanes { row[k] = tightest(rows, k, found[k], caps) }
  row
}

// One lane's work. Each `if` here only chooses between values, so that it becomes a blend.
inline fn tightest(rows: Rows, k: Size, cell: u32, caps: Caps) -> i32 {
  require k < lanes

  flying = rows.get(:flying, k)
  period = flying + rows.get(:on_the_ground, k)
  rest_plus_one = rows.get(:rest_plus_one, k)
  rest = rest_plus_one - 1
  longest = i32(cell & 0xffff)
  most_flying = i32(cell >> 16)

  // The duty's own minutes come off all of a group's limits, so they're taken off just the least.
  var worked = pack(longest - max(caps.full_rest - rest, 0), :duty_period)
  worked = min(worked, caps.duty_7_days - rows.get(:duty_7_days, k) * one_minute)
  worked = min(worked, caps.duty_14_days - rows.get(:duty_14_days, k) * one_minute)
  worked = min(worked, caps.duty_28_days - rows.get(:duty_28_days, k) * one_minute)
  worked -= period * one_minute

  var flown = pack(most_flying, :flight_time)
  flown = min(flown, caps.flying_28_days - rows.get(:flying_28_days, k) * one_minute)
  flown = min(flown, caps.flying_365_days - rows.get(:flying_365_days, k) * one_minute)
  flown -= flying * one_minute
  var key = if flown < caps.flying_ignored_from { min(worked, flown) } else { worked }

  // No delay can shorten the rest, so it only decides if it's too short already.
  rested = pack(rest - caps.minimum_rest, :minimum_rest)
  key = if rested < 0 { min(key, rested) } else { key }

  key = if max(longest, most_flying) == forbidden { keys.too_many_flights } else { key }
  if rest_plus_one == unknown_rest { keys.rest_unknown } else { key }
}

pub proof fn lane_is_right(rows: Rows, k: Size, cell: u32, duty: Duty, limits: Limits) {
  require k < lanes, rows.packed(k).holds(duty)
  require is_cell_for(cell, limits, duty.start, duty.flight_count)
  claim tightest(rows, k, cell, Caps.of(limits)) == key_for(duty, limits)

  unfold key_for(duty, limits)
  unfold rows.packed(k).holds(duty)
}
