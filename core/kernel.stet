// The vector code. It looks up and adjusts every limit for sixteen duties at once, and keeps each
// duty's tightest.

import masks
import cpu/simd
import ./blocks { Block, Row, Rows, lanes, not_supplied }
import ./codes { Code, Counts, are_counts_of, count_codes, encode, far_above, far_below, is_far }
import ./duties { Duty, four_weeks, leap_year }
import ./grids { Cell, Grid, Layout, flying_limit, forbidden, is_cell_for, period_limit }
import ./keys { Key, LaneKey, key_for, one_minute, pack }
import ./limits { Limits, most_discretion }
import ./pages { Page, PageFill, packed_at }
import ./sheets { Sheet }

must only panic explicitly

// More room than any duty period can have, even after a whole year's flying is taken off it.
const never_decides = 2 * leap_year

// The processor doesn't fetch a page's blocks early enough by itself.
const blocks_ahead = 16

type Rest = i32 where 0 <= it <= four_weeks

// A rolling limit, as the key of a duty that uses none of it.
type Allowance = i32 where -four_weeks * one_minute <= it < (never_decides + 1) * one_minute

// The limits that are the same for every duty, with nothing optional left to branch on.
type Caps {
  minimum_rest: Rest,
  full_rest: Rest,
  discretion: i32 where 0 <= it <= most_discretion,
  // These three are net of the work after landing.
  duty_7_days: Allowance,
  duty_14_days: Allowance,
  duty_28_days: Allowance,
  flying_28_days: Allowance,
  flying_365_days: Allowance,
  // The least key that a flying rule can't decide with. At the gate, that's any that isn't broken.
  flying_ignored_from: i32,
}

fn Caps.of(limits: Limits) -> Caps {
  Caps {
    minimum_rest: i32(limits.minimum_rest),
    full_rest: i32(limits.full_rest),
    discretion: i32(limits.discretion),
    duty_7_days: pack(
      i32((limits.duty_7_days.most() else never_decides) - limits.after_landing),
      :duty_7_days,
    ),
    duty_14_days: pack(
      i32((limits.duty_14_days.most() else never_decides) - limits.after_landing),
      :duty_14_days,
    ),
    duty_28_days: pack(
      i32((limits.duty_28_days.most() else never_decides) - limits.after_landing),
      :duty_28_days,
    ),
    flying_28_days: pack(i32(limits.flying_28_days.most() else never_decides), :flying_28_days),
    flying_365_days: pack(i32(limits.flying_365_days.most() else never_decides), :flying_365_days),
    flying_ignored_from: match limits.delay_spent {
      :at_the_gate => 0
      :in_the_air => i32.max_value()
    },
  }
}

// An airline's limits, in the form that the vector code reads.
pub type Rulebook { pub readonly grid: Grid, caps: Caps, pub readonly limits: ProofOnly<Limits> }
  claim @grid.matches(@limits) and @caps == Caps.of(@limits)

pub fn Rulebook.of(limits: Limits) -> Rulebook {
  claim result.limits == limits

  Rulebook { grid: Grid.of(limits), caps: Caps.of(limits), limits: proof_only(limits) }
}

// The key that a lane has to come to. A spare one is blank, so its rest is unknown.
spec fn lane_key(page: Page, offset: Int, limits: Limits) -> Key {
  if page.duties.get(offset) is some(duty) { key_for(duty, limits) } else { keys.rest_unknown }
}

pub spec fn is_sheet_for(sheet: Sheet, page: Page, limits: Limits) -> Bool {
  sheet.codes.size == page.duties.size
    and every offset, duty in page.duties { sheet.key(offset) == key_for(duty, limits) }
}

// Writes the verdicts of a page of `size` duties on a sheet, and counts those in each bucket. The
// lists get their sizes here, so that the loops over the blocks can't allocate.
internal fn judge(
  page: Page,
  size: PageFill,
  book: Rulebook,
  edit sheet: Sheet,
  edit counts: Counts,
) {
  proved require size == page.duties.size
  proved require every count in counts { count == 0 }
  claim is_sheet_for(sheet, page, book.limits) and are_counts_of(counts, sheet.codes)

  var codes = sheet.take_room(), far_keys = List<Key>()
  codes.grow_by(page.blocks.size * lanes, 0)
  write_codes(page, size, book, edit codes, edit counts)
  if counts[far_below] > 0 or counts[far_above] > 0 {
    far_keys.grow_by(codes.size, 0)
    write_far_keys(page, book, codes, edit far_keys)
  }

  codes.truncate(size)
  sheet = Sheet.of(codes, far_keys)
}

// Writes a code for every lane of every block, and counts the first `size` of them.
simd fn write_codes(
  page: Page,
  size: PageFill,
  book: Rulebook,
  edit codes: [Code],
  edit counts: Counts,
) {
  require page.blocks.size == size.ceil_div(lanes), codes.size == page.blocks.size * lanes
  proved require every count in counts { count == 0 }
  claim never allocates
  claim every offset, code in codes { code == encode(lane_key(page, offset, book.limits)) }
  claim are_counts_of(counts, codes[..size])

  simd.enable_gathers()

  // Each call has its own copy of the code, and the usual one has no work for tops.
  if page.tops.is_empty() {
    judge_blocks(page, [], book, edit codes, edit counts)
  } else {
    judge_blocks(page, page.tops, book, edit codes, edit counts)
  }

  count_codes(codes[codes.size - lanes..size], edit counts)
}

// This counts the codes of every block but the last, whose spare lanes don't count.
inline fn judge_blocks(
  page: Page,
  tops: [Row],
  book: Rulebook,
  edit codes: [Code],
  edit counts: Counts,
) {
  proved require tops == page.tops
    and page.blocks.size > 0
    and codes.size == page.blocks.size * lanes
  proved require every count in counts { count == 0 }
  claim every offset, code in codes { code == encode(lane_key(page, offset, book.limits)) }
  claim are_counts_of(counts, codes[..codes.size - lanes])

  // Copies can stay in registers.
  (blocks, cells, layout, caps) =
    (page.blocks[..], book.grid.cells[..], copy book.grid.layout, copy book.caps)

  // A gather takes a long time to answer, so each is begun a block early.
  proof lookups_are_in_range(page, 0, book)
  var rows = rows_at(blocks, tops, 0), found = look_up(rows, cells, layout)
  for at in 0..blocks.size {
    invariant rows == rows_at(blocks, tops, min(at, blocks.size - 1))
      and is_found(found, rows, cells, layout)
    invariant every offset in 0..at * lanes {
      codes[offset] == encode(lane_key(page, offset, book.limits))
    }

    invariant are_counts_of(counts, codes[..max(at - 1, 0) * lanes])

    proof lookups_are_in_range(page, min(at + 1, blocks.size - 1), book)
    proof block_is_right(page, at, found, book)
    blocks.prefetch(at + blocks_ahead)
    next_rows = rows_at(blocks, tops, min(at + 1, blocks.size - 1))
    next_found = look_up(next_rows, cells, layout)
    row = judge_block(rows, found, caps)
    (rows, found) = (next_rows, next_found)

    // Codes are counted a block late, since the loop would otherwise be waiting for memory.
    if at > 0 { count_codes(codes.chunk(at - 1, lanes), edit counts) }
    write_row(row, at, edit codes)
  }
}

inline fn write_row(row: [LaneKey; lanes], at: Size, edit codes: [Code]) {
  proved require (at + 1) * lanes <= codes.size
  claim codes[..at * lanes] == (old codes)[..at * lanes]
  claim every offset in at * lanes..(at + 1) * lanes {
    codes[offset] == encode(row[offset - at * lanes])
  }

  var wide = [u32(0); lanes]
  for k in 0..lanes { wide[k] = encode(row[k]) }
  for k in 0..lanes { codes[at * lanes + k] = u16(wide[k]) }
}

// Judges the blocks that have a far code again, to keep their whole keys. There are seldom any.
simd fn write_far_keys(page: Page, book: Rulebook, codes: [Code], edit far_keys: [Key]) {
  require codes.size == page.blocks.size * lanes, far_keys.size == codes.size
  claim never allocates
  claim every offset, code in codes {
    if is_far(code) { far_keys[offset] == lane_key(page, offset, book.limits) }
  }

  simd.enable_gathers()
  for at in 0..page.blocks.size {
    if masks.bitmask_x16(k => is_far(codes[at * lanes + k])) == 0 { continue }
    proof lookups_are_in_range(page, at, book)
    rows = rows_at(page.blocks, page.tops, at)
    found = look_up(rows, book.grid.cells, book.grid.layout)
    proof block_is_right(page, at, found, book)
    row = judge_block(rows, found, book.caps)
    for k in 0..lanes { far_keys[at * lanes + k] = row[k] }
  }
}

inline fn rows_at(blocks: [Block], tops: [Row], at: Size) -> Rows {
  proved require at < blocks.size
  claim every k in 0..lanes { result.packed(k) == packed_at(blocks, tops, at * lanes + k) }

  Rows.of(blocks[at], tops.get(at) else [0; lanes])
}

inline fn cell_index(rows: Rows, k: Size, layout: Layout) -> u32 {
  require k < lanes

  layout.index(u32(rows.get(:start, k)), u32(rows.get(:flight_count, k)))
}

spec fn is_found(found: Row, rows: Rows, cells: [Cell], layout: Layout) -> Bool {
  every k in 0..lanes { cells.get(cell_index(rows, k, layout)) == found[k] }
}

inline fn look_up(rows: Rows, cells: [Cell], layout: Layout) -> Row {
  proved require every k in 0..lanes { cell_index(rows, k, layout) < cells.size }
  claim is_found(result, rows, cells, layout)

  var index: Row = [0; lanes], found: Row = [0; lanes]
  for k in 0..lanes { index[k] = cell_index(rows, k, layout) }
  for k in 0..lanes { found[k] = cells[Int(index[k])] }
  found
}

inline fn judge_block(rows: Rows, found: Row, caps: Caps) -> [LaneKey; lanes] {
  claim every k in 0..lanes { result[k] == tightest(rows, k, found[k], caps) }

  var row: [LaneKey; lanes] = [0; lanes]
  for k in 0..lanes { row[k] = tightest(rows, k, found[k], caps) }
  row
}

// One lane's work. Each `if` here only chooses between values, so that it becomes a blend.
inline fn tightest(rows: Rows, k: Size, cell: Cell, caps: Caps) -> i32 {
  require k < lanes

  flying = rows.get(:flying, k)
  period = flying + rows.get(:on_the_ground, k)
  rest_plus_one = rows.get(:rest_plus_one, k)
  rest = rest_plus_one - 1
  longest = period_limit(cell)
  most_flying = flying_limit(cell)

  // A period that's too long as planned gets no discretion.
  allowed = longest - max(caps.full_rest - rest, 0)
  extended = if period <= allowed { allowed + caps.discretion } else { allowed }

  // The duty's own minutes come off all of a group's limits, so they're taken off just the least.
  var worked = pack(extended, :duty_period)
  worked = min(worked, caps.duty_7_days - rows.get(:duty_7_days, k) * one_minute)
  worked = min(worked, caps.duty_14_days - rows.get(:duty_14_days, k) * one_minute)
  worked = min(worked, caps.duty_28_days - rows.get(:duty_28_days, k) * one_minute)
  worked -= period * one_minute

  var flown = pack(most_flying, :flight_time)
  flown = min(flown, caps.flying_28_days - rows.get(:flying_28_days, k) * one_minute)
  flown = min(flown, caps.flying_365_days - rows.get(:flying_365_days, k) * one_minute)
  flown -= flying * one_minute
  var key = if flown < caps.flying_ignored_from { min(worked, flown) } else { worked }

  // No delay can shorten the rest, so it only decides if it's too short already.
  rested = pack(rest - caps.minimum_rest, :minimum_rest)
  key = if rested < 0 { min(key, rested) } else { key }

  key = if max(longest, most_flying) == forbidden { keys.too_many_flights } else { key }
  if rest_plus_one == not_supplied { keys.rest_unknown } else { key }
}

proof fn lane_is_right(rows: Rows, k: Size, cell: Cell, duty: Duty, limits: Limits) {
  require k < lanes, rows.packed(k).holds(duty)
  require is_cell_for(cell, limits, duty.start, duty.flight_count)
  claim tightest(rows, k, cell, Caps.of(limits)) == key_for(duty, limits)
}

proof fn lookups_are_in_range(page: Page, at: Size, book: Rulebook) {
  require at < page.blocks.size

  spec rows = rows_at(page.blocks, page.tops, at)
  claim every k in 0..lanes { cell_index(rows, k, book.grid.layout) < book.grid.cells.size }
}

proof fn lane_finds_its_cell(page: Page, offset: Size, rows: Rows, k: Size, book: Rulebook) {
  require offset < page.blocks.size * lanes, k < lanes
  require rows.packed(k) == packed_at(page.blocks, page.tops, offset)
  claim book.grid.cells.get(cell_index(rows, k, book.grid.layout)) is some(cell)
    and tightest(rows, k, cell, book.caps) == lane_key(page, offset, book.limits)

  if page.duties.get(offset) is some(duty) {
    lane_is_right(
      rows,
      k,
      book.grid.cells[cell_index(rows, k, book.grid.layout)],
      duty,
      book.limits,
    )
  }
}

proof fn block_is_right(page: Page, at: Size, found: Row, book: Rulebook) {
  require at < page.blocks.size

  spec rows = rows_at(page.blocks, page.tops, at)

  require is_found(found, rows, book.grid.cells, book.grid.layout)

  claim every k in 0..lanes {
    tightest(rows, k, found[k], book.caps) == lane_key(page, at * lanes + k, book.limits)
  }

  prove every k in 0..lanes {
    tightest(rows, k, found[k], book.caps) == lane_key(page, at * lanes + k, book.limits)
  } by {
    lane_finds_its_cell(page, at * lanes + k, rows, k, book)
  }
}
