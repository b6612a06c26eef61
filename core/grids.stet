// Both of an airline's tables, spread out to a cell for each slot of the day and each number of
// flights. One gather then looks up both limits for a whole vector of duties.

import ./duties { TimeOfDay, four_weeks, minutes_per_day }
import ./limits { Limits, longest_extended_period }
import ./tables { Table }

must only panic explicitly

// A cell has the duty period's limit in its low half, and the flight time's in its high half.
pub type Cell = u32

const half_bits = 16

// Either half may be this, where its table forbids that many flights.
pub const forbidden = 0xffff

pub inline fn period_limit(cell: Cell) -> i32 { i32(cell & ((1 << half_bits) - 1)) }
pub inline fn flying_limit(cell: Cell) -> i32 { i32(cell >> half_bits) }

// Stands in for a missing flight time table. It's longer than any extended duty period, and a duty
// can't fly for longer than its period, so it never decides.
const unlimited = longest_extended_period + 1

// Vectors can't divide, so a time of day is multiplied by a fraction with this many bits instead.
// That's exact while the time multiplied by the slot's length fits in them.
const fraction_bits = 21

expect minutes_per_day * minutes_per_day < 1 << fraction_bits

// Slots are as long as they can be with no band beginning inside one. Bands usually begin on
// quarters of an hour, and then the grid is quick to make and stays in the fastest cache.
pub data Layout {
  slots_per_minute: u32 where it <= 1 << fraction_bits,
  slots_per_row: u32 where it <= minutes_per_day,
  // Row n is for n flights, and the last row is also for any more. Only empty lanes read row 0.
  last_row: u32 where it <= four_weeks,
}

pub data Grid { cells: List<Cell>, layout: Layout }

pub inline fn Layout.index(self, start: u32, flight_count: u32) -> u32 {
  require start < 1 << 11

  min(flight_count, @last_row) * @slots_per_row + ((start * @slots_per_minute) >> fraction_bits)
}

// Whether every lane's lookup finds a cell, and every duty's finds its own two limits.
pub spec fn Grid.matches(self, limits: Limits) -> Bool {
  every start: TimeOfDay {
    every flight_count in 0..=four_weeks {
      @cells.get(@layout.index(u32(start), u32(flight_count))) is some(cell)
        and (flight_count == 0 or is_cell_for(cell, limits, start, flight_count))
    }
  }
}

pub spec fn is_cell_for(cell: Cell, limits: Limits, start: TimeOfDay, flight_count: Size) -> Bool {
  require flight_count >= 1

  cell & 0xffff == half(limits.duty_period, start, flight_count)
    and cell >> 16
      == if limits.flight_time is :at_most(hours) {
        half(hours, start, flight_count)
      } else {
        unlimited
      }
}

spec fn half(hours: Table, start: TimeOfDay, flight_count: Size) -> Int {
  require flight_count >= 1

  hours.limit(start, flight_count) else forbidden
}

// Looks up a single duty.
internal inline fn Grid.cell(self, start: TimeOfDay, flight_count: Size) -> Cell {
  proved require flight_count <= four_weeks
    and @layout.index(u32(start), u32(flight_count)) < @cells.size

  @cells[Int(@layout.index(u32(start), u32(flight_count)))]
}

pub fn Grid.of(limits: Limits) -> Grid {
  claim result.matches(limits)

  var columns = column_count(limits.duty_period), slot = longest_slot(limits.duty_period)
  if limits.flight_time is :at_most(hours) {
    columns = max(columns, column_count(hours))
    slot = slot.gcd(longest_slot(hours))
  }

  // No duty has more flights than four weeks have minutes.
  last_row = min(columns + 1, four_weeks)
  slots_per_row = minutes_per_day / slot
  var cells = List.filled((last_row + 1) * slots_per_row, u32(0))
  for flight_count in 1..last_row + 1 {
    invariant every at in flight_count * slots_per_row..cells.size { cells[at] == 0 }
    invariant every done in 1..flight_count {
      every start: TimeOfDay {
        is_cell_for(cells[done * slots_per_row + start / slot], limits, start, done)
      }
    }

    fill_row(limits, flight_count, slot, edit cells.chunk(flight_count, slots_per_row))
  }

  layout = Layout {
    slots_per_minute: u32((1 << fraction_bits).ceil_div(slot)),
    slots_per_row: u32(slots_per_row),
    last_row: u32(last_row),
  }

  prove every start: TimeOfDay {
    (start * (1 << fraction_bits).ceil_div(slot)) >> fraction_bits == start / slot
  } by {
    fraction_is_exact(start, slot)
  }

  Grid { cells, layout }
}

proof fn fraction_is_exact(start: TimeOfDay, slot: Size) {
  require 1 <= slot <= minutes_per_day
  claim (start * (1 << fraction_bits).ceil_div(slot)) >> fraction_bits == start / slot
}

fn fill_row(limits: Limits, flight_count: Size, slot: Size, edit row: [Cell]) {
  require flight_count >= 1, slot >= 1, row.size == minutes_per_day / slot
  proved require fits_slots(limits.duty_period, slot)
  proved require if limits.flight_time is :at_most(hours) { fits_slots(hours, slot) }
  proved require every cell in row { cell == 0 }
  claim every start: TimeOfDay { is_cell_for(row[start / slot], limits, start, flight_count) }

  spread(limits.duty_period, flight_count, slot, 0, edit row)
  if limits.flight_time is :at_most(hours) {
    spread(hours, flight_count, slot, half_bits, edit row)
  } else {
    add_to_cells(edit row, 0, row.size, u32(unlimited) << half_bits)
  }
}

fn column_count(hours: Table) -> Size {
  claim every band in hours.bands { band.limits.size <= result }

  hours.bands.map(band => band.limits.size).max() else panic("a table has a band")
}

// Whether slots of that length fill the day, with no band beginning inside one.
spec fn fits_slots(hours: Table, slot: Int) -> Bool {
  slot >= 1 and minutes_per_day % slot == 0 and every band in hours.bands { band.from % slot == 0 }
}

fn longest_slot(hours: Table) -> Int {
  claim 1 <= result <= minutes_per_day
  claim fits_slots(hours, result)

  var slot = minutes_per_day
  for band in hours.bands { slot = slot.gcd(band.from) }
  slot
}

// Writes one column of a table into the half of each cell that begins at bit `shift`.
fn spread(hours: Table, flight_count: Size, slot: Size, shift: Size, edit row: [Cell]) {
  require flight_count >= 1, slot >= 1, shift <= half_bits, row.size == minutes_per_day / slot
  proved require fits_slots(hours, slot)
  claim every start: TimeOfDay {
    row[start / slot] == (old row)[start / slot] | (u32(half(hours, start, flight_count)) << shift)
  }

  // The last band also has the slots before the first.
  var at = hours.bands.size - 1, from = 0
  for next in 0..hours.bands.size + 1 {
    invariant at == (if next == 0 { hours.bands.size } else { next }) - 1
    invariant from * slot
      == if next == 0 { 0 } else { hours.bands.get(next - 1)?.from else minutes_per_day }
    invariant every i in from..row.size { row[i] == (old row)[i] }
    invariant every start in 0..from * slot {
      row[start / slot]
        == (old row)[start / slot] | (u32(half(hours, start, flight_count)) << shift)
    }

    until = (hours.bands.get(next)?.from else minutes_per_day) / slot
    limit = u32(hours.limit_in_band(at, flight_count) else forbidden)
    add_to_cells(edit row, from, until, limit << shift)
    (at, from) = (next, until)
  }
}

inline fn add_to_cells(edit row: [Cell], from: Size, until: Size, bits: u32) {
  proved require from <= until <= row.size
  claim every i, cell in row {
    cell == if from <= i < until { (old row)[i] | bits } else { (old row)[i] }
  }

  for edit cell in row[from..until] { cell |= bits }
}
