// Both of an airline's tables, spread out to a cell for each slot of the day and each number of
// flights. One gather then looks up both limits for a whole vector of duties.

import ./duties { four_weeks, minutes_per_day }
import ./limits { Limits }
import ./tables { Table }

// A cell has the duty period's limit in its low half, and the flight time's in its high half.
// Either may be this, where its table forbids that many flights.
pub const forbidden = 0xffff

// Stands in for a missing flight time table. It's longer than any duty period's limit, and a duty
// can't fly for longer than its period, so it never decides.
const unlimited = four_weeks + 1

// Vectors can't divide, so a time of day is multiplied by a fraction with this many bits instead.
// That's exact while the time multiplied by the slot's length fits in them.
const fraction_bits = 21

expect minutes_per_day * minutes_per_day < 1 << fraction_bits

// Slots are as long as they can be with no band beginning inside one. Bands usually begin on
// quarters of an hour, and then the grid is quick to make and stays in the fastest cache.
pub data Layout {
  slots_per_minute: u32 where it <= 1 << fraction_bits,
  slots_per_row: u32 where it <= minutes_per_day,
  // Row n is for n flights, and the last row is also for any more. Only empty lanes read row 0.
  last_row: u32 where it <= four_weeks,
}

pub data Grid { cells: List<u32>, layout: Layout }

pub inline fn Layout.index(self, start: u32, flight_count: u32) -> u32 {
  require start < 1 << 11

  min(flight_count, @last_row) * @slots_per_row + ((start * @slots_per_minute) >> fraction_bits)
}

pub fn Grid.of(limits: Limits) -> Grid {
  var columns = column_count(limits.duty_period), slot = longest_slot(limits.duty_period)
  if limits.flight_time is some(hours) {
    columns = max(columns, column_count(hours))
    slot = slot.gcd(longest_slot(hours))
  }

  // No duty has more flights than four weeks have minutes.
  last_row = min(columns + 1, four_weeks)
  slots_per_row = minutes_per_day / slot
  var cells = List.filled((last_row + 1) * slots_per_row, u32(0))
  for flight_count in 1..=last_row {
    edit row = cells.chunk(flight_count, slots_per_row)
    spread(limits.duty_period, flight_count, slot, 0, edit row)
    if limits.flight_time is some(hours) {
      spread(hours, flight_count, slot, 16, edit row)
    } else {
      for edit cell in row { cell |= u32(unlimited) << 16 }
    }
  }

  layout = Layout {
    slots_per_minute: u32((1 << fraction_bits).ceil_div(slot)),
    slots_per_row: u32(slots_per_row),
    last_row: u32(last_row),
  }

  Grid { cells, layout }
}

fn column_count(hours: Table) -> Size {
  hours.bands.map(band => band.limits.size).max() else panic("a table has a band")
}

fn longest_slot(hours: Table) -> Int {
  var slot = minutes_per_day
  for band in hours.bands { slot = slot.gcd(band.from) }
  slot
}

// Writes one column of a table into the half of each cell that begins at bit `shift`.
fn spread(hours: Table, flight_count: Size, slot: Size, shift: Size, edit row: [u32]) {
  require flight_count >= 1, slot >= 1, shift <= 16, row.size == minutes_per_day / slot

  // The last band also has the slots before the first.
  var at = hours.bands.size - 1, from = 0
  for next in 0..=hours.bands.size {
    until = (hours.bands.get(next)?.from else minutes_per_day) / slot
    limit = u32(hours.limit_in_band(at, flight_count) else forbidden)
    for edit cell in row[from..until] { cell |= limit << shift }
    (at, from) = (next, until)
  }
}
