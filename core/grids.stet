// Both of an airline's tables, spread out to a cell for each minute of the day and each number of
// flights. One gather then looks up both limits for a whole vector of duties.

import ./duties { four_weeks, minutes_per_day }
import ./limits { Limits }
import ./tables { Table }

// A cell has the duty period's limit in its low half, and the flight time's in its high half.
// Either may be this, where its table forbids that many flights.
pub const forbidden = 0xffff

// Stands in for a missing flight time table. It's longer than any duty period's limit, and a duty
// can't fly for longer than its period, so it never decides.
const unlimited = four_weeks + 1

// Row n is for n flights, and the last row is also for any more. Only empty lanes read row 0.
pub data Grid { cells: List<u32>, last_row: u16 }

pub fn Grid.of(limits: Limits) -> Grid {
  var columns = column_count(limits.duty_period)
  if limits.flight_time is some(hours) { columns = max(columns, column_count(hours)) }

  // No duty has more flights than four weeks have minutes.
  last_row = min(columns + 1, four_weeks)
  var cells = List.filled((last_row + 1) * minutes_per_day, u32(0))
  for flight_count in 1..=last_row {
    edit row = cells.chunk(flight_count, minutes_per_day)
    spread(limits.duty_period, flight_count, 0, edit row)
    if limits.flight_time is some(hours) {
      spread(hours, flight_count, 16, edit row)
    } else {
      for edit cell in row { cell |= u32(unlimited) << 16 }
    }
  }

  Grid { cells, last_row: u16(last_row) }
}

fn column_count(hours: Table) -> Size {
  hours.bands.map(band => band.limits.size).max() else panic("a table has a band")
}

// Writes one column of a table into the half of each cell that begins at bit `shift`.
fn spread(hours: Table, flight_count: Size, shift: Size, edit row: [u32]) {
  require flight_count >= 1, shift <= 16, row.size == minutes_per_day

  // The last band also has the minutes before the first.
  var at = hours.bands.size - 1, from = 0
  for next in 0..=hours.bands.size {
    until = hours.bands.get(next)?.from else minutes_per_day
    limit = u32(hours.limit_in_band(at, flight_count) else forbidden)
    for edit cell in row[from..until] { cell |= limit << shift }
    (at, from) = (next, until)
  }
}
