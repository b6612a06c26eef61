// An airline's table of limits, by time of day and number of flights.

import ./duties { Minutes, TimeOfDay, minutes_per_day }

must only panic explicitly

// One row of a table. It applies from its time until the next band's, past midnight if need be.
// Its limits are for one flight, two flights and so on.
pub data Band { from: TimeOfDay, limits: List<Minutes> }

// What to do with a duty that has more flights than its band has limits. A table whose last column
// is headed "7 or more" needs `use_last_column`.
pub type MoreFlights = forbid | use_last_column

// A case holds the time of the band that's at fault.
pub type BadTable = no_bands | empty_band(TimeOfDay) | repeated_band(TimeOfDay)

BadTable is Shown {
  fn text(self) -> Text {
    match self {
      :no_bands => "a table needs at least one band"
      :empty_band(from) => "the band from {clock_text(from)} has no limits"
      :repeated_band(from) => "two bands begin at {clock_text(from)}"
    }
  }
}

fn clock_text(time: TimeOfDay) -> Text { "{(time / 60).zero_pad(2)}:{(time % 60).zero_pad(2)}" }

pub type Table { pub readonly bands: List<Band>, pub readonly more_flights: MoreFlights }
  where bands.size > 0
  claim every band in @bands { band.limits.size > 0 }
  claim every i in 0..@bands.size {
    every j in 0..i { @bands[j].from < @bands[i].from }
  }

// The bands may come in any order.
pub fn Table.new(take bands: List<Band>, more_flights: MoreFlights) -> Table fails BadTable {
  claim terminates
  claim never panics
  claim succeeds == leave_no_doubt(old bands)
  claim if succeeds {
    is_permutation(result.bands, old bands) and result.more_flights == more_flights
  }

  // A refusal names a band that's at fault, and what's wrong with it.
  claim (fails :no_bands) == (old bands).is_empty()
  claim if fails :empty_band(from) {
    any band in old bands { band.from == from and band.limits.is_empty() }
  }

  claim if fails :repeated_band(from) { (old bands).count(band => band.from == from) >= 2 }

  if bands.is_empty() { fail :no_bands }

  bands.sort_by(band => band.from)
  for at, band in bands {
    if band.limits.is_empty() { fail :empty_band(band.from) }
    if at > 0 and bands[at - 1].from == band.from { fail :repeated_band(band.from) }
  }

  Table { bands, more_flights }
}

// Whether the bands give each time of day exactly one row of limits.
spec fn leave_no_doubt(bands: [Band]) -> Bool {
  bands.size > 0 and (every band in bands { band.limits.size > 0 }) and every j in 0..bands.size {
    every i in 0..j { bands[i].from != bands[j].from }
  }
}

// Returns none if the table forbids that many flights.
pub fn Table.limit(self, start: TimeOfDay, flight_count: Int) -> Minutes? {
  require flight_count >= 1

  // The band that applies is the one that began most recently.
  claim every at, band in @bands {
    if @bands.all(other => minutes_since(band.from, start) <= minutes_since(other.from, start)) {
      result == @limit_in_band(at, flight_count)
    }
  }

  // Before the day's first band, yesterday's last one still applies.
  at = @bands.find_last_where(band => band.from <= start) else @bands.size - 1
  @limit_in_band(at, flight_count)
}

pub fn Table.limit_in_band(self, at: Size, flight_count: Int) -> Minutes? {
  require at < @bands.size, flight_count >= 1
  spec row = @bands[at].limits
  claim (result is none) == (flight_count > row.size and @more_flights is :forbid)
  claim if result is some(limit) { limit == row[min(flight_count, row.size) - 1] }

  limits = @bands[at].limits
  if flight_count <= limits.size { return limits[flight_count - 1] }

  match @more_flights {
    :forbid => none
    :use_last_column => limits[limits.size - 1]
  }
}

spec fn minutes_since(earlier: Int, now: Int) -> Int { (now - earlier).floor_mod(minutes_per_day) }
