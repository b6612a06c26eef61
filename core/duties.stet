// A planned working day, and what its crew member did before it.

must only panic explicitly

pub const minutes_per_day = 24 * 60

// The longest rolling window but the year's. Nothing within it can take more minutes than it has.
pub const four_weeks = 28 * minutes_per_day
pub const leap_year = 366 * minutes_per_day

// Minutes after midnight, on the clock that the airline's tables go by.
pub type TimeOfDay = Int where 0 <= it < minutes_per_day
pub type Minutes = Int where 0 <= it <= four_weeks
pub type YearMinutes = Int where 0 <= it <= leap_year

// Both times are minutes after the duty's start, so midnight and time zones don't come into them.
pub data Flight { departs: Minutes, arrives: Minutes }

// What was worked before the duty, within each rolling window that ends with it. If a limit holds
// over any consecutive days, count the windows that end at the duty's start instead. That can call
// a legal duty illegal, and it then sets no limit on the earlier ones in its line.
//
// Every figure has to be known, and 0 means that none were worked. For a window that the airline
// doesn't count, repeat the shorter window's figure, or give 0 if there's none shorter.
pub data Recent {
  duty_7_days: Minutes,
  duty_14_days: Minutes,
  duty_28_days: Minutes,
  flying_28_days: Minutes,
  flying_365_days: YearMinutes,
}

// A window and the next one that contains it, in the order that they're compared.
pub table WindowPair     | shorter: Str     | longer: Str {
  duty_7_and_14_days     | "duty_7_days"    | "duty_14_days"
  duty_14_and_28_days    | "duty_14_days"   | "duty_28_days"
  flying_28_and_365_days | "flying_28_days" | "flying_365_days"
}

pub type BadDuty =
  | no_flights
  // These two hold the position of the flight that's at fault.
  | takes_no_time(Size)
  | departs_too_early(Size)
  // The shorter window has more minutes than the longer one.
  | contradictory_hours(WindowPair)

BadDuty is Shown {
  fn text(self) -> Text {
    match self {
      :no_flights => "a duty needs at least one flight"
      :takes_no_time(at) => "flights[{at}] doesn't arrive after it departs"
      :departs_too_early(at) => "flights[{at}] departs before the one ahead of it arrives"
      :contradictory_hours(pair) => "recent.{pair.shorter} is more than recent.{pair.longer}"
    }
  }
}

// A duty keeps only the totals of its flights, since no limit asks for more.
pub type Duty {
  pub readonly start: TimeOfDay,
  pub readonly flight_count: Int where 1 <= it <= four_weeks,
  // From the start to the last arrival.
  pub readonly period: Minutes,
  // From each departure to its arrival, added up.
  pub readonly flying: Minutes,
  // The minutes of rest before the start, or none if they aren't known.
  pub readonly rest: Size?,
  pub readonly recent: Recent,
} where flying <= period
  claim @flying > 0
  claim could_be_true(@recent)

// The flights have to be in the order that they're flown.
pub fn Duty.new(start: TimeOfDay, flights: [Flight], rest: Size?, recent: Recent) -> Duty
    fails BadDuty {
  claim terminates
  claim never panics
  claim succeeds == (can_be_flown(flights) and could_be_true(recent))
  claim if succeeds {
    result.start == start and result.rest == rest and result.recent == recent
  }

  claim if succeeds {
    result.flight_count == flights.size
      and result.period == flights[flights.size - 1].arrives
      and result.flying == flights.sum(flight => flight.arrives - flight.departs)
  }

  // A refusal names the first flight that's at fault, and what's wrong with it.
  claim (fails :no_flights) == flights.is_empty()
  claim if fails :takes_no_time(at) {
    is_first_fault(flights, at) and flights[at].arrives <= flights[at].departs
  }

  claim if fails :departs_too_early(at) {
    is_first_fault(flights, at) and at > 0 and flights[at].departs < flights[at - 1].arrives
  }

  // The hours are only blamed if the flights are sound, and then it's the first pair at fault.
  claim if fails :contradictory_hours(pair) {
    can_be_flown(flights) and contradicts(recent, pair) and every earlier: WindowPair {
      if Int(earlier) < Int(pair) { not contradicts(recent, earlier) }
    }
  }

  if flights.is_empty() { fail :no_flights }

  // Duties are made in bulk, and later ones' flights usually lie just past these in memory.
  flights.prefetch(64)

  var period: Minutes = 0, flying: Minutes = 0
  for at, flight in flights {
    if flight.arrives <= flight.departs { fail :takes_no_time(at) }
    if flight.departs < period { fail :departs_too_early(at) }
    flying += flight.arrives - flight.departs
    period = flight.arrives
  }

  if first_contradiction(recent) is some(pair) { fail :contradictory_hours(pair) }

  Duty { start, flight_count: flights.size, period, flying, rest, recent }
}

// Flying isn't compared with duty, since it can include flying for another operator.
fn first_contradiction(recent: Recent) -> WindowPair? {
  if recent.duty_7_days > recent.duty_14_days { return :duty_7_and_14_days }
  if recent.duty_14_days > recent.duty_28_days { return :duty_14_and_28_days }
  if recent.flying_28_days > recent.flying_365_days { return :flying_28_and_365_days }
  none
}

// Whatever was worked in a window was also worked in each longer one.
spec fn could_be_true(recent: Recent) -> Bool {
  recent.duty_7_days <= recent.duty_14_days <= recent.duty_28_days
    and recent.flying_28_days <= recent.flying_365_days
}

spec fn contradicts(recent: Recent, pair: WindowPair) -> Bool {
  match pair {
    :duty_7_and_14_days => recent.duty_7_days > recent.duty_14_days
    :duty_14_and_28_days => recent.duty_14_days > recent.duty_28_days
    :flying_28_and_365_days => recent.flying_28_days > recent.flying_365_days
  }
}

spec fn can_be_flown(flights: [Flight]) -> Bool {
  flights.size > 0
    and (every flight in flights { flight.departs < flight.arrives })
    and (every at in 1..flights.size { flights[at - 1].arrives <= flights[at].departs })
}

spec fn is_first_fault(flights: [Flight], at: Size) -> Bool {
  at < flights.size
    and (at == 0 or can_be_flown(flights[..at]))
    and not can_be_flown(flights[..at + 1])
}
