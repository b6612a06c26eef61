// The plain version. It reads the flights and bands as the planner wrote them, and finds a margin
// by delaying the duty a minute at a time. It calls none of the package's functions.

import crew_margins { Band, DelaySpent, Flight, MoreFlights, Recent, Rule, Verdict }

pub data Plan { start: Int, flights: List<Flight>, rest: Int?, recent: Recent }
pub data Sheet { bands: List<Band>, more_flights: MoreFlights }

pub data Scheme {
  duty_period: Sheet,
  flight_time: Sheet?,
  minimum_rest: Int,
  full_rest: Int,
  after_landing: Int,
  // Duty in 7, 14 and 28 days, and then flight time in 28 and 365 days.
  rolling: [Int?; 5],
  delay_spent: DelaySpent,
}

// Winds the clock back until it meets the start of a band.
fn look_up(sheet: Sheet, plan: Plan) -> Int? {
  var time = plan.start
  while not sheet.bands.any(band => band.from == time) { time = (time + 1439) % 1440 }
  row = sheet.bands.first_where(band => band.from == time)?.limits else panic("it was just found")

  if plan.flights.size <= row.size { return row[plan.flights.size - 1] }
  if sheet.more_flights is :use_last_column { row[row.size - 1] } else { none }
}

pub fn plain_verdict(plan: Plan, scheme: Scheme) -> Verdict {
  rest = plan.rest else return :rest_unknown
  var longest = look_up(scheme.duty_period, plan) else return :too_many_flights
  if rest < scheme.full_rest { longest -= scheme.full_rest - rest }
  var most_flying: Int? = none
  if scheme.flight_time is some(sheet) {
    most_flying = look_up(sheet, plan) else return :too_many_flights
  }

  var lands = plan.flights[plan.flights.size - 1].arrives
  var flown = plan.flights.sum(flight => flight.arrives - flight.departs)
  var delay = 0
  loop {
    ends = lands + scheme.after_landing
    totals: [(Rule, Int, Int?); 8] = [
      (:minimum_rest, scheme.minimum_rest, rest),
      (:duty_period, lands, longest),
      (:flight_time, flown, most_flying),
      (:duty_7_days, plan.recent.duty_7_days + ends, scheme.rolling[0]),
      (:duty_14_days, plan.recent.duty_14_days + ends, scheme.rolling[1]),
      (:duty_28_days, plan.recent.duty_28_days + ends, scheme.rolling[2]),
      (:flying_28_days, plan.recent.flying_28_days + flown, scheme.rolling[3]),
      (:flying_365_days, plan.recent.flying_365_days + flown, scheme.rolling[4]),
    ]

    var worst: Rule? = none, excess = 0
    for (rule, total, limit) in totals {
      if limit is some(most) and total - most > excess { (worst, excess) = (rule, total - most) }
    }

    if worst is some(rule) {
      return if delay == 0 { :over(excess, rule) } else { :spare(delay - 1, rule) }
    }

    delay += 1
    lands += 1
    if scheme.delay_spent is :in_the_air { flown += 1 }
  }
}

pub fn plain_standby(verdicts: [Verdict], delay: Int) -> List<Int> {
  var unknown = List<Int>(), forbidden = List<Int>(), short = List<(Int, Int)>()
  for position, verdict in verdicts {
    match verdict {
      :rest_unknown => unknown.push(position)
      :too_many_flights => forbidden.push(position)
      :over(minutes, _) => short.push((-minutes, position))
      :spare(minutes, _) | :knock_on(minutes, _, _) => if minutes < delay {
        short.push((minutes, position))
      }
    }
  }

  unknown + forbidden + short.sorted().map(pair => pair.1)
}
