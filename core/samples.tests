// Duties and limits that the tests share.

import ./duties { Duty, Flight, Minutes, Recent, TimeOfDay }
import ./limits { Limits }
import ./tables { Band, Table }

pub const fresh = Recent {
  duty_7_days: 0,
  duty_14_days: 0,
  duty_28_days: 0,
  flying_28_days: 0,
  flying_365_days: 0,
}

// A crew whose only recent work was in the last 7 days, and so is in the longer windows too.
pub fn worked_this_week(minutes: Minutes) -> Recent {
  Recent { ..fresh, duty_7_days: minutes, duty_14_days: minutes, duty_28_days: minutes }
}

pub fn usual_limits() -> Limits {
  day = Band { from: 360, limits: [780, 770, 750] }
  night = Band { from: 1020, limits: [660, 630] }

  Limits {
    duty_period: Table([day, night], :forbid),
    flight_time: :at_most(Table([Band { from: 0, limits: [540] }], :use_last_column)),
    minimum_rest: 600,
    full_rest: 720,
    after_landing: 30,
    duty_7_days: :at_most(3600),
    duty_14_days: :at_most(6600),
    duty_28_days: :at_most(11_400),
    flying_28_days: :at_most(6000),
    flying_365_days: :at_most(84_000),
    delay_spent: :in_the_air,
  }
}

// By default this has a period of 600 minutes and 200 of flying, and 170 to spare under the usual
// limits. Each flight takes 100 minutes, and the last lands at `period`.
pub fn sample_duty(
  start: TimeOfDay = 480,
  flight_count: Size = 2,
  period: Minutes = 600,
  rest: Size? = 720,
  recent: Recent = fresh,
) -> Duty {
  first = period - 100 * flight_count
  flights = List.filled_by(flight_count, at => Flight {
    departs: first + 100 * at,
    arrives: first + 100 * at + 100,
  })

  Duty(start, flights, rest, recent)
}
