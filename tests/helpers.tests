// The limits and duty 0 of README.md's example, and the ways that tests check copies of that duty.

import crew_margins { Band, Duty, Flight, Limits, Margins, Recent, Roster, Table, Verdict }
import ./plain { plain_standby }

pub fn example_limits() -> Limits {
  day = Band { from: 6 * 60, limits: [780, 780, 750] }
  night = Band { from: 17 * 60, limits: [660, 660, 630] }
  Limits {
    duty_period: Table([day, night], :forbid),
    flight_time: :no_limit,
    minimum_rest: 10 * 60,
    full_rest: 12 * 60,
    after_landing: 20,
    duty_7_days: :at_most(60 * 60),
    duty_14_days: :no_limit,
    duty_28_days: :at_most(190 * 60),
    flying_28_days: :at_most(100 * 60),
    flying_365_days: :at_most(1000 * 60),
    delay_spent: :in_the_air,
  }
}

const flights = [Flight { departs: 60, arrives: 300 }, Flight { departs: 360, arrives: 620 }]

// The hours are in the order of Recent's fields.
pub fn hours(figures: [Int; 5]) -> Recent {
  Recent {
    duty_7_days: figures[0] * 60,
    duty_14_days: figures[1] * 60,
    duty_28_days: figures[2] * 60,
    flying_28_days: figures[3] * 60,
    flying_365_days: figures[4] * 60,
  }
}

pub const steady = hours([30, 70, 140, 70, 800])
pub const nearly_full = Recent { ..steady, duty_7_days: 2950 }    // That leaves 10 minutes.
pub const well_flown = Recent { ..steady, flying_28_days: 5475 }  // That leaves 25 minutes.

// By default this is duty 0, which alone has 160 minutes to spare.
pub fn duty(rest: Size? = 14 * 60, recent: Recent = steady, start: Int = 8 * 60) -> Duty {
  Duty(start, flights, rest, recent)
}

pub fn landing_later(minutes: Int) -> Duty {
  last = Flight { departs: 360 + minutes, arrives: 620 + minutes }
  Duty(8 * 60, [flights[0], last], 14 * 60, steady)
}

// Returns a duty's verdict in words. A roster of that one duty has to give the same verdict, and
// the standby list that goes with it for the example's delay.
pub fn judge(planned: Duty, limits: Limits) -> Text {
  verdict = Verdict.of(planned, limits)
  margins = Roster.of([planned]).check(limits)
  expect margins.verdict(0) == verdict
  expect margins.standby(45) == plain_standby([verdict], 45)
  "{verdict}"
}

// Checks the duties as one line, in the roster's order.
pub fn check_line(duties: [Duty], limits: Limits = example_limits()) -> Margins {
  var roster = Roster.of(duties)
  roster.add_line(List.filled_by(duties.size, at => at))
  roster.check(limits)
}

pub fn words(margins: Margins) -> List<Text> {
  List.filled_by(margins.size(), at => "{margins.verdict(at)}")
}
