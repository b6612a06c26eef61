// The limits and duty 0 of README.md's example, with a few figures changed in each test.

import crew_margins { BadDuty, Band, Duty, Flight, Limits, Recent, Roster, Table, Verdict }

pub fn example_limits() -> Limits {
  day = Band { from: 6 * 60, limits: [780, 780, 750] }
  night = Band { from: 17 * 60, limits: [660, 660, 630] }
  Limits {
    duty_period: Table([day, night], :forbid),
    flight_time: :no_limit,
    minimum_rest: 10 * 60,
    full_rest: 12 * 60,
    after_landing: 20,
    duty_7_days: :at_most(60 * 60),
    duty_14_days: :no_limit,
    duty_28_days: :at_most(190 * 60),
    flying_28_days: :at_most(100 * 60),
    flying_365_days: :at_most(1000 * 60),
    delay_spent: :in_the_air,
  }
}

pub const flights = [Flight { departs: 60, arrives: 300 }, Flight { departs: 360, arrives: 620 }]

// The hours are in the order of Recent's fields.
pub fn hours(figures: [Int; 5]) -> Recent {
  Recent {
    duty_7_days: figures[0] * 60,
    duty_14_days: figures[1] * 60,
    duty_28_days: figures[2] * 60,
    flying_28_days: figures[3] * 60,
    flying_365_days: figures[4] * 60,
  }
}

fn duty_after(recent: Recent, rest: Size? = 14 * 60) -> Duty { Duty(8 * 60, flights, rest, recent) }

// Returns the verdict in words, and whether the duty is on the example's standby list.
fn judge(recent: Recent, limits: Limits) -> (Text, Bool) {
  duty = duty_after(recent)
  margins = Roster.of([duty]).check(limits)
  expect margins.verdict(0) == Verdict.of(duty, limits)
  ("{margins.verdict(0)}", margins.standby(45).has(0))
}

test "the year's limit holds unless it's said to be off" {
  recent = hours([30, 70, 140, 70, 1100])
  expect judge(recent, Limits { ..example_limits(), flying_365_days: :at_most(1000 * 60) })
    == ("illegal by 6500 min (flight time in 365 days)", true)
  expect judge(recent, Limits { ..example_limits(), flying_365_days: :no_limit })
    == ("160 min spare (duty period)", false)
}

test "a limit of 0 is a real limit" {
  limits = Limits { ..example_limits(), duty_14_days: :at_most(0) }
  expect judge(hours([30, 70, 140, 70, 800]), limits)
    == ("illegal by 4840 min (duty in 14 days)", true)
}

fn refusal(recent: Recent, rest: Size? = 14 * 60) -> Text {
  _ = duty_after(recent, rest) catch BadDuty(fault) { return "{fault}" }
  "accepted"
}

test "a blank figure for 28 days is refused, whether or not the rest is known" {
  expect judge(hours([45, 95, 185, 70, 800]), example_limits())
    == ("illegal by 340 min (duty in 28 days)", true)
  expect refusal(hours([45, 95, 0, 70, 800]), each(some(14 * 60), none))
    == "recent.duty_14_days is more than recent.duty_28_days"
}

test "equal figures are fine, and so is more flying than duty" {
  expect judge(hours([30, 30, 30, 70, 70]), example_limits())
    == ("160 min spare (duty period)", false)
}

test "a minute's contradiction is refused, and the first fault is the one that's named" {
  var recent = hours([30, 30, 30, 70, 70])
  recent.flying_365_days -= 1
  expect refusal(recent) == "recent.flying_28_days is more than recent.flying_365_days"
  recent.duty_7_days += 1
  expect refusal(recent) == "recent.duty_7_days is more than recent.duty_14_days"
  expect Duty(8 * 60, [], 14 * 60, recent) fails :no_flights
}
