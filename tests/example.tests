// The limits and duty 0 of README.md's example, with a few figures changed in each test.

import crew_margins { BadDuty, Duty, Limits, Recent }
import ./helpers { duty, example_limits, hours, judge }

test "the year's limit holds unless it's said to be off" {
  well_flown = duty(recent: hours([30, 70, 140, 70, 1100]))
  expect judge(well_flown, Limits { ..example_limits(), flying_365_days: :at_most(1000 * 60) })
    == "illegal by 6500 min (flight time in 365 days)"
  expect judge(well_flown, Limits { ..example_limits(), flying_365_days: :no_limit })
    == "160 min spare (duty period)"
}

test "a limit of 0 is a real limit" {
  limits = Limits { ..example_limits(), duty_14_days: :at_most(0) }
  expect judge(duty(recent: hours([30, 70, 140, 70, 800])), limits)
    == "illegal by 4840 min (duty in 14 days)"
}

fn refusal(recent: Recent, rest: Size? = 14 * 60) -> Text {
  _ = duty(rest, recent) catch BadDuty(fault) { return "{fault}" }
  "accepted"
}

test "a blank figure for 28 days is refused, whether or not the rest is known" {
  expect judge(duty(recent: hours([45, 95, 185, 70, 800])), example_limits())
    == "illegal by 340 min (duty in 28 days)"
  expect refusal(hours([45, 95, 0, 70, 800]), each(some(14 * 60), none))
    == "recent.duty_14_days is more than recent.duty_28_days"
}

test "equal figures are fine, and so is more flying than duty" {
  expect judge(duty(recent: hours([30, 30, 30, 70, 70])), example_limits())
    == "160 min spare (duty period)"
}

test "a minute's contradiction is refused, and the first fault is the one that's named" {
  var recent = hours([30, 30, 30, 70, 70])
  recent.flying_365_days -= 1
  expect refusal(recent) == "recent.flying_28_days is more than recent.flying_365_days"
  recent.duty_7_days += 1
  expect refusal(recent) == "recent.duty_7_days is more than recent.duty_14_days"
  expect Duty(8 * 60, [], 14 * 60, recent) fails :no_flights
}
