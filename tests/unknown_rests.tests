// Lines in which a later duty's rest is unknown. Alone, each duty with a known rest has 160 minutes
// to spare.

import crew_margins { Band, Duty, Flight, Limits, Recent, Table }
import ./helpers { check_line, duty, example_limits, nearly_full, steady, words }

test "a later duty's hours set a limit, though its rest is unknown" {
  margins = check_line([duty(), duty(none, nearly_full)])
  expect words(margins) == ["10 min spare (duty in 7 days of duty 1)", "rest unknown"]
  expect margins.standby(10) == [1]
  expect margins.standby(11) == [1, 0]
}

test "its minimum rest and its duty period set none" {
  expect words(check_line([duty(), duty(rest: none, start: each(8, 18) * 60)]))
    == ["160 min spare (duty period)", "rest unknown"]
}

test "its hours may reach a limit exactly, but set none once they're past it" {
  (duty_7_days, verdict) =
    each((2960, "0 min spare (duty in 7 days of duty 1)"), (2961, "160 min spare (duty period)"))

  expect words(check_line([duty(), duty(none, Recent { ..steady, duty_7_days })]))
    == [verdict, "rest unknown"]
}

// A duty with those flights, no rest on record and a week that's nearly full.
fn flying(times: [(Int, Int)], start: Int = 8 * 60, recent: Recent = nearly_full) -> Duty {
  Duty(start, times.map(((departs, arrives)) => Flight { departs, arrives }), none, recent)
}

test "a later duty with any other fault sets no limit" {
  faulty = each(
    flying([(60, 180), (180, 300), (360, 500), (500, 620)]),
    flying([(161, 661)], 18 * 60, Recent { ..steady, duty_7_days: 2900 }),
    duty(none, Recent { ..nearly_full, flying_365_days: 59_501 }),
    duty(599, nearly_full),
  )

  expect words(check_line([duty(), faulty]))[0] == "160 min spare (duty period)"
}

test "too much flying is such a fault, even if delays are spent at the gate" {
  limits = Limits {
    ..example_limits(),
    flight_time: :at_most(Table([Band { from: 0, limits: [500, 500] }], :forbid)),
    delay_spent: each(:at_the_gate, :in_the_air),
  }

  late = Duty(8 * 60, [Flight { departs: 500, arrives: 620 }], 14 * 60, steady)
  expect check_line([late, flying([(120, 620)])], limits).verdict(0)
    == :knock_on(10, :duty_7_days, 1)

  faulty = each(
    flying([(119, 620)]),
    flying([(60, 180), (180, 300), (360, 620)]),
    duty(none, Recent { ..nearly_full, flying_28_days: 5501 }),
  )

  expect check_line([late, faulty], limits).verdict(0) == :spare(160, :duty_period)
}

test "its own rest counts as 0 in the gap to it" {
  margins = check_line([duty(), duty(rest: 9470), duty(none, nearly_full)])
  expect words(margins) == [
    "40 min spare (duty in 7 days of duty 2)",
    "10 min spare (duty in 7 days of duty 2)",
    "rest unknown",
  ]
  expect margins.standby(41) == [2, 1, 0]
}
