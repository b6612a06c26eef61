// Lines in which several rules meet, at the minute where the answer changes.

import crew_margins { Duty, Flight, Limits, Recent, Roster }
import ./helpers { check_line, duty, example_limits, nearly_full, steady, well_flown, words }

test "a wait at the gate reaches a later duty's flying in the last minute of a discretion" {
  own = "280 min spare (duty period)"
  (rest, verdict) = each(
    (19_934, "279 min spare (flight time in 28 days of duty 2)"),
    (19_935, own),
    (18_400, own),  // The span is exactly 28 days.
  )

  limits = Limits { ..example_limits(), delay_spent: :at_the_gate, discretion: 120 }
  margins = check_line([duty(), duty(rest: 20_000), duty(rest, well_flown)], limits)
  expect words(margins) == [verdict, own, own]
  expect margins.standby(279) == []
  expect margins.standby(280) == if rest == 19_934 { [0] } else { [] }
}

test "a discretion doesn't make a duty whose rest is unknown set limits" {
  (arrives, verdict) =
    each((660, "20 min spare (duty in 7 days of duty 1)"), (661, "280 min spare (duty period)"))

  recent = Recent { ..steady, duty_7_days: 2900 }
  night = Duty(18 * 60, [Flight { departs: 160, arrives }], none, recent)
  expect words(check_line([duty(), night], Limits { ..example_limits(), discretion: 120 }))
    == [verdict, "rest unknown"]
}

test "an unknown rest hides a long span from a wait, but not from a delay in the air" {
  waiting = Limits { ..example_limits(), delay_spent: :at_the_gate }
  reached = "25 min spare (flight time in 28 days of duty 1)"
  expect words(check_line([duty(), duty(39_041, well_flown)], waiting))[0] == reached

  unknown = [duty(), duty(none, well_flown)]
  expect words(check_line(unknown, waiting))[0] == "160 min spare (duty period)"
  expect words(check_line(unknown))[0] == reached
}

test "a duty with too many flights still counts in the gap to a later one" {
  flights = [(60, 180), (180, 300), (360, 500), (500, 700)].map(((departs, arrives)) => Flight {
    departs,
    arrives,
  })

  margins = check_line([duty(), Duty(8 * 60, flights, 8550, steady), duty(recent: nearly_full)])
  expect words(margins) == [
    "40 min spare (duty in 7 days of duty 2)",
    "too many flights",
    "10 min spare (duty in 7 days)",
  ]
  expect margins.standby(10) == [1]
  expect margins.standby(11) == [1, 2]
  expect margins.standby(41) == [1, 2, 0]
}

test "duties that tie rank in the roster's order, whatever lines they're in" {
  var roster = Roster.of([duty(), duty(rest: 640), duty(rest: 640), duty(), duty(start: 18 * 60)])
  roster.add_line([3, 1])
  roster.add_line([0, 2])
  margins = roster.check(example_limits())
  expect words(margins) == [
    "40 min spare (minimum rest of duty 2)",
    "80 min spare (duty period)",
    "80 min spare (duty period)",
    "40 min spare (minimum rest of duty 1)",
    "40 min spare (duty period)",
  ]
  expect margins.standby(40) == []
  expect margins.standby(41) == [0, 3, 4]
  expect margins.standby(81) == [0, 3, 4, 1, 2]
}

test "a duty whose rest is unknown sets limits even if it needs all of four weeks' rest" {
  strict = Limits { ..example_limits(), minimum_rest: 40_320, full_rest: 40_320 }
  expect words(check_line([duty(rest: 40_320), duty(none, nearly_full)], strict))
    == ["10 min spare (duty in 7 days of duty 1)", "rest unknown"]
}

test "a copy of a roster has its own duties and its own lines" {
  var original = Roster.of([duty(), duty(rest: 690)])
  original.add_line([0, 1])
  var changed = copy original
  changed.replace(1, duty(rest: 645))
  expect words(original.check(example_limits()))[0] == "90 min spare (minimum rest of duty 1)"
  expect words(changed.check(example_limits()))[0] == "45 min spare (minimum rest of duty 1)"

  original.dissolve_line(0)
  expect words(original.check(example_limits()))[0] == "160 min spare (duty period)"
  expect words(changed.check(example_limits()))[0] == "45 min spare (minimum rest of duty 1)"
}
