// Lines whose delays are spent at the gate. Alone, each duty with a known rest has 160 minutes to
// spare.

import crew_margins { Duty, Flight, Limits, Margins, Recent }
import ./helpers { check_line, duty, example_limits, steady, well_flown, words }

const own = "160 min spare (duty period)"

fn check_at_the_gate(duties: [Duty]) -> Margins {
  check_line(duties, Limits { ..example_limits(), delay_spent: :at_the_gate })
}

fn untouched(count: Size) -> List<Text> { List.filled_by(count, _ => "{own}") }

test "a wait at the gate can move flying into a later duty's 28 days" {
  full = duty(2240, Recent { ..steady, flying_28_days: 5500 })
  margins = check_at_the_gate([duty(), duty(rest: 8000)] + List.filled(10, duty(2240)) + [full])
  expect words(margins)[0] == "0 min spare (flight time in 28 days of duty 12)"
  expect words(margins)[1..] == untouched(12)
  expect margins.standby(0) == []
  expect margins.standby(each(1, 160)) == [0]
}

test "it counts as a delay in the air would, once the span is longer than the window" {
  (rest, verdict) = each(
    (18_400, own),
    (18_401, "25 min spare (flight time in 28 days of duty 2)"),
    (19_680, "25 min spare (flight time in 28 days of duty 2)"),
    (19_710, "55 min spare (flight time in 28 days of duty 2)"),
    (19_815, own),
  )

  expect words(check_at_the_gate([duty(), duty(rest: 20_000), duty(rest, well_flown)]))
    == [verdict, own, own]
}

test "the year's window needs a span of over 365 days" {
  (rest, verdict) =
    each((32_800, own), (32_801, "30 min spare (flight time in 365 days of duty 13)"))

  last = duty(rest, Recent { ..steady, flying_365_days: 59_470 })
  margins = check_at_the_gate([duty()] + List.filled(12, duty(rest: 40_320)) + [last])
  expect words(margins)[0] == verdict
  expect words(margins)[1..] == untouched(13)
}

test "a wait reaches a later duty whose rest is unknown" {
  expect words(check_at_the_gate([duty(), duty(rest: 38_401), duty(none, well_flown)]))
    == ["25 min spare (flight time in 28 days of duty 2)", own, "rest unknown"]
}

test "the span has each duty's own period" {
  short = Duty(8 * 60, [Flight { departs: 60, arrives: 300 }], 14 * 60, steady)
  edge = 28 * 1440 - 320 - 640
  expect check_at_the_gate([short, duty(edge, well_flown)]).verdict(0) == :spare(480, :duty_period)
  expect check_at_the_gate([short, duty(edge + 1, well_flown)]).verdict(0)
    == :knock_on(25, :flying_28_days, 1)
}

test "a tighter duty that a wait can't reach doesn't hide one that it can" {
  full = duty(20_000, Recent { ..steady, flying_28_days: 5500 })
  expect words(check_at_the_gate([duty(), full, duty(18_401, well_flown)]))
    == ["25 min spare (flight time in 28 days of duty 2)", own, own]
}
