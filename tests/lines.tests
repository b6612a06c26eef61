// Lines of copies of duty 0 of README.md's example, which alone has 160 minutes to spare.

import crew_margins { BadLine, Limits, Recent, Roster, Rule }
import ./helpers {
  check_line, duty, example_limits, hours, landing_later, steady, well_flown, words,
}

const busy = Recent { ..steady, duty_7_days: 2910 }  // Alone, that leaves 50 minutes.

fn refusal(edit roster: Roster, positions: [Size]) -> Text {
  roster.add_line(positions) catch BadLine(fault) { return "{fault}" }
  "accepted"
}

test "a refusal names the first position at fault, and changes nothing" {
  var roster = Roster.of(List.filled(4, duty()))
  roster.add_line([0, 1])
  expect roster.add_line([2, 3, 2]) fails :given_twice(2)
  expect roster.add_line([2, 1, 4]) fails :already_in_a_line(1)
  expect roster.add_line([2, 4, 1]) fails :past_the_end(4)
  expect refusal(edit roster, [2, 3, 2]) == "position 2 is given twice"
  expect refusal(edit roster, [2, 1, 4]) == "position 1 is already in a line"
  expect refusal(edit roster, [2, 4, 1]) == "position 4 is past the roster's end"
  expect roster.add_line([3, 2]) succeeds
}

test "a line may have no duties, or one" {
  var roster = Roster()
  expect roster.add_line([]) succeeds
  expect roster.add_line([0]) fails :past_the_end(0)
  roster.add(duty())
  expect roster.add_line([0]) succeeds
  expect roster.add_line([0]) fails :already_in_a_line(0)
}

test "any of a line's positions dissolves all of it, and no other line" {
  var roster = Roster.of(List.filled(6, duty()))
  roster.add_line([4, 0, 2])
  roster.add_line([1, 3])
  roster.dissolve_line(5)
  expect roster.add_line([2]) fails :already_in_a_line(2)
  roster.dissolve_line(each(0, 2, 4))
  expect roster.add_line([0, 2, 4, 5, 3]) fails :already_in_a_line(3)
  expect roster.add_line([0, 2, 4, 5]) succeeds
}

test "a delay can break the next duty's minimum rest" {
  margins = check_line([duty(), duty(rest: 690)])
  expect words(margins) == ["90 min spare (minimum rest of duty 1)", "130 min spare (duty period)"]
  expect margins.verdict(0) == :knock_on(90, :minimum_rest, 1)
  expect margins.standby(90) == []
  expect margins.standby(91) == [0]
  expect margins.standby(131) == [0, 1]
}

test "a line goes by its own order, and a verdict names a position in the roster" {
  var roster = Roster.of([duty(), duty(rest: 690)])
  roster.add_line([1, 0])
  expect words(roster.check(example_limits()))
    == ["160 min spare (duty period)", "130 min spare (duty period)"]

  roster.add(duty())
  roster.dissolve_line(0)
  roster.add_line([0, 2, 1])
  expect roster.check(example_limits()).verdict(2) == :knock_on(90, :minimum_rest, 1)
  roster.dissolve_line(0)
  roster.add_line([1])
  expect roster.check(example_limits()).standby(130) == []
}

test "a delay can break the next duty's period, through the shortfall from a full rest" {
  expect words(check_line([duty(), duty(rest: 730, start: 18 * 60)]))
    == ["50 min spare (duty period of duty 1)", "40 min spare (duty period)"]
}

test "a rest below 0 breaks even a minimum of 0" {
  lax = Limits { ..example_limits(), minimum_rest: 0, full_rest: 0 }
  rest = each(0, 30)
  expect check_line([duty(), duty(rest: rest)], lax).verdict(0) == :knock_on(rest, :minimum_rest, 1)
}

test "a rest of over four weeks counts as four weeks" {
  strict = Limits { ..example_limits(), minimum_rest: 28 * 1440 - 5 }
  rested = duty(rest: each(28 * 1440, 28 * 1440 + 1, 1 << 56))
  expect check_line([rested, rested], strict).verdict(0) == :knock_on(5, :minimum_rest, 1)
}

test "only the next duty's rest shrinks, even if that rest sets no limit" {
  margins = check_line([duty(), duty(rest: each(none, some(590), some(840))), duty(rest: 690)])
  expect margins.verdict(0) == :spare(160, :duty_period)
}

test "in a tie, a duty's own limits decide" {
  expect words(check_line([duty(), duty(rest: 760)]))[0] == "160 min spare (duty period)"
  expect words(check_line([duty(), duty(rest: 759)]))[0] == "159 min spare (minimum rest of duty 1)"
}

test "a replaced duty keeps its place in its line, and an earlier check stays as it was" {
  var roster = Roster.of([duty(), duty(rest: 690)])
  roster.add_line([0, 1])
  first = roster.check(example_limits())
  roster.replace(1, duty(rest: 645))
  expect words(roster.check(example_limits()))[0] == "45 min spare (minimum rest of duty 1)"
  roster.dissolve_line(1)
  expect words(roster.check(example_limits()))[0] == "160 min spare (duty period)"
  expect words(first)[0] == "90 min spare (minimum rest of duty 1)"
}

test "a later landing only shortens the next rest once that duty is supplied again" {
  var roster = Roster.of([duty(), duty(rest: 690)])
  roster.add_line([0, 1])
  roster.replace(0, landing_later(100))
  expect roster.check(example_limits()).verdict(0) == :spare(60, :duty_period)
  expect roster.check(example_limits()).standby(60) == []
  roster.replace(1, duty(rest: 590))
  expect roster.check(example_limits()).standby(60) == [1]
}

test "a later duty whose hours are counted over a limit sets none" {
  expect words(check_line([duty(), duty(recent: Recent { ..steady, flying_28_days: 5500 })]))
    == ["0 min spare (flight time in 28 days of duty 1)", "0 min spare (flight time in 28 days)"]
  expect words(check_line([duty(), duty(recent: Recent { ..steady, flying_28_days: 5740 })]))
    == ["160 min spare (duty period)", "illegal by 240 min (flight time in 28 days)"]
}

test "late minutes reach a later duty's week, until the gap is longer than the week" {
  (rest, verdict) = each(
    (8639, "50 min spare (duty in 7 days of duty 2)"),
    (8640, "50 min spare (duty in 7 days of duty 2)"),
    (8641, "51 min spare (duty in 7 days of duty 2)"),
    (8670, "80 min spare (duty in 7 days of duty 2)"),
    (8750, "160 min spare (duty period)"),
  )

  margins = check_line([duty(), duty(rest: 800), duty(rest, busy)])
  expect words(margins)
    == [verdict, "50 min spare (duty in 7 days of duty 2)", "50 min spare (duty in 7 days)"]
  expect margins.standby(51) == if rest <= 8640 { [0, 1, 2] } else { [1, 2] }
}

test "each window has its own length" {
  off = Limits {
    ..example_limits(),
    duty_7_days: :no_limit,
    duty_28_days: :no_limit,
    flying_28_days: :no_limit,
    flying_365_days: :no_limit,
  }

  // Each of these leaves a steady crew 25 minutes.
  (limits, rule, days) = each(
    (Limits { ..off, duty_7_days: :at_most(30 * 60 + 665) }, Rule.duty_7_days, 7),
    (Limits { ..off, duty_14_days: :at_most(70 * 60 + 665) }, Rule.duty_14_days, 14),
    (Limits { ..off, duty_28_days: :at_most(140 * 60 + 665) }, Rule.duty_28_days, 28),
    (Limits { ..off, flying_28_days: :at_most(70 * 60 + 525) }, Rule.flying_28_days, 28),
    (Limits { ..off, flying_365_days: :at_most(800 * 60 + 525) }, Rule.flying_365_days, 365),
  )

  // Each duty takes a whole day with its rest, so the gap to the last is 10 minutes too long.
  fresh = duty(800, hours([0; 5]))
  margins = check_line(List.filled(days + 1, fresh) + [duty(rest: 10 + 1440)], limits)
  expect margins.verdict(0) == :spare(160, :duty_period)
  expect margins.verdict(1) == :knock_on(35, rule, days + 1)
  expect margins.verdict(2) == :knock_on(25, rule, days + 1)
}

test "only a delay in the air adds to the next day's flying" {
  duties = [duty(), duty(recent: well_flown)]
  expect words(check_line(duties))[0] == "25 min spare (flight time in 28 days of duty 1)"
  expect words(check_line(duties, Limits { ..example_limits(), delay_spent: :at_the_gate }))
    == ["160 min spare (duty period)", "160 min spare (duty period)"]
}

test "a duty that isn't acceptable keeps its verdict, and those after it still set limits" {
  (rest, verdict) = each((none, "rest unknown"), (some(590), "illegal by 10 min (minimum rest)"))
  margins = check_line([duty(), duty(rest), duty(recent: busy)])
  expect words(margins)
    == ["50 min spare (duty in 7 days of duty 2)", verdict, "50 min spare (duty in 7 days)"]
  expect margins.standby(51) == [1, 0, 2]
}

test "in a gap, an unknown rest counts as 0, and a longer one than four weeks as four weeks" {
  expect check_line([duty(), duty(rest: none), duty(10_080 - 640 + 7, busy)]).verdict(0)
    == :knock_on(57, :duty_7_days, 2)
  flown = duty(1 << 56, well_flown)
  expect check_line([duty(), flown]).verdict(0) == :knock_on(25, :flying_28_days, 1)
}

test "of later duties that tie the earliest decides, and then the first rule" {
  expect words(check_line([duty(), duty(650, busy)]))[0] == "50 min spare (minimum rest of duty 1)"
  flown = duty(recent: Recent { ..steady, flying_28_days: 5450 })
  expect words(check_line([duty(), flown, duty(recent: busy)]))[0]
    == "50 min spare (flight time in 28 days of duty 1)"
}
