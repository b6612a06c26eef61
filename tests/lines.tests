// Lines of copies of duty 0 of README.md's example, which alone has 160 minutes to spare.

import crew_margins { BadLine, Duty, Limits, Margins, Recent, Roster }
import ./example { example_limits, flights, hours }

const steady = hours([30, 70, 140, 70, 800])

fn duty(rest: Size? = 14 * 60, recent: Recent = steady, start: Int = 8 * 60) -> Duty {
  Duty(start, flights, rest, recent)
}

fn refusal(edit roster: Roster, positions: [Size]) -> Text {
  roster.add_line(positions) catch BadLine(fault) { return "{fault}" }
  "accepted"
}

test "a refusal names the first position at fault, and changes nothing" {
  var roster = Roster.of(List.filled(4, duty()))
  roster.add_line([0, 1])
  expect roster.add_line([2, 3, 2]) fails :given_twice(2)
  expect roster.add_line([2, 1, 4]) fails :already_in_a_line(1)
  expect roster.add_line([2, 4, 1]) fails :past_the_end(4)
  expect refusal(edit roster, [2, 3, 2]) == "position 2 is given twice"
  expect refusal(edit roster, [2, 1, 4]) == "position 1 is already in a line"
  expect refusal(edit roster, [2, 4, 1]) == "position 4 is past the roster's end"
  expect roster.add_line([3, 2]) succeeds
}

test "a line may have no duties, or one" {
  var roster = Roster()
  expect roster.add_line([]) succeeds
  expect roster.add_line([0]) fails :past_the_end(0)
  roster.add(duty())
  expect roster.add_line([0]) succeeds
  expect roster.add_line([0]) fails :already_in_a_line(0)
}

test "any of a line's positions dissolves all of it, and no other line" {
  var roster = Roster.of(List.filled(6, duty()))
  roster.add_line([4, 0, 2])
  roster.add_line([1, 3])
  roster.dissolve_line(5)
  expect roster.add_line([2]) fails :already_in_a_line(2)
  roster.dissolve_line(each(0, 2, 4))
  expect roster.add_line([0, 2, 4, 5, 3]) fails :already_in_a_line(3)
  expect roster.add_line([0, 2, 4, 5]) succeeds
}

// Checks the duties as one line, in the roster's order.
fn check_line(duties: [Duty], limits: Limits = example_limits()) -> Margins {
  var roster = Roster.of(duties)
  roster.add_line(List.filled_by(duties.size, at => at))
  roster.check(limits)
}

fn words(margins: Margins) -> List<Text> {
  List.filled_by(margins.size(), at => "{margins.verdict(at)}")
}

test "a delay can break the next duty's minimum rest" {
  margins = check_line([duty(), duty(rest: 690)])
  expect words(margins) == ["90 min spare (minimum rest of duty 1)", "130 min spare (duty period)"]
  expect margins.verdict(0) == :knock_on(90, :minimum_rest, 1)
  expect margins.standby(90) == []
  expect margins.standby(91) == [0]
  expect margins.standby(131) == [0, 1]
}

test "a line goes by its own order, and a verdict names a position in the roster" {
  var roster = Roster.of([duty(), duty(rest: 690)])
  roster.add_line([1, 0])
  expect words(roster.check(example_limits()))
    == ["160 min spare (duty period)", "130 min spare (duty period)"]

  roster.add(duty())
  roster.dissolve_line(0)
  roster.add_line([0, 2, 1])
  expect roster.check(example_limits()).verdict(2) == :knock_on(90, :minimum_rest, 1)
  roster.dissolve_line(0)
  roster.add_line([1])
  expect roster.check(example_limits()).standby(130) == []
}

test "a delay can break the next duty's period, through the shortfall from a full rest" {
  expect words(check_line([duty(), duty(rest: 730, start: 18 * 60)]))
    == ["50 min spare (duty period of duty 1)", "40 min spare (duty period)"]
}

test "a rest below 0 breaks even a minimum of 0" {
  lax = Limits { ..example_limits(), minimum_rest: 0, full_rest: 0 }
  rest = each(0, 30)
  expect check_line([duty(), duty(rest: rest)], lax).verdict(0) == :knock_on(rest, :minimum_rest, 1)
}

test "a rest of over four weeks counts as four weeks" {
  strict = Limits { ..example_limits(), minimum_rest: 28 * 1440 - 5 }
  rested = duty(rest: each(28 * 1440, 28 * 1440 + 1, 1 << 56))
  expect check_line([rested, rested], strict).verdict(0) == :knock_on(5, :minimum_rest, 1)
}

test "only the next duty's rest shrinks, even if that duty sets no limit" {
  margins = check_line([duty(), duty(rest: each(none, some(590), some(840))), duty(rest: 690)])
  expect margins.verdict(0) == :spare(160, :duty_period)
}

test "in a tie, a duty's own limits decide" {
  expect words(check_line([duty(), duty(rest: 760)]))[0] == "160 min spare (duty period)"
  expect words(check_line([duty(), duty(rest: 759)]))[0] == "159 min spare (minimum rest of duty 1)"
}

test "a replaced duty keeps its place in its line, and an earlier check stays as it was" {
  var roster = Roster.of([duty(), duty(rest: 690)])
  roster.add_line([0, 1])
  first = roster.check(example_limits())
  roster.replace(1, duty(rest: 645))
  expect words(roster.check(example_limits()))[0] == "45 min spare (minimum rest of duty 1)"
  roster.dissolve_line(1)
  expect words(roster.check(example_limits()))[0] == "160 min spare (duty period)"
  expect words(first)[0] == "90 min spare (minimum rest of duty 1)"
}
