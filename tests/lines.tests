// Lines of copies of duty 0 of README.md's example, which alone has 160 minutes to spare.

import crew_margins { BadLine, Duty, Recent, Roster }
import ./example { flights, hours }

const steady = hours([30, 70, 140, 70, 800])

fn duty(rest: Size? = 14 * 60, recent: Recent = steady, start: Int = 8 * 60) -> Duty {
  Duty(start, flights, rest, recent)
}

fn refusal(edit roster: Roster, positions: [Size]) -> Text {
  roster.add_line(positions) catch BadLine(fault) { return "{fault}" }
  "accepted"
}

test "a refusal names the first position at fault, and changes nothing" {
  var roster = Roster.of(List.filled(4, duty()))
  roster.add_line([0, 1])
  expect roster.add_line([2, 3, 2]) fails :given_twice(2)
  expect roster.add_line([2, 1, 4]) fails :already_in_a_line(1)
  expect roster.add_line([2, 4, 1]) fails :past_the_end(4)
  expect refusal(edit roster, [2, 3, 2]) == "position 2 is given twice"
  expect refusal(edit roster, [2, 1, 4]) == "position 1 is already in a line"
  expect refusal(edit roster, [2, 4, 1]) == "position 4 is past the roster's end"
  expect roster.add_line([3, 2]) succeeds
}

test "a line may have no duties, or one" {
  var roster = Roster()
  expect roster.add_line([]) succeeds
  expect roster.add_line([0]) fails :past_the_end(0)
  roster.add(duty())
  expect roster.add_line([0]) succeeds
  expect roster.add_line([0]) fails :already_in_a_line(0)
}

test "any of a line's positions dissolves all of it, and no other line" {
  var roster = Roster.of(List.filled(6, duty()))
  roster.add_line([4, 0, 2])
  roster.add_line([1, 3])
  roster.dissolve_line(5)
  expect roster.add_line([2]) fails :already_in_a_line(2)
  roster.dissolve_line(each(0, 2, 4))
  expect roster.add_line([0, 2, 4, 5, 3]) fails :already_in_a_line(3)
  expect roster.add_line([0, 2, 4, 5]) succeeds
}
