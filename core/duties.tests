import ./samples { fresh }

fn duty_of(times: [(Minutes, Minutes)]) -> Duty {
  Duty(360, times.map(((departs, arrives)) => Flight { departs, arrives }), 720, fresh)
}

test "the period runs to the last arrival, and time on the ground isn't flying" {
  duty = duty_of([(60, 150), (190, 280), (280, 300)])
  expect (duty.flight_count, duty.period, duty.flying) == (3, 300, 200)
}

test "flights that one crew couldn't fly are refused" {
  expect duty_of([]) fails :no_flights
  expect duty_of([(60, 60)]) fails :takes_no_time(0)
  expect duty_of([(60, 90), (200, 100)]) fails :takes_no_time(1)
  expect duty_of([(60, 150), (149, 200)]) fails :departs_too_early(1)
  expect duty_of([(200, 300), (60, 150)]) fails :departs_too_early(1)
}

test "a refusal names the flight" {
  expect "{BadDuty.no_flights}" == "a duty needs at least one flight"
  expect "{BadDuty.takes_no_time(0)}" == "flights[0] doesn't arrive after it departs"
  expect "{BadDuty.departs_too_early(2)}" == "flights[2] departs before the one ahead of it arrives"
}

test "the longest duty, with the most flights, is accepted" {
  duty = duty_of(List.filled_by(four_weeks, at => (at, at + 1)))
  expect (duty.flight_count, duty.period, duty.flying) == (four_weeks, four_weeks, four_weeks)
}
