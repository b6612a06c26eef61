import ./samples { fresh }

fn duty_of(times: [(Minutes, Minutes)]) -> Duty {
  Duty(360, times.map(((departs, arrives)) => Flight { departs, arrives }), 720, fresh)
}

test "the period runs to the last arrival, and time on the ground isn't flying" {
  duty = duty_of([(60, 150), (190, 280), (280, 300)])
  expect (duty.flight_count, duty.period, duty.flying) == (3, 300, 200)
}

test "flights that one crew couldn't fly are refused" {
  expect duty_of([]) fails :no_flights
  expect duty_of([(60, 60)]) fails :takes_no_time(0)
  expect duty_of([(60, 90), (200, 100)]) fails :takes_no_time(1)
  expect duty_of([(60, 150), (149, 200)]) fails :departs_too_early(1)
  expect duty_of([(200, 300), (60, 150)]) fails :departs_too_early(1)
}

test "a refusal names the flight" {
  expect "{BadDuty.no_flights}" == "a duty needs at least one flight"
  expect "{BadDuty.takes_no_time(0)}" == "flights[0] doesn't arrive after it departs"
  expect "{BadDuty.departs_too_early(2)}" == "flights[2] departs before the one ahead of it arrives"
}

test "hours are refused for the first window that has more than the next" {
  (week, fortnight, month) = (each(0..3), each(0..3), each(0..3))
  (flown_in_month, flown_in_year) = (each(0, 1, four_weeks), each(0, 1, four_weeks - 1, leap_year))
  recent = Recent {
    duty_7_days: week,
    duty_14_days: fortnight,
    duty_28_days: month,
    flying_28_days: flown_in_month,
    flying_365_days: flown_in_year,
  }

  flights = [Flight { departs: 0, arrives: 1 }]
  rest: Size? = each(none, some(720))
  if week > fortnight {
    expect Duty(0, flights, rest, recent) fails :contradictory_hours(:duty_7_and_14_days)
  } else if fortnight > month {
    expect Duty(0, flights, rest, recent) fails :contradictory_hours(:duty_14_and_28_days)
  } else if flown_in_month > flown_in_year {
    expect Duty(0, flights, rest, recent) fails :contradictory_hours(:flying_28_and_365_days)
  } else {
    expect Duty(0, flights, rest, recent).recent == recent
  }
}

test "a fault in the flights comes before one in the hours" {
  recent = Recent { ..fresh, duty_7_days: 1 }
  first = Flight { departs: 60, arrives: 150 }
  expect Duty(0, [first, Flight { departs: 200, arrives: 200 }], 720, recent) fails :takes_no_time(
    1
  )
  expect Duty(0, [first, first], 720, recent) fails :departs_too_early(1)
}

test "the longest duty, with the most flights, is accepted" {
  duty = duty_of(List.filled_by(four_weeks, at => (at, at + 1)))
  expect (duty.flight_count, duty.period, duty.flying) == (four_weeks, four_weeks, four_weeks)
}
