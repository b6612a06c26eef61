import ./codes { encode }
import ./duties { Duty, Flight, Recent, four_weeks, leap_year }
import ./keys { Key, minutes_of, rest_unknown, too_many_flights, unpack }
import ./limits { Limits }
import ./rosters { Roster }
import ./samples { fresh, sample_duty, usual_limits, worked_this_week }
import ./tables { Band, Table }

test "the standby list is worst first, and ties keep the roster's order" {
  margins = Roster.of([
    sample_duty(),                                // 170 spare
    sample_duty(recent: worked_this_week(2950)),  // 20 spare
    sample_duty(period: 775),                     // 5 over
    sample_duty(period: 750),                     // 20 spare, by a rule that comes earlier
    sample_duty(flight_count: 4),
    sample_duty(rest: 500),  // 100 over
    sample_duty(rest: none),
    sample_duty(period: 770),  // 0 spare
  ]).check(usual_limits())

  expect margins.standby(0) == [6, 4, 5, 2]
  expect margins.standby(20) == [6, 4, 5, 2, 7]
  expect margins.standby(21) == [6, 4, 5, 2, 7, 1, 3]
  expect margins.standby(1 << 56) == [6, 4, 5, 2, 7, 1, 3, 0]
}

test "an empty roster needs no standby" {
  expect Roster().check(usual_limits()).standby(60).is_empty()
}

test "the longest margin and the worst breach that there can be are ranked too" {
  limits = Limits {
    ..usual_limits(),
    duty_period: Table([Band { from: 0, limits: [four_weeks] }], :forbid),
    flight_time: :no_limit,
    duty_7_days: :no_limit,
    duty_14_days: :no_limit,
    duty_28_days: :no_limit,
    flying_28_days: :no_limit,
    flying_365_days: :at_most(0),
    delay_spent: :at_the_gate,
  }

  spent = Recent { ..fresh, flying_365_days: leap_year }
  worst = Duty(0, [Flight { departs: 0, arrives: four_weeks }], 720, spent)
  best = Duty(0, [Flight { departs: 0, arrives: 1 }], 720, fresh)
  roster = Roster.of([worst, best, sample_duty(), sample_duty(rest: none)])

  strict = roster.check(limits)
  expect strict.verdict(0) == :over(leap_year + four_weeks, :flying_365_days)
  expect strict.standby(0) == [3, 2, 0, 1]

  lax = roster.check(Limits { ..limits, flying_365_days: :no_limit })
  expect lax.standby(four_weeks - 1) == [3, 2, 0]
  expect lax.standby(four_weeks) == [3, 2, 0, 1]
}

// With this as the only limit, a duty that's a minute long has `spare` minutes to spare.
fn year_only() -> Limits {
  Limits {
    ..usual_limits(),
    duty_period: Table([Band { from: 0, limits: [four_weeks] }], :forbid),
    flight_time: :no_limit,
    duty_7_days: :no_limit,
    duty_14_days: :no_limit,
    duty_28_days: :no_limit,
    flying_28_days: :no_limit,
    flying_365_days: :at_most(100_001),
  }
}

fn with_spare(spare: Int) -> Duty {
  recent = Recent { ..fresh, flying_365_days: 100_000 - spare }
  Duty(0, [Flight { departs: 0, arrives: 1 }], 720, recent)
}

test "minutes are exact and in order at the ends of what a code holds and of what a check ranks" {
  edge = each(-6142, ranked_delay, 2047)
  spares = List.filled_by(40, at => edge + (at * 7) % 9 - 4)
  margins = Roster.of(spares.map(spare => with_spare(spare))).check(year_only())
  for at, spare in spares {
    expect margins.verdict(at)
      == if spare < 0 { :over(-spare, :flying_365_days) } else { :spare(spare, :flying_365_days) }
  }

  ranked = List.filled_by(spares.size, at => at).sorted_by(at => spares[at])
  delay = max(edge, 5) + each(-5..=5)
  expect margins.standby(delay) == ranked.filter(at => spares[at] < delay)
}

test "a knock-on ranks with the other margins, whether or not its minutes fit in a code" {
  minutes = each(1, ranked_delay, 2046, 2047, 2048, 30_000)
  own = [minutes, 40_000, minutes, minutes - 1].map(spare => with_spare(spare))
  margins = Roster.of(own)
    .check(year_only())
    .with_knock_ons([KnockOn { position: 1, minutes, rule: :duty_7_days, later: 0 }])

  expect margins.verdict(0) == :spare(minutes, :flying_365_days)
  expect margins.verdict(1) == :knock_on(minutes, :duty_7_days, 0)
  expect margins.verdict(2) == :spare(minutes, :flying_365_days)
  expect margins.standby(minutes) == [3]
  expect margins.standby(minutes + 1) == [3, 0, 1, 2]
}

fn margins_of(keys: [Key]) -> Margins {
  sheets =
    keys.chunks(page_size).map(page => { Sheet.of(page.map(key => u16(encode(key))), copy page) })

  Margins { sheets, count: keys.size, ranking: Ranking.of(sheets, ranked_delay) }
}

test "verdicts without minutes tie, whatever rule their keys end in" {
  key = each(i32(rest_unknown), i32(too_many_flights))
  expect margins_of([key + 7, key]).standby(0) == [0, 1]
}

test "any keys are read back and ranked" (keys: List<Key>, delay: Size) {
  margins = margins_of(keys)
  for at, key in keys { expect margins.verdict(at) == unpack(key) }
  ranked = List.filled_by(keys.size, at => at).sorted_by(at => minutes_of(keys[at]))
  expect margins.standby(delay) == ranked.filter(at => not unpack(keys[at]).absorbs(delay))
}
