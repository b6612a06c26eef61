// Copies of duty 0 of README.md's example, which has 160 minutes to spare with no discretion.

import crew_margins { Band, Discretion, Duty, Flight, Limits, Recent, Roster, Table, Verdict }
import ./helpers { check_line, duty, example_limits, judge, landing_later, steady, words }

fn extended(discretion: Discretion = 120) -> Limits { Limits { ..example_limits(), discretion } }

fn flat_table(minutes: Int) -> Table {
  Table([Band { from: 0, limits: [minutes] }], :use_last_column)
}

test "a discretion is from 0 to a day" {
  expect Discretion.of(each(0, 1440)) is not none
  expect Discretion.of(each(-1, 1441)) is none
}

test "margins and standby lists count the discretion, which is 0 unless given" {
  roster = Roster.of([duty(), duty(start: 18 * 60), duty(rest: none)])
  margins = roster.check(extended())
  expect words(margins)
    == ["280 min spare (duty period)", "160 min spare (duty period)", "rest unknown"]
  expect margins.standby(160) == [2]
  expect margins.standby(161) == [2, 1]
  expect margins.standby(281) == [2, 1, 0]
  expect words(roster.check(each(extended(0), example_limits())))
    == ["160 min spare (duty period)", "40 min spare (duty period)", "rest unknown"]
}

test "a short rest still comes off an extended period" {
  expect judge(duty(rest: 690), extended()) == "250 min spare (duty period)"
  expect judge(duty(rest: 700, start: 18 * 60), extended()) == "140 min spare (duty period)"
}

fn after_week_of(duty_7_days: Int) -> Duty { duty(recent: Recent { ..steady, duty_7_days }) }

test "a discretion extends no rolling limit, and the duty period wins a tie" {
  expect judge(after_week_of(2910), extended()) == "50 min spare (duty in 7 days)"
  expect judge(after_week_of(2681), extended()) == "279 min spare (duty in 7 days)"
  expect judge(after_week_of(2680), extended()) == "280 min spare (duty period)"
}

test "a discretion doesn't extend flight time" {
  limits = Limits { ..extended(), flight_time: :at_most(flat_table(700)) }
  expect judge(duty(), limits) == "200 min spare (flight time)"
  expect judge(duty(), Limits { ..limits, delay_spent: :at_the_gate })
    == "280 min spare (duty period)"
}

test "a duty that's illegal as planned stays so, by as many minutes" {
  expect judge(duty(rest: 680, start: 18 * 60), extended()) == "120 min spare (duty period)"
  expect judge(duty(rest: 679, start: 18 * 60), extended()) == "illegal by 1 min (duty period)"
  expect judge(duty(rest: 590, start: 18 * 60), extended()) == "illegal by 90 min (duty period)"
  expect judge(duty(rest: 599), extended()) == "illegal by 1 min (minimum rest)"

  excess = each(1, 120, 121)
  expect judge(duty(), Limits { ..extended(), duty_period: flat_table(620 - excess) })
    == "illegal by {excess} min (duty period)"
}

test "a delay that's written into the flights counts as the plan" {
  expect Verdict.of(duty(), extended()).absorbs(200)
  expect judge(landing_later(200), extended()) == "illegal by 40 min (duty period)"
}

test "the extra minutes come off the next duty's rest" {
  margins = check_line([duty(), duty()], extended())
  expect words(margins) == ["240 min spare (minimum rest of duty 1)", "280 min spare (duty period)"]
  expect margins.standby(240) == []
  expect margins.standby(241) == [0]
  expect words(check_line([duty(), duty()], extended(80)))
    == ["240 min spare (duty period)", "240 min spare (duty period)"]
}

test "only the late duty of a line gets the discretion" {
  expect words(check_line([duty(), duty(rest: 730, start: 18 * 60)], extended()))
    == ["50 min spare (duty period of duty 1)", "160 min spare (duty period)"]
}

test "a later duty that's too long as planned still sets no limit" {
  expect words(check_line([duty(), duty(rest: 679, start: 18 * 60)], extended()))
    == ["280 min spare (duty period)", "illegal by 1 min (duty period)"]
}

fn loosest_limits() -> Limits {
  Limits {
    ..extended(1440),
    duty_period: flat_table(40_320),
    duty_7_days: :no_limit,
    duty_28_days: :no_limit,
    flying_28_days: :no_limit,
    flying_365_days: :no_limit,
  }
}

test "a margin can be longer than four weeks" {
  expect judge(duty(), loosest_limits()) == "41140 min spare (duty period)"
  margins = Roster.of([duty()]).check(loosest_limits())
  expect margins.standby(41_140) == []
  expect margins.standby(41_141) == [0]

  shortest = Duty(0, [Flight { departs: 0, arrives: 1 }], 720, steady)
  expect judge(shortest, loosest_limits()) == "41759 min spare (duty period)"
}

// The next duty has no rest on record, or losing that would decide first.
test "a knock-on can be longer than four weeks" {
  limits = Limits { ..loosest_limits(), flying_365_days: :at_most(89_500) }
  fresh = duty(recent: Recent { ..steady, flying_365_days: 70 * 60 })
  expect words(check_line([fresh, duty(rest: none), duty()], limits)) == [
    "41000 min spare (flight time in 365 days of duty 1)",
    "rest unknown",
    "41000 min spare (flight time in 365 days)",
  ]
}
