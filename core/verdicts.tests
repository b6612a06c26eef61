import ./duties { Recent }
import ./samples { fresh, sample_duty, usual_limits, worked_this_week }
import ./tables { Band, Table }

fn usual(duty: Duty) -> Verdict { Verdict.of(duty, usual_limits()) }

fn after(recent: Recent) -> Verdict { usual(sample_duty(recent: recent)) }

fn with_flight_limit(minutes: Int) -> Limits {
  Limits {
    ..usual_limits(),
    flight_time: :at_most(Table([Band { from: 0, limits: [minutes, minutes] }], :forbid)),
  }
}

test "the duty period's limit goes by the start and the number of flights" {
  expect usual(sample_duty()) == :spare(170, :duty_period)
  expect usual(sample_duty(flight_count: 3)) == :spare(150, :duty_period)
  expect usual(sample_duty(start: 120)) == :spare(30, :duty_period)
}

test "a limit may be reached, but not passed" {
  expect usual(sample_duty(period: 770)) == :spare(0, :duty_period)
  expect usual(sample_duty(period: 771)) == :over(1, :duty_period)
}

test "a short rest shortens the duty, and a long one doesn't lengthen it" {
  expect usual(sample_duty(rest: 1_000_000)) == :spare(170, :duty_period)
  expect usual(sample_duty(rest: 719)) == :spare(169, :duty_period)
  expect usual(sample_duty(rest: 600)) == :spare(50, :duty_period)
  expect usual(sample_duty(rest: 599)) == :over(1, :minimum_rest)
  expect usual(sample_duty(rest: 0)) == :over(600, :minimum_rest)
}

test "each rolling limit can decide" {
  expect after(worked_this_week(2960)) == :spare(10, :duty_7_days)
  expect after(Recent { ..fresh, duty_14_days: 5950, duty_28_days: 5950 })
    == :spare(20, :duty_14_days)
  expect after(Recent { ..fresh, duty_28_days: 10_800 }) == :over(30, :duty_28_days)
  expect after(Recent { ..fresh, flying_28_days: 5760, flying_365_days: 5760 })
    == :spare(40, :flying_28_days)
  expect after(Recent { ..fresh, flying_365_days: 83_750 }) == :spare(50, :flying_365_days)
}

test "a limit that the airline doesn't have never decides" {
  limits = Limits {
    ..usual_limits(),
    flight_time: :no_limit,
    duty_7_days: :no_limit,
    duty_14_days: :no_limit,
  }

  duty = sample_duty(recent: worked_this_week(10_000))
  expect Verdict.of(duty, limits) == :spare(170, :duty_period)
}

test "a delay at the gate adds no flight time, but too much flying is still illegal" {
  duty = sample_duty()
  expect Verdict.of(duty, with_flight_limit(200)) == :spare(0, :flight_time)
  expect Verdict.of(duty, Limits { ..with_flight_limit(200), delay_spent: :at_the_gate })
    == :spare(170, :duty_period)
  expect Verdict.of(duty, Limits { ..with_flight_limit(199), delay_spent: :at_the_gate })
    == :over(1, :flight_time)
}

test "of rules that tie, the first decides" {
  expect Verdict.of(sample_duty(), with_flight_limit(370)) == :spare(170, :duty_period)
  full_fortnight = Recent { ..fresh, duty_14_days: 5970, duty_28_days: 5970 }
  expect after(Recent { ..full_fortnight, flying_28_days: 5800, flying_365_days: 5800 })
    == :spare(0, :duty_14_days)
  expect usual(sample_duty(period: 650, rest: 590)) == :over(10, :minimum_rest)
}

test "of several broken rules, the worst is reported" {
  expect usual(sample_duty(period: 651, rest: 590)) == :over(11, :duty_period)
}

test "either table can forbid a number of flights" {
  expect usual(sample_duty(flight_count: 4)) == :too_many_flights
  expect Verdict.of(sample_duty(flight_count: 3), with_flight_limit(540)) == :too_many_flights
}

test "an unknown rest is never acceptable, even where no rest is required" {
  lax = Limits { ..usual_limits(), minimum_rest: 0, full_rest: 0 }
  expect Verdict.of(sample_duty(rest: 0), lax) == :spare(170, :duty_period)
  expect Verdict.of(sample_duty(rest: none), lax) == :rest_unknown
  expect usual(sample_duty(flight_count: 4, rest: none)) == :rest_unknown
}

test "only spare minutes absorb a delay" {
  expect Verdict.spare(15, :duty_period).absorbs(15)
  expect not Verdict.spare(15, :duty_period).absorbs(16)
  expect Verdict.knock_on(15, :minimum_rest, 99).absorbs(15)
  expect not Verdict.knock_on(15, :minimum_rest, 99).absorbs(16)
  expect not each(Verdict.over(1, :duty_period), :too_many_flights, :rest_unknown).absorbs(0)
}

test "a verdict reads as words" {
  expect "{Verdict.spare(15, :duty_7_days)}" == "15 min spare (duty in 7 days)"
  expect "{Verdict.knock_on(90, :minimum_rest, 1)}" == "90 min spare (minimum rest of duty 1)"
  expect "{Verdict.over(5, :minimum_rest)}" == "illegal by 5 min (minimum rest)"
  expect "{Verdict.too_many_flights}, {Verdict.rest_unknown}" == "too many flights, rest unknown"
}

test "each rule goes by its own name" {
  expect Rule.minimum_rest.title == "minimum rest"
  expect Rule.duty_period.title == "duty period"
  expect Rule.flight_time.title == "flight time"
  expect Rule.duty_7_days.title == "duty in 7 days"
  expect Rule.duty_14_days.title == "duty in 14 days"
  expect Rule.duty_28_days.title == "duty in 28 days"
  expect Rule.flying_28_days.title == "flight time in 28 days"
  expect Rule.flying_365_days.title == "flight time in 365 days"
}
