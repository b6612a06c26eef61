import ./blocks { lanes }
import ./duties { Flight, Minutes, Recent, four_weeks, leap_year }
import ./limits { Limit }
import ./samples { fresh, sample_duty, usual_limits, worked_this_week }
import ./tables { Band, Table }
import ./verdicts { Verdict }

test "a duty whose rest becomes unknown loses its margin, in any lane" {
  var roster = Roster.of(List.filled(2 * lanes + 1, sample_duty()))
  position = each(0..=2 * lanes)
  before = roster.check(usual_limits())
  roster.replace(position, sample_duty(rest: none))
  expect roster.check(usual_limits()).verdict(position) == :rest_unknown
  expect before.verdict(position) == :spare(170, :duty_period)
}

test "a figure that needs its top bits can come and go, in any lane" {
  var duties = List.filled(3 * lanes, sample_duty()), roster = Roster.of(duties)
  position = each(0..3 * lanes)
  tired = sample_duty(recent: worked_this_week(1 << 14))
  for duty in [tired, sample_duty()] {
    duties[position] = duty
    roster.replace(position, duty)
    margins = roster.check(usual_limits())
    for at, other in duties {
      expect margins.verdict(at) == Verdict.of(other, usual_limits())
    }
  }
}

test "duties are added and replaced on both sides of a page's end" {
  var roster = Roster()
  for _ in 0..page_size - 1 { roster.add(sample_duty()) }
  for period in [701, 702, 703] { roster.add(sample_duty(period: period)) }
  roster.replace(page_size, sample_duty(rest: none))
  margins = roster.check(usual_limits())
  expect margins.size() == page_size + 2
  expect margins.verdict(0) == :spare(170, :duty_period)
  expect margins.verdict(page_size - 1) == :spare(69, :duty_period)
  expect margins.verdict(page_size) == :rest_unknown
  expect margins.verdict(page_size + 1) == :spare(67, :duty_period)
}

test "a rest is neither unknown nor short for being at the edge of 16 bits" {
  limits = Limits { ..usual_limits(), minimum_rest: four_weeks, full_rest: four_weeks }
  duty = sample_duty(rest: each(four_weeks, 65_534, 65_535, 65_536, 1 << 56))
  expect Roster.of([duty]).check(limits).verdict(0) == :spare(170, :duty_period)
}

test "the ends of every range give the same verdicts as a single duty" {
  most = each(0, four_weeks)
  cap: Limit<Minutes> = each(:no_limit, :at_most(most))
  hours = Table([Band { from: 0, limits: [most] }], :use_last_column)
  limits = Limits {
    duty_period: hours,
    flight_time: if cap is :no_limit { :no_limit } else { :at_most(hours) },
    minimum_rest: each(0, four_weeks),
    full_rest: each(0, four_weeks),
    after_landing: each(0, four_weeks),
    duty_7_days: cap,
    duty_14_days: cap,
    duty_28_days: cap,
    flying_28_days: cap,
    flying_365_days: if cap is :no_limit { :no_limit } else { :at_most(most) },
    delay_spent: each(:at_the_gate, :in_the_air),
  }

  spent = Recent {
    duty_7_days: four_weeks,
    duty_14_days: four_weeks,
    duty_28_days: four_weeks,
    flying_28_days: four_weeks,
    flying_365_days: leap_year,
  }

  var duties = List<Duty>()
  for arrives in [1, four_weeks] {
    for rest in [0, four_weeks] {
      for recent in [fresh, spent] {
        duties.push(Duty(1439, [Flight { departs: 0, arrives }], rest, recent))
      }
    }
  }

  margins = Roster.of(duties).check(limits)
  for at, duty in duties { expect margins.verdict(at) == Verdict.of(duty, limits) }
}
