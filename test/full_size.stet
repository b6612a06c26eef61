// Checks a roster of the size that planners have, in a built program, where the vector instructions
// are real.

import crew_margins { Band, DelaySpent, Duty, Flight, Limits, Recent, Roster, Rule, Table, Verdict }
import random
import ../demo/airline { hour }
import ../demo/windows
import ./standby

// This leaves the last block part full.
const duty_count = 900_001

const four_weeks = 28 * 24 * hour
const leap_year = 366 * 24 * hour

fn compare(duties: [Duty], roster: Roster, limits: Limits) {
  verdicts = duties.map(duty => Verdict.of(duty, limits))
  margins = roster.check(limits)
  if margins.size() != duties.size { panic("there are {margins.size()} verdicts") }
  for at, verdict in verdicts {
    if margins.verdict(at) != verdict { panic("duty {at} is {margins.verdict(at)}, not {verdict}") }
  }

  standby.compare_lists(margins, [0, 45, 240, 241, 10_000])
}

// The widest table that a duty can reach the end of, in which each column has its own limit.
fn compare_widest_table(limits: Limits, recent: Recent) {
  columns = four_weeks
  flights = List.filled_by(columns, at => Flight { departs: at, arrives: at + 1 })
  counts = [1, 15, 16, 17, 255, 256, 4095, 4096, 32_767, 32_768, columns - 1, columns]
  duties = counts.map(count => Duty(count % 1440, flights[..count], 720, recent))
  day = Band { from: 6 * hour, limits: List.filled_by(columns, at => columns - at) }
  night = Band { from: 18 * hour, limits: List.filled_by(columns - 1, at => at / 2) }
  compare(duties, Roster.of(duties), Limits { ..limits, duty_period: Table([day, night], :forbid) })
}

// Draws a number of any width up to that of `most`.
fn figure(edit rng: random.Rng, most: Size) -> Int { rng.between(0, most) >> rng.below(8) }

fn extreme_duty(edit rng: random.Rng) -> Duty {
  departs = figure(edit rng, four_weeks - 1)
  arrives = departs + 1 + figure(edit rng, four_weeks - 1 - departs)
  drawn = Recent {
    duty_7_days: figure(edit rng, four_weeks),
    duty_14_days: figure(edit rng, four_weeks),
    duty_28_days: figure(edit rng, four_weeks),
    flying_28_days: figure(edit rng, four_weeks),
    flying_365_days: figure(edit rng, leap_year),
  }

  recent = windows.reconcile(edit rng, drawn)
  Duty(rng.below(1440), [Flight { departs, arrives }], figure(edit rng, leap_year), recent)
}

// Figures from the whole of their ranges, under limits so high that the largest ones decide. A
// shorter window has a lower limit, or it could only decide by tying with a longer one.
fn compare_whole_ranges(delay_spent: DelaySpent) {
  limits = Limits {
    duty_period: Table([Band { from: 0, limits: [39_000] }], :forbid),
    flight_time: :at_most(Table([Band { from: 0, limits: [30_000] }], :forbid)),
    minimum_rest: 500,
    full_rest: 20_000,
    after_landing: 20,
    duty_7_days: :at_most(38_000),
    duty_14_days: :at_most(39_000),
    duty_28_days: :at_most(40_000),
    flying_28_days: :at_most(40_000),
    flying_365_days: :at_most(500_000),
    delay_spent,
  }

  var rng = random.new(1)
  duties = List.filled_by(150_000, _ => extreme_duty(edit rng))
  compare(duties, Roster.of(duties), limits)
  compare(duties, Roster.of(duties), Limits { ..limits, discretion: 1440 })
  for rule in Rule.all {
    if not duties.any(duty => Verdict.of(duty, limits) is :over(_, worst) and worst == rule) {
      panic("no duty's worst breach is of {rule.title}")
    }
  }
}

fn main() {
  // The year's hours alone put most duties days away from their limit, on either side.
  year_only = Limits {
    ..airline.limits(),
    duty_period: Table([Band { from: 0, limits: [four_weeks] }], :use_last_column),
    flight_time: :no_limit,
    duty_7_days: :no_limit,
    duty_14_days: :no_limit,
    duty_28_days: :no_limit,
    flying_28_days: :no_limit,
    flying_365_days: :at_most(750 * hour),
  }

  duties = airline.duties(duty_count)
  roster = Roster.of(duties)
  for delay_spent in DelaySpent.all {
    compare(duties, roster, Limits { ..airline.limits(), delay_spent })
    compare(duties, roster, Limits { ..airline.limits(), delay_spent, discretion: 2 * hour })
    compare(duties, roster, Limits { ..year_only, delay_spent })
    compare_whole_ranges(delay_spent)
  }

  // Margins of over four weeks.
  compare(duties, roster, Limits { ..year_only, flying_365_days: :no_limit, discretion: 1440 })

  // The same duties, added one at a time, and then some of them changed.
  var changed = copy duties, grown = Roster()
  for duty in duties { grown.add(duty) }
  for at in 0..duty_count by 997 {
    recent = windows.lower_shorter(Recent { ..duties[at].recent, flying_365_days: at / 2 })
    changed[at] = Duty(at % 1440, [Flight { departs: 0, arrives: 1 + at % 3000 }], 720, recent)
    grown.replace(at, changed[at])
  }

  compare(changed, grown, airline.limits())

  compare_widest_table(Limits { ..year_only, flying_365_days: :no_limit }, duties[0].recent)

  // Whole pages of duties that all tie.
  alike = List.filled(2 << 16, duties[0])
  compare(alike, Roster.of(alike), airline.limits())
  compare(alike, Roster.of(alike), Limits { ..year_only, flying_365_days: :at_most(0) })
}
