// Checks lines of the size that planners have, in a built program, against a scan of every later
// duty that a delay could reach.

import crew_margins { DelaySpent, Duty, Flight, Limits, Recent, Roster, Rule, Verdict }
import ../demo/airline { hour }
import ./standby

const duty_count = 500_000
const day = 24 * hour

// Returns a duty with the same totals, and four weeks' rest if its own is unknown.
fn with_rest(duty: Duty) -> Duty {
  var flights = List.filled_by(duty.flight_count - 1, at => Flight { departs: at, arrives: at + 1 })
  flights.push(Flight { departs: duty.period - duty.flying + flights.size, arrives: duty.period })
  Duty(duty.start, flights, duty.rest else (28 * day), duty.recent)
}

fn scan(duties: [Duty], sets_limits: [Bool], line: [Size], late: Size, limits: Limits) -> Verdict {
  alone = Verdict.of(duties[line[late]], limits)
  :spare(own, _) = alone else return alone
  var verdict = alone, least = own, gap = 0
  for later in late + 1..line.size {
    duty = duties[line[later]]
    rest = min(duty.rest else 0, 28 * day)
    worked = duty.period + limits.after_landing
    gap += rest
    if gap > 365 * day + own { break }

    if sets_limits[line[later]] {
      span = duties[line[late]].period + limits.after_landing + gap + worked
      for rule in Rule.all {
        minutes = allowed(rule, duty, limits, rest, gap, span, later == late + 1) else continue
        if minutes < least {
          (verdict, least) = (:knock_on(minutes, rule, line[later]), minutes)
        }
      }
    }

    gap += worked
  }

  verdict
}

// The longest delay of an earlier duty that leaves this one within the rule.
fn allowed(
  rule: Rule,
  duty: Duty,
  limits: Limits,
  rest: Int,
  gap: Int,
  span: Int,
  is_next: Bool,
) -> Int? {
  recent = duty.recent
  worked = duty.period + limits.after_landing
  in_air = limits.delay_spent is :in_the_air
  (in_month, in_year) = (in_air or span > 28 * day, in_air or span > 365 * day)
  loses_rest = is_next and duty.rest is not none
  (days, room) = match rule {
    :minimum_rest if loses_rest => return rest - limits.minimum_rest
    :duty_period if loses_rest => {
      longest = try limits.duty_period.limit(duty.start, duty.flight_count)
      return longest - duty.period + rest - limits.full_rest
    }
    :duty_7_days if limits.duty_7_days is :at_most(most) => (7, most - recent.duty_7_days - worked)
    :duty_14_days if limits.duty_14_days is :at_most(most) =>
      (14, most - recent.duty_14_days - worked)
    :duty_28_days if limits.duty_28_days is :at_most(most) =>
      (28, most - recent.duty_28_days - worked)
    :flying_28_days if in_month and limits.flying_28_days is :at_most(most) =>
      (28, most - recent.flying_28_days - duty.flying)
    :flying_365_days if in_year and limits.flying_365_days is :at_most(most) =>
      (365, most - recent.flying_365_days - duty.flying)
    else => return none
  }

  room + max(gap - days * day, 0)
}

// Scans from every `step`th duty of each line.
fn compare(duties: [Duty], lines: [List<Size>], limits: Limits, step: Size) {
  margins = airline.with_lines(Roster.of(duties), lines).check(limits)
  sets_limits = duties.map(duty => Verdict.of(with_rest(duty), limits).absorbs(0))
  for line in lines {
    for late in 0..line.size by step {
      found = margins.verdict(line[late])
      verdict = scan(duties, sets_limits, line, late, limits)
      if found != verdict { panic("duty {line[late]} is {found}, not {verdict}") }
    }
  }

  standby.compare_lists(margins, [0, 90, 241])
}

// Duties of a minute with no rest between, so that the whole line fits in a year. A check that
// visited every pair would take many minutes.
fn compare_crowded_line(delay_spent: DelaySpent) {
  limits = Limits {
    ..airline.limits(),
    minimum_rest: 0,
    full_rest: 0,
    after_landing: 0,
    delay_spent,
  }

  duties = List.filled_by(duty_count, at => {
    recent = Recent {
      duty_7_days: 0,
      duty_14_days: 0,
      duty_28_days: 0,
      flying_28_days: 0,
      flying_365_days: 1000 * hour - 1 - (duty_count - at) / 10,
    }

    // Every other duty has no rest on record, and so no rest to lose.
    Duty(0, [Flight { departs: 0, arrives: 1 }], if at % 2 == 0 { 0 } else { none }, recent)
  })

  compare(duties, [List.filled_by(duty_count, at => at)], limits, 20_000)
}

fn main() {
  duties = airline.duties(duty_count)
  for delay_spent in DelaySpent.all {
    for discretion in [0, 2 * hour] {
      limits = Limits { ..airline.limits(), delay_spent, discretion }
      compare(duties, airline.lines(duty_count, 20), limits, 1)
      compare(duties, airline.lines(duty_count, duty_count), limits, 7)
    }

    compare_crowded_line(delay_spent)
  }
}
