// Checks a roster of the size that planners have, in a built program, where the vector instructions
// are real.

import crew_margins { Band, DelaySpent, Duty, Flight, Limits, Recent, Roster, Table, Verdict }
import ../demo/airline { hour }

// This leaves the last block part full.
const duty_count = 900_001

fn place_in_line(verdict: Verdict) -> (Int, Int) {
  match verdict {
    :rest_unknown => (0, 0)
    :too_many_flights => (1, 0)
    :over(minutes, _) => (2, -minutes)
    :spare(minutes, _) => (3, minutes)
  }
}

fn compare(duties: [Duty], roster: Roster, limits: Limits) {
  verdicts = duties.map(duty => Verdict.of(duty, limits))
  margins = roster.check(limits)
  if margins.size() != duties.size { panic("there are {margins.size()} verdicts") }
  for at, verdict in verdicts {
    if margins.verdict(at) != verdict { panic("duty {at} is {margins.verdict(at)}, not {verdict}") }
  }

  ranked = List.filled_by(duties.size, at => at).sorted_by(at => place_in_line(verdicts[at]))
  for delay in [0, 45, 240, 241, 10_000] {
    if margins.standby(delay) != ranked.filter(at => not verdicts[at].absorbs(delay)) {
      panic("the standby list for {delay} minutes is wrong")
    }
  }
}

// The widest table that a duty can reach the end of, in which each column has its own limit.
fn compare_widest_table(limits: Limits, recent: Recent) {
  columns = 28 * 24 * hour
  flights = List.filled_by(columns, at => Flight { departs: at, arrives: at + 1 })
  counts = [1, 15, 16, 17, 255, 256, 4095, 4096, 32_767, 32_768, columns - 1, columns]
  duties = counts.map(count => Duty(count % 1440, flights[..count], 720, recent))
  day = Band { from: 6 * hour, limits: List.filled_by(columns, at => columns - at) }
  night = Band { from: 18 * hour, limits: List.filled_by(columns - 1, at => at / 2) }
  compare(duties, Roster.of(duties), Limits { ..limits, duty_period: Table([day, night], :forbid) })
}

fn main() {
  // The year's hours alone put most duties days away from their limit, on either side.
  year_only = Limits {
    ..airline.limits(),
    duty_period: Table([Band { from: 0, limits: [28 * 24 * hour] }], :use_last_column),
    flight_time: none,
    duty_7_days: none,
    duty_14_days: none,
    duty_28_days: none,
    flying_28_days: none,
    flying_365_days: 750 * hour,
  }

  duties = airline.duties(duty_count)
  roster = Roster.of(duties)
  for delay_spent in DelaySpent.all {
    compare(duties, roster, Limits { ..airline.limits(), delay_spent })
    compare(duties, roster, Limits { ..year_only, delay_spent })
  }

  // The same duties, added one at a time, and then some of them changed.
  var changed = copy duties, grown = Roster()
  for duty in duties { grown.add(duty) }
  for at in 0..duty_count by 997 {
    recent = Recent { ..duties[at].recent, flying_365_days: at / 2 }
    changed[at] = Duty(at % 1440, [Flight { departs: 0, arrives: 1 + at % 3000 }], 720, recent)
    grown.replace(at, changed[at])
  }

  compare(changed, grown, airline.limits())

  compare_widest_table(Limits { ..year_only, flying_365_days: none }, duties[0].recent)

  // Whole pages of duties that all tie.
  alike = List.filled(2 << 16, duties[0])
  compare(alike, Roster.of(alike), airline.limits())
  compare(alike, Roster.of(alike), Limits { ..year_only, flying_365_days: 0 })
}
