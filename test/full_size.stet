// Checks a roster of the size that planners have, in a built program, where the vector instructions
// are real.

import crew_margins { DelaySpent, Limits, Roster, Verdict }
import ../demo/airline

// This leaves the last block part full.
const duty_count = 900_001

fn place_in_line(verdict: Verdict) -> (Int, Int) {
  match verdict {
    :rest_unknown => (0, 0)
    :too_many_flights => (1, 0)
    :over(minutes, _) => (2, -minutes)
    :spare(minutes, _) => (3, minutes)
  }
}

fn main() {
  duties = airline.duties(duty_count)
  roster = Roster.of(duties)
  for delay_spent in DelaySpent.all {
    limits = Limits { ..airline.limits(), delay_spent }
    verdicts = duties.map(duty => Verdict.of(duty, limits))
    margins = roster.check(limits)
    if margins.size() != duty_count { panic("there are {margins.size()} verdicts") }
    for at, verdict in verdicts {
      if margins.verdict(at) != verdict {
        panic("duty {at} is {margins.verdict(at)}, not {verdict}")
      }
    }

    ranked = List.filled_by(duty_count, at => at).sorted_by(at => place_in_line(verdicts[at]))
    for delay in [0, 45, 10_000] {
      if margins.standby(delay) != ranked.filter(at => not verdicts[at].absorbs(delay)) {
        panic("the standby list for {delay} minutes is wrong")
      }
    }
  }
}
