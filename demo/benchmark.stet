// Times the package on half a million duties, beside a loop that judges them one at a time.

import crew_margins { Band, Limits, Roster, Table, Verdict }
import extra/timing
import ./airline

const duty_count = 500_000

fn main() {
  duties = airline.duties(duty_count)
  roster = Roster.of(duties)
  limits = airline.limits()
  margins = roster.check(limits)
  for delay in [30, 120, 600] {
    Console.print(
      "a delay of {delay} min needs {margins.standby(delay).size.with_commas()} standby crews"
    )
  }

  two_hours = Limits { ..limits, discretion: 120 }
  whole_day = Limits { ..limits, discretion: 1440, delay_spent: :at_the_gate }

  // This gives some duties over 34 hours to spare, which is more than a code holds.
  sixteen_hours = Table([Band { from: 0, limits: [16 * 60] }], :use_last_column)
  far = Limits { ..whole_day, duty_period: sixteen_hours }

  waiting = Limits { ..limits, delay_spent: :at_the_gate }
  lines = airline.lines(duty_count, 20)
  in_twenties = airline.with_lines(roster, lines)
  in_one_line = airline.with_lines(roster, airline.lines(duty_count, duty_count))

  // Each case returns something from its answer, so that the work can't be optimized away.
  picks = timing.inputs([0, duty_count / 2, duty_count - 1])
  report = timing.run((edit bench) => {
    bench.time("one at a time", picks, at => duties.map(duty => Verdict.of(duty, limits))[at])
    bench.time("Roster.of", picks, at => Roster.of(duties[at % 2..]).size)
    bench.time("Roster.check", picks, at => roster.check(limits).verdict(at))
    bench.time("discretion of 120", picks, at => roster.check(two_hours).verdict(at))
    bench.time("discretion of 1,440", picks, at => roster.check(whole_day).verdict(at))
    bench.time("and long periods", picks, at => roster.check(far).verdict(at))
    for delay in [30, 120, 600] {
      bench.time("standby({delay})", timing.inputs([delay]), minutes => margins.standby(minutes)[0])
    }

    bench.time("add lines of 20", picks, at => airline.with_lines(roster, lines[at % 2..]).size)
    bench.time("check lines of 20", picks, at => in_twenties.check(limits).verdict(at))
    bench.time("check one line", picks, at => in_one_line.check(limits).verdict(at))
    bench.time("lines of 20, waiting", picks, at => in_twenties.check(waiting).verdict(at))
    bench.time("one line, waiting", picks, at => in_one_line.check(waiting).verdict(at))
  })

  Console.print(report.text())
}
