// Times a planner's day of disruption, as an ordinary caller would write it. It prints a checksum
// of the answers, and then the time that each part of a day took.
//
//     disruption [DAYS [DUTIES]]

import crew_margins { Band, DelaySpent, Duty, Limits, Margins, Roster, Table }
import random
import ./airline { Plan, hour }
import ./windows

const slips = 100
const duties_per_change = 250

// A duty period table of 13 bands by 10 numbers of flights, and a flight time table of 3 bands.
fn detailed_limits(delay_spent: DelaySpent) -> Limits {
  starts = [300, 315, 330, 345, 360, 810, 840, 870, 900, 930, 960, 990, 1020]
  longest = [720, 735, 750, 765, 780, 765, 750, 735, 720, 705, 690, 675, 660]
  periods = List.filled_by(starts.size, at => Band {
    from: starts[at],
    limits: List.filled_by(10, column => max(longest[at] - 30 * max(column - 1, 0), 9 * hour)),
  })

  flying: List<Band> = [
    Band { from: 0, limits: [8 * hour] },
    Band { from: 5 * hour, limits: [9 * hour] },
    Band { from: 20 * hour, limits: [8 * hour] },
  ]

  Limits {
    ..airline.limits(),
    duty_period: Table(periods, :forbid),
    flight_time: :at_most(Table(flying, :use_last_column)),
    delay_spent,
  }
}

fn draw_plan(edit rng: random.Rng) -> Plan {
  flight_count = if rng.chance(0.02) { rng.between(7, 10) } else { rng.between(1, 6) }
  var plan = airline.draw_plan(edit rng, flight_count, 430)

  // Some crews are within an hour of their week's limit.
  if rng.chance(0.14) {
    lands = plan.flights[flight_count - 1].arrives
    plan.recent.duty_7_days = 60 * hour - lands - rng.between(18, 80)
    plan.recent = windows.raise_longer(plan.recent)
  }

  plan
}

data Change { position: Size, plan: Plan }

data Tally {
  checksum: u64 = 0,
  listed: [Int; 3] = [0; 3],
  loading: Duration = 0s,
  replacing: Duration = 0s,
  checking: Duration = 0s,
  ranking: Duration = 0s,
  reading: Duration = 0s,
}

fn Tally.note(edit self, n: Int) { @checksum = @checksum *% 31 +% u64.wrap(n) }

// Returns the time since `mark`, and moves the mark to now.
fn lap(edit mark: MonotonicTime) -> Duration {
  now = Clock.monotonic()
  now - replace(edit mark, now)
}

fn read_verdicts(margins: Margins, positions: [Size], edit tally: Tally) {
  for at in positions {
    tally.note(
      at + match margins.verdict(at) {
        :spare(minutes, rule) | :knock_on(minutes, rule, _) => minutes * 8 + Int(rule)
        :over(minutes, rule) => -minutes * 8 + Int(rule)
        :too_many_flights => 1
        :rest_unknown => 2
      }
    )
  }
}

fn run_day(plans: [Plan], changes: [List<Change>], limits: [Limits], edit tally: Tally) {
  var mark = Clock.monotonic(), roster = Roster()
  for plan in plans {
    roster.add(Duty(plan.start, plan.flights, plan.rest, plan.recent))
  }

  tally.loading += lap(edit mark)

  for slip, changed in changes {
    for Change { position, plan } in changed {
      roster.replace(position, Duty(plan.start, plan.flights, plan.rest, plan.recent))
    }

    tally.replacing += lap(edit mark)
    margins = roster.check(limits[slip % limits.size])
    tally.checking += lap(edit mark)
    lists = [margins.standby(15), margins.standby(60), margins.standby(180)]
    for at, list in lists {
      tally.listed[at] += list.size
      tally.note(list.size + (list.get(list.size * slip / slips) else 0))
    }

    tally.ranking += lap(edit mark)
    read_verdicts(margins, lists[0], edit tally)
    tally.reading += lap(edit mark)
  }
}

type Days = Int where it >= 1

// Returns the numbers of days and duties, or none if the arguments aren't those.
fn read_arguments() -> (Days, Size)? {
  args = Env.args()
  if args.size > 2 { return none }
  days = if args.get(0) is some(arg) { try arg.to_int() } else { 20 }
  duty_count = if args.get(1) is some(arg) { try arg.to_int() } else { 500_000 }
  (try Days.of(days), try Size.of(duty_count))
}

fn main() -> u8 {
  (days, duty_count) = read_arguments() else {
    Log.line("usage: disruption [DAYS [DUTIES]], in plain digits and with at least one day")
    return 2
  }

  var rng = random.new(1), tally = Tally {}
  plans = List.filled_by(duty_count, _ => draw_plan(edit rng))
  changes = List.filled_by(slips, _ => List.filled_by(duty_count.ceil_div(duties_per_change), _ => {
    Change { position: rng.below(duty_count), plan: draw_plan(edit rng) }
  }))

  limits = DelaySpent.all.map(spent => detailed_limits(spent))
  start = Clock.monotonic()
  for _ in 0..days { run_day(plans, changes, limits, edit tally) }
  elapsed = Clock.monotonic() - start

  Console.print("checksum {tally.checksum}, lists of {tally.listed.map(n => n / days / slips)}")
  parts = [
    ("loading", tally.loading),
    ("replacing", tally.replacing),
    ("checking", tally.checking),
    ("ranking", tally.ranking),
    ("reading", tally.reading),
    ("whole day", elapsed),
  ]

  Console.print(parts.map(((name, time)) => "{name} {(time / days).micros()} us").join(", "))
  0
}
