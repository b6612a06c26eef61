// A made-up airline for the demo, the benchmarks and the full-size test. Its limits resemble real
// ones, but they aren't any regulator's.

import crew_margins { Band, Duty, Flight, Limits, Recent, Roster, Table, TimeOfDay }
import random
import ./windows

pub const hour = 60

pub fn limits() -> Limits {
  // The longest duty period, for one to eight flights.
  periods: List<Band> = [
    Band { from: 5 * hour, limits: [720, 720, 690, 660, 630, 600, 570, 540] },
    Band { from: 6 * hour, limits: [780, 780, 750, 720, 690, 660, 630, 600] },
    Band { from: 13 * hour + 30, limits: [750, 750, 720, 690, 660, 630, 600, 570] },
    Band { from: 15 * hour, limits: [705, 705, 675, 645, 615, 585, 555, 540] },
    Band { from: 17 * hour, limits: [660, 660, 630, 600, 570] },  // Until 04:59.
  ]

  flying: List<Band> = [
    Band { from: 5 * hour, limits: [9 * hour] },
    Band { from: 20 * hour, limits: [8 * hour] },
  ]

  Limits {
    duty_period: Table(periods, :forbid),
    flight_time: :at_most(Table(flying, :use_last_column)),
    minimum_rest: 10 * hour,
    full_rest: 12 * hour,
    after_landing: 20,
    duty_7_days: :at_most(60 * hour),
    duty_14_days: :at_most(110 * hour),
    duty_28_days: :at_most(190 * hour),
    flying_28_days: :at_most(100 * hour),
    flying_365_days: :at_most(1000 * hour),
    delay_spent: :in_the_air,
  }
}

// Returns the same duties each time. Most are legal, and every rule decides some of them.
pub fn duties(count: Size) -> List<Duty> {
  var rng = random.new(1), drawn = List<Duty>()
  for _ in 0..count {
    flight_count = rng.between(1, 6)
    plan = draw_plan(edit rng, flight_count, 520)
    drawn.push(Duty(plan.start, plan.flights, plan.rest, plan.recent))
  }

  drawn
}

// Shares out the positions of a roster among lines of that length, in no order.
pub fn lines(count: Size, length: Size) -> List<List<Size>> {
  var rng = random.new(1), positions: List<Size> = List.filled_by(count, at => at)
  rng.shuffle(edit positions)
  positions.chunks(length).map(line => copy line)
}

pub fn with_lines(take roster: Roster, lines: [List<Size>]) -> Roster {
  for line in lines {
    roster.add_line(line) catch fault { panic("{fault}") }
  }

  roster
}

// A duty as the airline's own records have it.
pub data Plan { start: TimeOfDay, flights: List<Flight>, rest: Size?, recent: Recent }

pub fn draw_plan(edit rng: random.Rng, flight_count: Size, most_flying: Size) -> Plan {
  longest_flight = most_flying / flight_count
  var flights = List<Flight>(), departs = 45
  for _ in 0..flight_count {
    arrives = departs + rng.between(longest_flight / 3, longest_flight)
    flights.push(Flight { departs, arrives })
    departs = arrives + rng.between(25, 45)
  }

  recent = windows.raise_longer(Recent {
    duty_7_days: rng.below(52 * hour),
    duty_14_days: rng.between(30 * hour, 101 * hour),
    duty_28_days: rng.between(80 * hour, 181 * hour),
    flying_28_days: rng.between(30 * hour, 94 * hour),
    flying_365_days: rng.between(500 * hour, 995 * hour),
  })

  rest: Size? = if rng.chance(0.002) { none } else { rng.between(590, 48 * hour) }
  Plan { start: rng.below(24 * hour), flights, rest, recent }
}
