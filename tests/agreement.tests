import crew_margins { Band, Duty, Flight, Limits, MoreFlights, Recent, Roster, Rule, Verdict }
import ./plain { Plan, Scheme, PlainTable, plain_standby, plain_verdict }
import ./worlds { Scale, World, duty_of, limits_of }

test "a duty's verdict is the plain version's" (seed: u32, scale: Scale) {
  var world = World(seed, scale)
  scheme = world.scheme()
  limits = limits_of(scheme)
  for _ in 0..10 {
    plan = world.plan()
    expect Verdict.of(duty_of(plan), limits) == plain_verdict(plan, scheme)
  }
}

// With up to 50 duties, a roster has whole blocks, a part of one, or none.
test "a roster's verdicts are the plain version's" (seed: u32, scale: Scale) {
  var world = World(seed, scale)
  scheme = world.scheme()
  plans = List.filled_by(seed % 51, _ => world.plan())
  margins = Roster.of(plans.map(plan => duty_of(plan))).check(limits_of(scheme))
  expect margins.size() == plans.size
  for at, plan in plans { expect margins.verdict(at) == plain_verdict(plan, scheme) }
}

test "a roster agrees with single verdicts on any values" (duties: List<Duty>, limits: Limits) {
  margins = Roster.of(duties).check(limits)
  expect List.filled_by(margins.size(), at => margins.verdict(at))
    == duties.map(duty => Verdict.of(duty, limits))
}

// With flights of a minute each, a duty's margin tells which column and band its limit came from.
fn wide_table(columns: Size, more_flights: MoreFlights) -> PlainTable {
  day = Band { from: 360, limits: List.filled_by(columns, at => 2 * at + 4) }
  night = Band { from: 1020, limits: List.filled_by(columns - 1, at => 2 * at + 9) }
  PlainTable { bands: [day, night], more_flights }
}

fn hops(start: Int, flight_count: Size) -> Plan {
  flights = List.filled_by(flight_count, at => Flight { departs: at, arrives: at + 1 })
  recent = Recent {
    duty_7_days: 0,
    duty_14_days: 0,
    duty_28_days: 0,
    flying_28_days: 0,
    flying_365_days: 0,
  }

  Plan { start, flights, rest: 720, recent }
}

// A duty's 16th flight is the first that needs its top bits.
test "a roster reads the right column of a wide table" {
  columns = each(14, 15, 16, 17, 32, 256)
  wide = wide_table(columns, each(MoreFlights.all))
  narrow = PlainTable { bands: [Band { from: 0, limits: [1000] }], more_flights: :use_last_column }
  (duty_period, flight_time) = each((wide, narrow), (narrow, wide))
  scheme = Scheme {
    duty_period,
    flight_time,
    minimum_rest: 0,
    full_rest: 0,
    after_landing: 0,
    rolling: [none; 5],
    delay_spent: :in_the_air,
  }

  var plans = List<Plan>()
  for flight_count in [1, 15, 16, 17, columns - 1, columns, columns + 1, columns + 16] {
    for start in [0, 360, 1439] { plans.push(hops(start, flight_count)) }
  }

  margins = Roster.of(plans.map(plan => duty_of(plan))).check(limits_of(scheme))
  for at, plan in plans { expect margins.verdict(at) == plain_verdict(plan, scheme) }
}

test "replacing a duty changes its verdict and no other" (
  seed: u32,
  scale: Scale,
  changes: List<u8>,
) {
  var world = World(seed, scale)
  limits = limits_of(world.scheme())
  var duties = List.filled_by(20, _ => duty_of(world.plan())), roster = Roster.of(duties)
  for change in changes {
    duty = duty_of(world.plan())
    duties[change % 20] = duty
    roster.replace(change % 20, duty)
  }

  margins = roster.check(limits)
  for at, duty in duties { expect margins.verdict(at) == Verdict.of(duty, limits) }
}

test "the standby list is the plain version's" (seed: u32, scale: Scale, any_delay: Size) {
  var world = World(seed, scale)
  limits = limits_of(world.scheme())
  duties = List.filled_by(seed % 200, _ => duty_of(world.plan()))
  verdicts = duties.map(duty => Verdict.of(duty, limits))
  margins = Roster.of(duties).check(limits)
  for delay in [0, 1, 5 * scale.unit, 12 * scale.unit + 1, any_delay] {
    expect margins.standby(delay) == plain_standby(verdicts, delay)
  }
}

test "the drawn duties reach every kind of verdict" {
  var world = World(1, each(Scale.all)), seen = Set<Text>()
  for _ in 0..50 {
    limits = limits_of(world.scheme())
    for _ in 0..20 {
      seen.add(match Verdict.of(duty_of(world.plan()), limits) {
        :spare(_, rule) => "spare {rule}"
        :knock_on(_, _, _) => panic("a single duty has no later one")
        :over(_, rule) => "over {rule}"
        :too_many_flights => "too many flights"
        :rest_unknown => "rest unknown"
      })
    }
  }

  // A delay can't break the minimum rest, so that's the one kind that can't occur.
  expect seen.size == 2 * Rule.all.size + 2 - 1
  expect not seen.has("spare minimum_rest")
}

test "the drawn hours reach both ends of each figure's range" {
  var drawn = List<Recent>()
  for scale in Scale.all {
    var world = World(1, scale)
    for _ in 0..5000 { drawn.push(duty_of(world.plan()).recent) }
  }

  for end in [0, 28 * 1440] {
    expect drawn.any(recent => recent.duty_7_days == end)
    expect drawn.any(recent => recent.duty_14_days == end)
    expect drawn.any(recent => recent.duty_28_days == end)
    expect drawn.any(recent => recent.flying_28_days == end)
  }

  for end in [0, 366 * 1440] { expect drawn.any(recent => recent.flying_365_days == end) }
}
