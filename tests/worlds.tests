// Draws schemes and plans, and turns them into the package's own types.

import crew_margins {
  Band, DelaySpent, Duty, Flight, Limit, Limits, Minutes, MoreFlights, Recent, Table,
}
import random
import ../demo/windows
import ./plain { Plan, Scheme, PlainTable, plain_gap, plain_span, plain_verdict }

// Every figure is drawn from a few multiples of the unit, give or take a minute. So any rule can
// decide, and ties and near misses are common. With `huge`, figures reach the tops of their types.
pub table Scale | unit: Int {
  tiny          | 1
  usual         | 15
  huge          | 1008
}

pub type World { rng: random.Rng, scale: Scale }

pub fn World.new(seed: u32, scale: Scale) -> World { World { rng: random.new(seed), scale } }

const longest = 40  // In units. A huge world's comes to four weeks.

fn World.minutes(edit self, low: Int, high: Int) -> Int {
  (@rng.between(low, high) * @scale.unit + @rng.between(-1, 1)).clamp(0, longest * @scale.unit)
}

fn World.maybe(edit self, minutes: Int) -> Int? {
  if @rng.chance(0.85) { minutes } else { none }
}

// Most times are at or next to one of a few hours, so that duties start on the edges of bands.
fn World.time(edit self) -> Int {
  if @rng.chance(0.2) { return @rng.below(1440) }
  (@rng.below(6) * 240 + @rng.between(-1, 1)).floor_mod(1440)
}

fn World.plain_table(edit self, low: Int, high: Int) -> PlainTable {
  var bands = List<Band>()
  for _ in 0..@rng.between(1, 6) {
    from = @time()
    limits: List<Minutes> = List.filled_by(@rng.between(1, 7), _ => @minutes(low, high))
    if not bands.any(band => band.from == from) { bands.push(Band { from, limits }) }
  }

  PlainTable { bands, more_flights: MoreFlights.all[@rng.below(2)] }
}

// The year's figures are past what 16 bits hold in a huge world, and up to a whole leap year.
fn World.most_of_a_year(self) -> Int {
  if @scale is :huge { 527_040 - 40_320 } else { 0 }
}

fn World.discretion(edit self) -> Int {
  if @rng.chance(0.4) { return 0 }
  min(@minutes(0, 12), 1440)
}

pub fn World.scheme(edit self) -> Scheme {
  var rolling: [Int?; 5] = [none; 5]
  for at in 0..5 {
    rolling[at] = @maybe(@minutes(24, longest) + if at == 4 { @most_of_a_year() } else { 0 })
  }

  Scheme {
    duty_period: @plain_table(12, longest),
    flight_time: if @rng.chance(0.7) { @plain_table(4, 30) } else { none },
    minimum_rest: @minutes(0, 8),
    full_rest: @minutes(0, 16),
    after_landing: @minutes(0, 2),
    rolling,
    delay_spent: DelaySpent.all[@rng.below(2)],
    discretion: @discretion(),
  }
}

pub fn World.plan(edit self) -> Plan {
  var flights = List<Flight>(), now = 0
  for _ in 0..min(@rng.between(1, 8), @rng.between(1, 8)) {
    departs = now + @minutes(0, 1)
    now = departs + 1 + @minutes(0, 3)
    flights.push(Flight { departs, arrives: now })
  }

  most = if @rng.chance(0.9) { 20 } else { longest }
  drawn = Recent {
    duty_7_days: @minutes(0, most),
    duty_14_days: @minutes(0, most),
    duty_28_days: @minutes(0, most),
    flying_28_days: @minutes(0, most),
    flying_365_days: @minutes(0, most) + @most_of_a_year(),
  }

  recent = windows.reconcile(edit @rng, drawn)
  leave = if @rng.chance(0.1) { 1 << @rng.between(15, 33) } else { 0 }
  Plan { start: @time(), flights, rest: @maybe(@minutes(0, 24) + leave), recent }
}

// Draws one crew's duties, in the order flown. Most are acceptable, and many rests are chosen so
// that the gap or the span from an earlier duty is about as long as a window.
pub fn World.line(edit self, size: Size, scheme: Scheme) -> List<Plan> {
  is_on_leave = @rng.chance(0.3)
  var plans = List<Plan>()
  for at in 0..size {
    var plan = @plan()
    for _ in 0..6 {
      if plain_verdict(plan, scheme) is not :spare(_, _) { plan = @plan() }
    }

    plans.push(Plan { ..plan, rest: 0 })
    var fitting = List<Int>()
    for late in 0..at {
      gap = plain_gap(plans[late + 1..], scheme)
      for days in [7, 14, 28, 365] {
        if 0 <= days * 1440 - gap <= 28 * 1440 { fitting.push(days * 1440 - gap) }
      }

      span = plain_span(plans[late..], scheme)
      for days in [28, 365] {
        if 0 <= days * 1440 - span <= 28 * 1440 { fitting.push(days * 1440 - span) }
      }
    }

    // A duty that's a year away can only decide if the crew has hardly flown in between.
    if is_on_leave {
      plan.rest = 28 * 1440 + @rng.between(-1, 1)
      if at < 13 {
        plan.recent = Recent { ..plan.recent, flying_28_days: 0, flying_365_days: 0 }
      }
    }

    if @rng.chance(0.3) and @rng.choice(fitting) is some(rest) { plan.rest = rest + @minutes(0, 3) }
    if @rng.chance(0.05) { plan.rest = none }
    plans[at] = plan
  }

  plans
}

pub fn duty_of(plan: Plan) -> Duty { Duty(plan.start, plan.flights, plan.rest, plan.recent) }

fn limit_of(minutes: Int?) -> Limit<Minutes> {
  if minutes is some(most) { :at_most(most) } else { :no_limit }
}

pub fn limits_of(scheme: Scheme) -> Limits {
  var flight_time: Limit<Table> = :no_limit
  if scheme.flight_time is some(hours) {
    flight_time = :at_most(Table(hours.bands, hours.more_flights))
  }

  Limits {
    duty_period: Table(scheme.duty_period.bands, scheme.duty_period.more_flights),
    flight_time,
    minimum_rest: scheme.minimum_rest,
    full_rest: scheme.full_rest,
    after_landing: scheme.after_landing,
    duty_7_days: limit_of(scheme.rolling[0]),
    duty_14_days: limit_of(scheme.rolling[1]),
    duty_28_days: limit_of(scheme.rolling[2]),
    flying_28_days: limit_of(scheme.rolling[3]),
    flying_365_days: if scheme.rolling[4] is some(most) { :at_most(most) } else { :no_limit },
    delay_spent: scheme.delay_spent,
    discretion: scheme.discretion,
  }
}
