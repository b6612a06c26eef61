// The plain version. It reads the flights and bands as the planner wrote them, and finds a margin
// by delaying the duty a minute at a time. It calls none of the package's functions.

import crew_margins { Band, DelaySpent, Flight, MoreFlights, Recent, Rule, Verdict }

pub data Plan { start: Int, flights: List<Flight>, rest: Int?, recent: Recent }
pub data PlainTable { bands: List<Band>, more_flights: MoreFlights }

pub data Scheme {
  duty_period: PlainTable,
  flight_time: PlainTable?,
  minimum_rest: Int,
  full_rest: Int,
  after_landing: Int,
  // Duty in 7, 14 and 28 days, and then flight time in 28 and 365 days.
  rolling: [Int?; 5],
  delay_spent: DelaySpent,
  discretion: Int = 0,
}

// Winds the clock back until it meets the start of a band.
fn look_up(hours: PlainTable, plan: Plan) -> Int? {
  var time = plan.start
  while not hours.bands.any(band => band.from == time) { time = (time + 1439) % 1440 }
  row = hours.bands.first_where(band => band.from == time)?.limits else panic("it was just found")

  if plan.flights.size <= row.size { return row[plan.flights.size - 1] }
  if hours.more_flights is :use_last_column { row[row.size - 1] } else { none }
}

pub fn plain_verdict(plan: Plan, scheme: Scheme) -> Verdict {
  rest = plan.rest else return :rest_unknown
  var longest = look_up(scheme.duty_period, plan) else return :too_many_flights
  if rest < scheme.full_rest { longest -= scheme.full_rest - rest }
  var most_flying: Int? = none
  if scheme.flight_time is some(hours) {
    most_flying = look_up(hours, plan) else return :too_many_flights
  }

  var lands = plan.flights[plan.flights.size - 1].arrives
  var flown = plan.flights.sum(flight => flight.arrives - flight.departs)
  var delay = 0
  loop {
    ends = lands + scheme.after_landing
    totals: [(Rule, Int, Int?); 8] = [
      (:minimum_rest, scheme.minimum_rest, rest),
      (:duty_period, lands, longest),
      (:flight_time, flown, most_flying),
      (:duty_7_days, plan.recent.duty_7_days + ends, scheme.rolling[0]),
      (:duty_14_days, plan.recent.duty_14_days + ends, scheme.rolling[1]),
      (:duty_28_days, plan.recent.duty_28_days + ends, scheme.rolling[2]),
      (:flying_28_days, plan.recent.flying_28_days + flown, scheme.rolling[3]),
      (:flying_365_days, plan.recent.flying_365_days + flown, scheme.rolling[4]),
    ]

    var worst: Rule? = none, excess = 0
    for (rule, total, limit) in totals {
      if limit is some(most) and total - most > excess { (worst, excess) = (rule, total - most) }
    }

    if worst is some(rule) {
      return if delay == 0 { :over(excess, rule) } else { :spare(delay - 1, rule) }
    }

    // The plan is legal, so from here on the commander may extend it.
    if delay == 0 { longest += scheme.discretion }
    delay += 1
    lands += 1
    if scheme.delay_spent is :in_the_air { flown += 1 }
  }
}

const day = 24 * 60

pub fn plain_rest(plan: Plan) -> Int { min(plan.rest else 0, 28 * day) }

fn lands(plan: Plan) -> Int { plan.flights[plan.flights.size - 1].arrives }

// From the end of one duty's work to the start of the last of those that follow it.
pub fn plain_gap(following: [Plan], scheme: Scheme) -> Int {
  following.sum(plan => plain_rest(plan))
    + following[..following.size - 1].sum(plan => lands(plan) + scheme.after_landing)
}

// From the start of the first of these duties to the end of the last one's work.
pub fn plain_span(flown: [Plan], scheme: Scheme) -> Int {
  flown[1..].sum(plan => plain_rest(plan)) + flown.sum(plan => lands(plan) + scheme.after_landing)
}

// A duty that sets limits, as it lies after a late one.
data Follower { position: Int, plan: Plan, longest: Int, gap: Int, span: Int, is_next: Bool }

fn grown(hours: Int, days: Int, gap: Int, delay: Int) -> Int {
  if gap > days * day { hours + max(delay - (gap - days * day), 0) } else { hours + delay }
}

// Returns the first rule that the late duty's delay makes this one break.
fn first_broken(follower: Follower, scheme: Scheme, delay: Int) -> Rule? {
  (recent, gap) = (follower.plan.recent, follower.gap)
  if follower.plan.rest is not none {
    rest = plain_rest(follower.plan) - if follower.is_next { delay } else { 0 }
    if rest < scheme.minimum_rest { return :minimum_rest }
    if lands(follower.plan) > follower.longest - max(scheme.full_rest - rest, 0) {
      return :duty_period
    }
  }

  ends = lands(follower.plan) + scheme.after_landing
  flown = follower.plan.flights.sum(flight => flight.arrives - flight.departs)
  in_air = scheme.delay_spent is :in_the_air
  in_month = if in_air or follower.span > 28 * day { delay } else { 0 }
  in_year = if in_air or follower.span > 365 * day { delay } else { 0 }
  totals: [(Rule, Int); 5] = [
    (:duty_7_days, grown(recent.duty_7_days, 7, gap, delay) + ends),
    (:duty_14_days, grown(recent.duty_14_days, 14, gap, delay) + ends),
    (:duty_28_days, grown(recent.duty_28_days, 28, gap, delay) + ends),
    (:flying_28_days, grown(recent.flying_28_days, 28, gap, in_month) + flown),
    (:flying_365_days, grown(recent.flying_365_days, 365, gap, in_year) + flown),
  ]

  for at, (rule, total) in totals {
    if scheme.rolling[at] is some(most) and total > most { return rule }
  }

  none
}

// Whether a duty is acceptable, or would be if its unknown rest were four weeks.
fn sets_limits(plan: Plan, scheme: Scheme) -> Bool {
  plain_verdict(Plan { ..plan, rest: plan.rest else (28 * day) }, scheme) is :spare(_, _)
}

// Tries each delay that a duty survives alone, on each later duty of its line that sets limits.
pub fn plain_verdicts(plans: [Plan], lines: [List<Size>], scheme: Scheme) -> List<Verdict> {
  alone = plans.map(plan => plain_verdict(plan, scheme))
  var verdicts = copy alone
  for line in lines {
    flown = line.map(position => plans[position])
    is_follower = flown.map(plan => sets_limits(plan, scheme))
    for late, position in line {
      :spare(own, _) = alone[position] else continue
      var followers = List<Follower>()
      for later in late + 1..line.size {
        if not is_follower[later] { continue }
        followers.push(Follower {
          position: line[later],
          plan: flown[later],
          longest: look_up(scheme.duty_period, flown[later]) else panic("it sets limits"),
          gap: plain_gap(flown[late + 1..later + 1], scheme),
          span: plain_span(flown[late..later + 1], scheme),
          is_next: later == late + 1,
        })
      }

      if first_knock_on(followers, scheme, own) is some(verdict) { verdicts[position] = verdict }
    }
  }

  verdicts
}

fn first_knock_on(followers: [Follower], scheme: Scheme, own: Int) -> Verdict? {
  for delay in 1..=own {
    for follower in followers {
      if first_broken(follower, scheme, delay) is some(rule) {
        return :knock_on(delay - 1, rule, follower.position)
      }
    }
  }

  none
}

pub fn plain_standby(verdicts: [Verdict], delay: Int) -> List<Int> {
  var unknown = List<Int>(), forbidden = List<Int>(), short = List<(Int, Int)>()
  for position, verdict in verdicts {
    match verdict {
      :rest_unknown => unknown.push(position)
      :too_many_flights => forbidden.push(position)
      :over(minutes, _) => short.push((-minutes, position))
      :spare(minutes, _) | :knock_on(minutes, _, _) => if minutes < delay {
        short.push((minutes, position))
      }
    }
  }

  unknown + forbidden + short.sorted().map(pair => pair.1)
}
