// An airline's working-time limits, and what it means for a duty to keep them.

import ./duties { Duty, Minutes, YearMinutes, four_weeks, minutes_per_day }
import ./tables { Table }

must only panic explicitly

// Where a delay is taken to be spent. Both lengthen the duty, but only `in_the_air` adds to the
// flight time, which makes it the safer one to assume. A wait at the gate just moves flying later,
// though that can take it into a later duty's window.
pub type DelaySpent = at_the_gate | in_the_air

// A limit that an airline may not have. It isn't an optional, since none is also what a failed
// conversion or lookup gives, and that would turn the limit off.
pub type Limit<T> = at_most(T) | no_limit

internal fn Limit.most<T: Plain>(self) -> T? {
  match self {
    :at_most(most) => most
    :no_limit => none
  }
}

pub const most_discretion = minutes_per_day
pub type Discretion = Int where 0 <= it <= most_discretion

// The longest duty period that any limits allow, with all of the discretion used.
pub const longest_extended_period = four_weeks + most_discretion

// No limit has a default, so that one can't be left out by accident. The discretion's is its
// strictest figure.
pub data Limits {
  // The longest time from a duty's start to its last arrival.
  duty_period: Table,
  // The most flight time in one duty.
  flight_time: Limit<Table>,
  // No duty may follow a shorter rest than this.
  minimum_rest: Minutes,
  // Each minute that the rest is short of this takes a minute off the duty period's limit.
  full_rest: Minutes,
  // The work after the last arrival. It counts toward the rolling duty limits alone.
  after_landing: Minutes,
  duty_7_days: Limit<Minutes>,
  duty_14_days: Limit<Minutes>,
  duty_28_days: Limit<Minutes>,
  flying_28_days: Limit<Minutes>,
  flying_365_days: Limit<YearMinutes>,
  delay_spent: DelaySpent,
  // The minutes by which a commander may extend a late duty's period. No plan may count on them.
  discretion: Discretion = 0,
}

// When rules tie, the one that's listed first decides.
pub table Rule    | title: Str {
  minimum_rest    | "minimum rest"
  duty_period     | "duty period"
  flight_time     | "flight time"
  duty_7_days     | "duty in 7 days"
  duty_14_days    | "duty in 14 days"
  duty_28_days    | "duty in 28 days"
  flying_28_days  | "flight time in 28 days"
  flying_365_days | "flight time in 365 days"
}

// Whether a duty is legal if its last flight lands `delay` minutes late. Claims are stated in these
// terms. They add up the work and compare it with each limit, and know nothing of margins.
pub spec fn passes(duty: Duty, limits: Limits, delay: Int) -> Bool {
  every rule: Rule { keeps(rule, duty, limits, delay) }
}

pub spec fn keeps(rule: Rule, duty: Duty, limits: Limits, delay: Int) -> Bool {
  duty.rest is some(rest) and keeps_with_rest(rule, duty, rest, limits, delay)
}

spec fn keeps_with_rest(rule: Rule, duty: Duty, rest: Int, limits: Limits, delay: Int) -> Bool {
  period = duty.period + delay
  excused = min(delay, limits.discretion)
  worked = period + limits.after_landing
  flown = duty.flying + if limits.delay_spent is :in_the_air { delay } else { 0 }

  match rule {
    :minimum_rest => rest >= limits.minimum_rest
    :duty_period =>
      fits_table(period - excused + max(limits.full_rest - rest, 0), limits.duty_period, duty)
    :flight_time => if limits.flight_time is :at_most(hours) {
      fits_table(flown, hours, duty)
    } else {
      true
    }
    :duty_7_days => fits(duty.recent.duty_7_days + worked, limits.duty_7_days.most())
    :duty_14_days => fits(duty.recent.duty_14_days + worked, limits.duty_14_days.most())
    :duty_28_days => fits(duty.recent.duty_28_days + worked, limits.duty_28_days.most())
    :flying_28_days => fits(duty.recent.flying_28_days + flown, limits.flying_28_days.most())
    :flying_365_days => fits(duty.recent.flying_365_days + flown, limits.flying_365_days.most())
  }
}

// Whether a delay of the duty at `late` in a line is within every limit that the later ones set.
pub spec fn spares_later(line: [Duty], late: Int, limits: Limits, delay: Int) -> Bool {
  require late >= 0

  every later in late + 1..line.size {
    every rule: Rule { not breaks_later(rule, line, late, later, limits, delay) }
  }
}

// Whether a delay of the duty at `late` in a line makes the one at `later` break a rule that it
// sets a limit by.
pub spec fn breaks_later(
  rule: Rule,
  line: [Duty],
  late: Int,
  later: Int,
  limits: Limits,
  delay: Int,
) -> Bool {
  require 0 <= late < later < line.size

  gap = gap_between(line, late, later, limits)
  span = gap + line[late].period + line[later].period + 2 * limits.after_landing
  sets_limit(rule, line[later], limits)
    and not keeps_after(rule, line[later], limits, delay, gap, span, later == late + 1)
}

// Whether a duty's rule limits the delays of those before it in its line. All of an acceptable
// duty's rules do. If its only fault is an unknown rest, its rolling limits still do.
pub spec fn sets_limit(rule: Rule, duty: Duty, limits: Limits) -> Bool {
  if duty.rest is not none { return passes(duty, limits, 0) }
  if rule is :minimum_rest | :duty_period | :flight_time { return false }
  every other: Rule { keeps_with_rest(other, duty, four_weeks, limits, 0) }
}

pub spec fn gap_between(line: [Duty], late: Int, later: Int, limits: Limits) -> Int {
  opaque

  require 0 <= late < later < line.size

  line[late + 1..later + 1].sum(duty => counted_rest(duty))
    + line[late + 1..later].sum(duty => duty.period + limits.after_landing)
}

pub spec fn counted_rest(duty: Duty) -> Int { min(duty.rest else 0, four_weeks) }

// Whether a duty that runs as planned keeps a rule, if one that's `gap` minutes before it is late.
// The span is from that one's start to the end of this one's work.
pub spec fn keeps_after(
  rule: Rule,
  duty: Duty,
  limits: Limits,
  delay: Int,
  gap: Int,
  span: Int,
  is_next: Bool,
) -> Bool {
  recent = duty.recent
  rest = counted_rest(duty) - if is_next { delay } else { 0 }
  worked = duty.period + limits.after_landing

  match rule {
    :minimum_rest => rest >= limits.minimum_rest
    :duty_period =>
      fits_table(duty.period + max(limits.full_rest - rest, 0), limits.duty_period, duty)
    :flight_time => keeps(rule, duty, limits, 0)
    :duty_7_days =>
      fits(recent.duty_7_days + growth(7, delay, gap) + worked, limits.duty_7_days.most())
    :duty_14_days =>
      fits(recent.duty_14_days + growth(14, delay, gap) + worked, limits.duty_14_days.most())
    :duty_28_days =>
      fits(recent.duty_28_days + growth(28, delay, gap) + worked, limits.duty_28_days.most())
    :flying_28_days => fits(
      recent.flying_28_days + flying_growth(28, limits, delay, gap, span) + duty.flying,
      limits.flying_28_days.most(),
    )
    :flying_365_days => fits(
      recent.flying_365_days + flying_growth(365, limits, delay, gap, span) + duty.flying,
      limits.flying_365_days.most(),
    )
  }
}

// How many late minutes are still in a window of that many days, after the gap.
spec fn growth(days: Int, late: Int, gap: Int) -> Int {
  window = days * minutes_per_day
  if gap > window { max(late - (gap - window), 0) } else { late }
}

// The same for flying. A wait can't move a flight into a window that has the whole span already.
spec fn flying_growth(days: Int, limits: Limits, late: Int, gap: Int, span: Int) -> Int {
  if limits.delay_spent is :at_the_gate and span <= days * minutes_per_day { return 0 }
  growth(days, late, gap)
}

// Whether either table forbids the duty's number of flights, at its time of day.
pub spec fn is_forbidden(duty: Duty, limits: Limits) -> Bool {
  limits.duty_period.limit(duty.start, duty.flight_count) is none
    or (limits.flight_time is :at_most(hours)
      and hours.limit(duty.start, duty.flight_count) is none)
}

// The minutes by which a duty breaks a rule as planned. It's 0 if the duty keeps the rule, or if
// there's nothing to measure because its rest is unknown or a table has no limit for it.
pub spec fn breach(rule: Rule, duty: Duty, limits: Limits) -> Int {
  claim if duty.rest is not none and not is_forbidden(duty, limits) {
    (result == 0) == keeps(rule, duty, limits, 0)
  }

  rest = duty.rest else return 0
  worked = duty.period + limits.after_landing

  match rule {
    :minimum_rest => max(limits.minimum_rest - rest, 0)
    :duty_period => excess(
      duty.period + max(limits.full_rest - rest, 0),
      limits.duty_period.limit(duty.start, duty.flight_count),
    )
    :flight_time => if limits.flight_time is :at_most(hours) {
      excess(duty.flying, hours.limit(duty.start, duty.flight_count))
    } else {
      0
    }
    :duty_7_days => excess(duty.recent.duty_7_days + worked, limits.duty_7_days.most())
    :duty_14_days => excess(duty.recent.duty_14_days + worked, limits.duty_14_days.most())
    :duty_28_days => excess(duty.recent.duty_28_days + worked, limits.duty_28_days.most())
    :flying_28_days =>
      excess(duty.recent.flying_28_days + duty.flying, limits.flying_28_days.most())
    :flying_365_days =>
      excess(duty.recent.flying_365_days + duty.flying, limits.flying_365_days.most())
  }
}

spec fn excess(minutes: Int, limit: Int?) -> Int {
  if limit is some(most) { max(minutes - most, 0) } else { 0 }
}

spec fn fits(minutes: Int, limit: Int?) -> Bool {
  if limit is some(most) { minutes <= most } else { true }
}

spec fn fits_table(minutes: Int, hours: Table, duty: Duty) -> Bool {
  hours.limit(duty.start, duty.flight_count) is some(most) and minutes <= most
}
