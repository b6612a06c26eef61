// The margin of one duty, worked out a rule at a time.

import ./duties { Duty }
import ./limits { Limits, Rule, breach, breaks_later, is_forbidden, keeps, passes, spares_later }

must only panic explicitly

// Only `spare` and `knock_on` mean that a duty is acceptable.
pub type Verdict =
  // It can land this many minutes late. One more would break the rule.
  | spare(Size, Rule)
  // It can land this many minutes late. One more would make a later duty of its line break the
  // rule. That duty's position in the roster comes last.
  | knock_on(Size, Rule, Size)
  // As planned, it breaks the rule by this many minutes, and no other rule by more.
  | over(Size, Rule)
  // One of the tables forbids that many flights at that time of day.
  | too_many_flights
  // The rest before it wasn't supplied. This is reported whatever else is wrong.
  | rest_unknown

Verdict is Shown {
  fn text(self) -> Text {
    match self {
      :spare(minutes, rule) => "{minutes} min spare ({rule.title})"
      :knock_on(minutes, rule, later) => "{minutes} min spare ({rule.title} of duty {later})"
      :over(minutes, rule) => "illegal by {minutes} min ({rule.title})"
      :too_many_flights => "too many flights"
      :rest_unknown => "rest unknown"
    }
  }
}

// Returns whether the duty is still legal if its last flight lands `delay` minutes late, and that
// breaks no limit that a later duty in its line sets.
pub fn Verdict.absorbs(self, delay: Size) -> Bool {
  self is :spare(minutes, _) | :knock_on(minutes, _, _) and delay <= minutes
}

// Whether it's the verdict of the duty at `late` in a line, which has the verdict `alone` by
// itself. `positions` says where the line's duties are in the roster.
pub spec fn Verdict.is_right_in_line(
  self,
  alone: Verdict,
  positions: [Size],
  line: [Duty],
  late: Int,
  limits: Limits,
) -> Bool {
  require late >= 0, positions.size == line.size

  match self {
    :knock_on(minutes, rule, position) => (alone is :spare(own, _) and minutes < own)
      and spares_later(line, late, limits, minutes)
      and any later in late + 1..line.size {
        positions[later] == position and breaks_first(rule, line, late, later, limits, minutes + 1)
      }
    :spare(minutes, _) => self == alone and spares_later(line, late, limits, minutes)
    else => self == alone
  }
}

// Whether the delay breaks this rule of that duty, but no earlier rule of it and no earlier duty.
pub spec fn breaks_first(
  rule: Rule,
  line: [Duty],
  late: Int,
  later: Int,
  limits: Limits,
  delay: Int,
) -> Bool {
  require 0 <= late < later < line.size

  breaks_later(rule, line, late, later, limits, delay) and every earlier in late + 1..=later {
    every other: Rule {
      if (earlier, Int(other)) < (later, Int(rule)) {
        not breaks_later(other, line, late, earlier, limits, delay)
      }
    }
  }
}

// Judges a single duty.
pub fn Verdict.of(duty: Duty, limits: Limits) -> Verdict {
  claim terminates
  claim never panics
  claim every delay: Size { result.absorbs(delay) == passes(duty, limits, delay) }
  claim if result is :spare(minutes, rule) {
    passes(duty, limits, minutes) and not keeps(rule, duty, limits, minutes + 1)
  }

  claim if result is :over(minutes, rule) { minutes > 0 and not keeps(rule, duty, limits, 0) }
  claim result is not :knock_on(_, _, _)
  claim (result is :rest_unknown) == (duty.rest is none)
  claim (result is :too_many_flights) == (duty.rest is not none and is_forbidden(duty, limits))

  // A breach has its true size, and it's the worst one.
  claim if result is :over(minutes, rule) {
    minutes == breach(rule, duty, limits)
      and every other: Rule { breach(other, duty, limits) <= minutes }
  }

  // Of rules that tie, the first decides.
  claim every earlier: Rule {
    match result {
      :spare(minutes, rule) if Int(earlier) < Int(rule) => keeps(earlier, duty, limits, minutes + 1)
      :over(minutes, rule) if Int(earlier) < Int(rule) => breach(earlier, duty, limits) < minutes
      else => true
    }
  }

  // Whatever the adjustments are, only the discretion takes a crew past the figure in the table,
  // and never as planned.
  claim if result is :spare(minutes, _) {
    limits.duty_period.limit(duty.start, duty.flight_count) is some(most)
      and duty.period <= most
      and duty.period + minutes <= most + limits.discretion
  }

  rest = duty.rest else return :rest_unknown
  longest = limits.duty_period.limit(duty.start, duty.flight_count) else return :too_many_flights
  var most_flying: Int? = none
  if limits.flight_time is :at_most(hours) {
    most_flying = hours.limit(duty.start, duty.flight_count) else return :too_many_flights
  }

  recent = duty.recent
  worked = duty.period + limits.after_landing
  flown = duty.flying
  in_air = limits.delay_spent is :in_the_air

  // The discretion is for a delay, so it can't mend a period that's too long as planned.
  left = longest - max(limits.full_rest - rest, 0) - duty.period
  var least = Tightest {
    minutes: if left >= 0 { left + limits.discretion } else { left },
    rule: :duty_period,
  }

  least.consider(:minimum_rest, rest, limits.minimum_rest, false)
  least.consider(:flight_time, most_flying, flown, in_air)
  least.consider(:duty_7_days, limits.duty_7_days.most(), recent.duty_7_days + worked, true)
  least.consider(:duty_14_days, limits.duty_14_days.most(), recent.duty_14_days + worked, true)
  least.consider(:duty_28_days, limits.duty_28_days.most(), recent.duty_28_days + worked, true)
  least.consider(
    :flying_28_days,
    limits.flying_28_days.most(),
    recent.flying_28_days + flown,
    in_air,
  )
  least.consider(
    :flying_365_days,
    limits.flying_365_days.most(),
    recent.flying_365_days + flown,
    in_air,
  )

  Tightest { minutes, rule } = least
  if minutes >= 0 { :spare(minutes, rule) } else { :over(-minutes, rule) }
}

// The rule with the least room so far. The minutes are negative if it's broken.
type Tightest { minutes: Int, rule: Rule }

// A rule whose total doesn't grow with the delay can only decide by being broken already.
fn Tightest.consider(edit self, rule: Rule, allowed: Size?, used: Size, grows: Bool) {
  limit = allowed else return
  minutes = limit - used
  if minutes >= 0 and not grows { return }
  if (minutes, Int(rule)) < (@minutes, Int(@rule)) { self = Tightest { minutes, rule } }
}
