// What a line needs to know of each of its duties.

import ./blocks { Packed }
import ./duties { Duty, Minutes, YearMinutes, four_weeks, leap_year }
import ./grids { Cell, Grid, flying_limit, forbidden, period_limit }
import ./limits { Limits, Rule, counted_rest, keeps_after, longest_extended_period, sets_limit }
import ./verdicts { Verdict }

must only panic explicitly

// A duty takes at least a minute, so no margin is a whole period.
pub type Margin = Int where 0 <= it < longest_extended_period

pub data Link {
  // An unknown rest counts as 0.
  rest: Minutes,
  // The period, and the work after landing.
  worked: Int where 0 <= it <= 2 * four_weeks,
  // What it has to spare alone. It's 0 if it isn't acceptable, so that no later duty can lower it.
  margin: Margin = 0,
  // For each rule, how many of an earlier duty's late minutes it can take before it breaks. It's
  // none if they can't break it, or if the duty sets no limit by that rule.
  rooms: [YearMinutes?; Rule.all.size] = [none; Rule.all.size],
}

pub fn Link.room(self, rule: Rule) -> YearMinutes? { @rooms[Int(rule)] }

// A rule's room is the longest delay that the duty can take from one that ends just as it starts,
// if their span is longer than every window.
pub spec fn Link.describes(self, duty: Duty, limits: Limits) -> Bool {
  opaque

  @rest == counted_rest(duty)
    and @worked == duty.period + limits.after_landing
    and @margin == (if Verdict.of(duty, limits) is :spare(minutes, _) { minutes } else { 0 })
    and every rule: Rule {
      if @room(rule) is some(room) {
        sets_limit(rule, duty, limits)
          and keeps_after(rule, duty, limits, room, 0, leap_year, true)
          and not keeps_after(rule, duty, limits, room + 1, 0, leap_year, true)
      } else {
        not sets_limit(rule, duty, limits)
          or keeps_after(rule, duty, limits, leap_year + 1, 0, leap_year, true)
      }
    }
}

internal inline fn Link.of(
  packed: Packed,
  duty: ProofOnly<Duty>,
  alone: Verdict,
  grid: Grid,
  limits: Limits,
) -> Link {
  proved require packed.holds(duty) and alone == Verdict.of(duty, limits) and grid.matches(limits)
  claim result.describes(duty, limits)

  rest = max(packed.get(:rest_plus_one) - 1, 0)
  flown = packed.get(:flying)
  period = flown + packed.get(:on_the_ground)
  worked = period + limits.after_landing
  var link = Link { rest, worked }
  (start, flight_count) = (packed.get(:start), packed.get(:flight_count))
  match alone {
    :spare(margin, _) => {
      link.margin = margin
      longest = Int(period_limit(grid.cell(start, flight_count)))
      link.rooms[Int(Rule.minimum_rest)] = rest - limits.minimum_rest
      link.rooms[Int(Rule.duty_period)] = longest + rest - limits.full_rest - period
    }
    :rest_unknown if fits_tables(period, flown, grid.cell(start, flight_count)) => {}
    else => return link
  }

  // An unknown rest is reported whatever else is wrong, so its duty's hours may be over a limit.
  if link.allow_hours(packed, limits) { link } else { Link { rest, worked } }
}

// Whether both tables allow a duty as planned, if nothing comes off its period for a short rest.
inline fn fits_tables(period: Int, flown: Int, cell: Cell) -> Bool {
  period <= period_limit(cell) < forbidden and flown <= flying_limit(cell) < forbidden
}

// Records the room that each rolling limit leaves. Returns false if one is broken already.
inline fn Link.allow_hours(edit self, packed: Packed, limits: Limits) -> Bool {
  flown = packed.get(:flying)
  @allow(:duty_7_days, limits.duty_7_days.most(), packed.get(:duty_7_days) + @worked)
    and @allow(:duty_14_days, limits.duty_14_days.most(), packed.get(:duty_14_days) + @worked)
    and @allow(:duty_28_days, limits.duty_28_days.most(), packed.get(:duty_28_days) + @worked)
    and @allow(:flying_28_days, limits.flying_28_days.most(), packed.get(:flying_28_days) + flown)
    and @allow(
      :flying_365_days,
      limits.flying_365_days.most(),
      packed.get(:flying_365_days) + flown,
    )
}

inline fn Link.allow(edit self, rule: Rule, allowed: Int?, used: Int) -> Bool {
  most = allowed else return true
  if used > most { return false }
  @rooms[Int(rule)] = most - used
  true
}
