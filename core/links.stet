// What a line needs to know of each of its duties.

import ./blocks { Packed }
import ./duties { Duty, Minutes, YearMinutes, four_weeks, leap_year }
import ./grids { Cell, Grid, flying_limit, forbidden, period_limit }
import ./limits { Limits, Rule, counted_rest, keeps_after, longest_extended_period, sets_limit }
import ./verdicts { Verdict }

must only panic explicitly

// A duty takes at least a minute, so no margin is a whole period.
pub type Margin = Int where 0 <= it < longest_extended_period

// For each rule, how many of an earlier duty's late minutes a duty can take before it breaks. It's
// none if they can't break it, or if the duty sets no limit by that rule.
pub type Rooms = [YearMinutes?; Rule.all.size]

const no_rooms: Rooms = [none; Rule.all.size]

pub data Link {
  // An unknown rest counts as 0.
  rest: Minutes,
  // The period, and the work after landing.
  worked: Int where 0 <= it <= 2 * four_weeks,
  // What it has to spare alone. It's 0 if it isn't acceptable, so that no later duty can lower it.
  margin: Margin = 0,
  rooms: Rooms = no_rooms,
}

pub fn Link.room(self, rule: Rule) -> YearMinutes? { @rooms[Int(rule)] }

// A rule's room is the longest delay that the duty can take from one that ends just as it starts,
// if their span is longer than every window.
pub spec fn Link.describes(self, duty: Duty, limits: Limits) -> Bool {
  opaque

  @rest == counted_rest(duty)
    and @worked == duty.period + limits.after_landing
    and @margin == (if Verdict.of(duty, limits) is :spare(minutes, _) { minutes } else { 0 })
    and every rule: Rule {
      if @room(rule) is some(room) {
        sets_limit(rule, duty, limits)
          and keeps_after(rule, duty, limits, room, 0, leap_year, true)
          and not keeps_after(rule, duty, limits, room + 1, 0, leap_year, true)
      } else {
        not sets_limit(rule, duty, limits)
          or keeps_after(rule, duty, limits, leap_year + 1, 0, leap_year, true)
      }
    }
}

internal inline fn Link.of(
  packed: Packed,
  duty: ProofOnly<Duty>,
  alone: Verdict,
  grid: Grid,
  limits: Limits,
) -> Link {
  proved require packed.holds(duty) and alone == Verdict.of(duty, limits) and grid.matches(limits)
  claim result.describes(duty, limits)

  rest = max(packed.get(:rest_plus_one) - 1, 0)
  worked = period_of(packed) + limits.after_landing
  cell = grid.cell(packed.get(:start), packed.get(:flight_count))
  match alone {
    :spare(margin, _) => {
      longest = Int(period_limit(cell))
      var rooms = Hours.of(packed, limits).rooms(limits)
      rooms[Int(Rule.minimum_rest)] = rest - limits.minimum_rest
      rooms[Int(Rule.duty_period)] = longest + rest - limits.full_rest - period_of(packed)
      Link { rest, worked, margin, rooms }
    }
    :rest_unknown if lacks_only_rest(packed, cell, limits) => Link {
      rest,
      worked,
      rooms: Hours.of(packed, limits).rooms(limits),
    }
    else => Link { rest, worked }
  }
}

inline fn period_of(packed: Packed) -> Int { packed.get(:flying) + packed.get(:on_the_ground) }

// Whether a duty would be acceptable after four weeks' rest. Its verdict doesn't say, since an
// unknown rest is reported whatever else is wrong.
inline fn lacks_only_rest(packed: Packed, cell: Cell, limits: Limits) -> Bool {
  period_of(packed) <= period_limit(cell) < forbidden
    and packed.get(:flying) <= flying_limit(cell) < forbidden
    and Hours.of(packed, limits).are_within(limits)
}

// The minutes in each rolling window, with those of the duty as planned.
type Hours {
  duty_7_days: Size,
  duty_14_days: Size,
  duty_28_days: Size,
  flying_28_days: Size,
  flying_365_days: Size,
}

inline fn Hours.of(packed: Packed, limits: Limits) -> Hours {
  worked = period_of(packed) + limits.after_landing
  flown = packed.get(:flying)
  Hours {
    duty_7_days: packed.get(:duty_7_days) + worked,
    duty_14_days: packed.get(:duty_14_days) + worked,
    duty_28_days: packed.get(:duty_28_days) + worked,
    flying_28_days: packed.get(:flying_28_days) + flown,
    flying_365_days: packed.get(:flying_365_days) + flown,
  }
}

inline fn Hours.are_within(self, limits: Limits) -> Bool {
  is_within(@duty_7_days, limits.duty_7_days.most())
    and is_within(@duty_14_days, limits.duty_14_days.most())
    and is_within(@duty_28_days, limits.duty_28_days.most())
    and is_within(@flying_28_days, limits.flying_28_days.most())
    and is_within(@flying_365_days, limits.flying_365_days.most())
}

inline fn is_within(used: Size, limit: YearMinutes?) -> Bool {
  limit is not some(most) or used <= most
}

// The room that each rolling limit leaves. The other rules get none.
inline fn Hours.rooms(self, limits: Limits) -> Rooms {
  proved require @are_within(limits)

  var rooms = no_rooms
  rooms[Int(Rule.duty_7_days)] = room_left(@duty_7_days, limits.duty_7_days.most())
  rooms[Int(Rule.duty_14_days)] = room_left(@duty_14_days, limits.duty_14_days.most())
  rooms[Int(Rule.duty_28_days)] = room_left(@duty_28_days, limits.duty_28_days.most())
  rooms[Int(Rule.flying_28_days)] = room_left(@flying_28_days, limits.flying_28_days.most())
  rooms[Int(Rule.flying_365_days)] = room_left(@flying_365_days, limits.flying_365_days.most())
  rooms
}

inline fn room_left(used: Size, limit: YearMinutes?) -> YearMinutes? {
  proved require is_within(used, limit)

  (try limit) - used
}
