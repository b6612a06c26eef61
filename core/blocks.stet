// Sixteen duties side by side, so that one load fills a vector with the same figure of each.

import ./duties { Duty, four_weeks, leap_year }

must only panic explicitly

pub const lanes = 16

// Zero means unknown, so a lane that was never filled in can't be found acceptable.
pub const unknown_rest: u16 = 0

pub type YearTotal = i32 where 0 <= it <= leap_year

// Checking a roster is limited by memory and not by arithmetic, so each figure is as narrow as its
// range allows.
pub data Block {
  start: [u16; lanes] = [0; lanes],
  flight_count: [u16; lanes] = [0; lanes],
  period: [u16; lanes] = [0; lanes],
  flying: [u16; lanes] = [0; lanes],
  rest_plus_one: [u16; lanes] = [unknown_rest; lanes],
  duty_7_days: [u16; lanes] = [0; lanes],
  duty_14_days: [u16; lanes] = [0; lanes],
  duty_28_days: [u16; lanes] = [0; lanes],
  flying_28_days: [u16; lanes] = [0; lanes],
  flying_365_days: [YearTotal; lanes] = [0; lanes],
}

pub fn Block.put(edit self, lane: Size, duty: Duty) {
  require lane < lanes

  @start[lane] = u16(duty.start)
  @flight_count[lane] = u16(duty.flight_count)
  @period[lane] = u16(duty.period)
  @flying[lane] = u16(duty.flying)

  // No limit can ask for more than four weeks' rest, so any longer one has the same verdict.
  @rest_plus_one[lane] = if duty.rest is some(rest) {
    u16(min(rest, four_weeks) + 1)
  } else {
    unknown_rest
  }

  @duty_7_days[lane] = u16(duty.recent.duty_7_days)
  @duty_14_days[lane] = u16(duty.recent.duty_14_days)
  @duty_28_days[lane] = u16(duty.recent.duty_28_days)
  @flying_28_days[lane] = u16(duty.recent.flying_28_days)
  @flying_365_days[lane] = i32(duty.recent.flying_365_days)
}
