// Sixteen duties side by side, so that one load fills a vector with the same figure of each.

import ./duties { Duty, four_weeks, leap_year, minutes_per_day }

must only panic explicitly

pub const lanes = 16

// Zero means unknown, so a lane that was never filled in can't be found acceptable.
pub const unknown_rest: u16 = 0

// A time of day takes this many bits, which leaves room above it for the top of the year's total.
const start_bits = 11

expect minutes_per_day <= 1 << start_bits and leap_year >> 16 < 1 << (16 - start_bits)

// Checking a roster is limited by memory and not by arithmetic, so each figure is as narrow as its
// range allows. A block fills exactly five cache lines.
pub data Block {
  start_and_year_top: [u16; lanes] = [0; lanes],
  flight_count: [u16; lanes] = [0; lanes],
  period: [u16; lanes] = [0; lanes],
  flying: [u16; lanes] = [0; lanes],
  rest_plus_one: [u16; lanes] = [unknown_rest; lanes],
  duty_7_days: [u16; lanes] = [0; lanes],
  duty_14_days: [u16; lanes] = [0; lanes],
  duty_28_days: [u16; lanes] = [0; lanes],
  flying_28_days: [u16; lanes] = [0; lanes],
  year_bottom: [u16; lanes] = [0; lanes],
}

pub fn Block.put(edit self, lane: Size, duty: Duty) {
  require lane < lanes

  year = duty.recent.flying_365_days
  @start_and_year_top[lane] = u16(duty.start | ((year >> 16) << start_bits))
  @flight_count[lane] = u16(duty.flight_count)
  @period[lane] = u16(duty.period)
  @flying[lane] = u16(duty.flying)

  // No limit can ask for more than four weeks' rest, so any longer one has the same verdict.
  @rest_plus_one[lane] = if duty.rest is some(rest) {
    u16(min(rest, four_weeks) + 1)
  } else {
    unknown_rest
  }

  @duty_7_days[lane] = u16(duty.recent.duty_7_days)
  @duty_14_days[lane] = u16(duty.recent.duty_14_days)
  @duty_28_days[lane] = u16(duty.recent.duty_28_days)
  @flying_28_days[lane] = u16(duty.recent.flying_28_days)
  @year_bottom[lane] = u16(year & 0xffff)
}

pub inline fn Block.start(self, lane: Size) -> u16 {
  require lane < lanes

  @start_and_year_top[lane] & ((1 << start_bits) - 1)
}

pub inline fn Block.flying_365_days(self, lane: Size) -> i32 {
  require lane < lanes

  i32(@start_and_year_top[lane] >> start_bits) * (1 << 16) + i32(@year_bottom[lane])
}
