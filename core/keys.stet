// A verdict packed into one vector lane, as its spare minutes times eight plus its rule's position.
// The minutes are negative if the rule is broken. So the least of several keys is the tightest
// rule's, and of rules that tie, the first one's.

import ./duties { Duty, four_weeks, leap_year }
import ./limits { Limits, Rule, longest_extended_period, most_discretion }
import ./verdicts { Verdict }

must only panic explicitly

pub const rule_bits = 3
pub const one_minute = 1 << rule_bits

expect Rule.all.size <= one_minute

// No bits in a lane can give fewer minutes than this, so the verdicts that have none come below it.
pub const fewest_minutes = -(1 << 21)
pub const too_many_flights = (fewest_minutes - 1) * one_minute
pub const rest_unknown = (fewest_minutes - 2) * one_minute

// What a lane can come to, whatever its bits are, so the vector code needs no test of its range.
pub type LaneKey = i32 where rest_unknown <= it < ((1 << 16) + most_discretion) * one_minute

const worst_breach = leap_year + four_weeks

// What a real duty can come to. It takes at least a minute, so no margin is a whole period.
pub type Key = i32
  where rest_unknown <= it < fewest_minutes * one_minute
    or -worst_breach * one_minute <= it < longest_extended_period * one_minute

// The key that the vector code has to give a duty.
pub spec fn key_for(duty: Duty, limits: Limits) -> Key {
  opaque

  claim unpack(result) == Verdict.of(duty, limits)

  match Verdict.of(duty, limits) {
    :spare(minutes, rule) | :knock_on(minutes, rule, _) => i32(minutes * one_minute + Int(rule))
    :over(minutes, rule) => i32(-minutes * one_minute + Int(rule))
    :too_many_flights => too_many_flights
    :rest_unknown => rest_unknown
  }
}

pub inline fn pack(minutes: i32, rule: Rule) -> i32 {
  require -(1 << 24) <= minutes <= 1 << 24

  minutes * one_minute + i32(Int(rule))
}

pub inline fn minutes_of(key: Key) -> Int { key >> rule_bits }

pub fn unpack(key: Key) -> Verdict {
  minutes = minutes_of(key)
  if minutes == minutes_of(rest_unknown) { return :rest_unknown }
  if minutes == minutes_of(too_many_flights) { return :too_many_flights }

  if minutes >= 0 { :spare(minutes, rule_of(key)) } else { :over(-minutes, rule_of(key)) }
}

// A key or a code has its rule's position in its lowest bits.
pub inline fn rule_of(bits: i32) -> Rule { Rule.all[Int(bits & (one_minute - 1))] }
