// A verdict packed into one vector lane, as its spare minutes times eight plus its rule's position.
// The minutes are negative if the rule is broken. So the least of several keys is the tightest
// rule's, and of rules that tie, the first one's.

import ./limits { Rule }
import ./verdicts { Verdict }

must only panic explicitly

pub const rule_bits = 3
pub const one_minute = 1 << rule_bits

expect Rule.all.size <= one_minute

// No rule can be broken by more than this, so the verdicts that have no minutes come below it. It
// allows for any bits in a packed duty, so the vector code needs no test of a key's range.
pub const fewest_minutes = -(1 << 21)
pub const too_many_flights = (fewest_minutes - 1) * one_minute
pub const rest_unknown = (fewest_minutes - 2) * one_minute

// No margin is longer than the duty period's limit, which has 16 bits.
pub type Key = i32 where rest_unknown <= it < (1 << 16) * one_minute

pub inline fn pack(minutes: i32, rule: Rule) -> i32 {
  require -(1 << 24) <= minutes <= 1 << 24

  minutes * one_minute + i32(Int(rule))
}

pub inline fn minutes_of(key: Key) -> Int { key >> rule_bits }

pub fn unpack(key: Key) -> Verdict {
  minutes = minutes_of(key)
  if minutes == minutes_of(rest_unknown) { return :rest_unknown }
  if minutes == minutes_of(too_many_flights) { return :too_many_flights }

  if minutes >= 0 { :spare(minutes, rule_of(key)) } else { :over(-minutes, rule_of(key)) }
}

// A key or a code has its rule's position in its lowest bits.
pub inline fn rule_of(bits: i32) -> Rule { Rule.all[Int(bits & (one_minute - 1))] }
