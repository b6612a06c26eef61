// A key cut down to 16 bits, which halves the memory that a check writes and its readers visit. A
// code still ends in its rule's position, and above that is its bucket, which ranks as the minutes
// do. Keys that are days away from zero don't fit, so their codes only say which way they lie.

import ./keys { Key, LaneKey, fewest_minutes, minutes_of, one_minute, rest_unknown, rule_bits }

must only panic explicitly

pub type Code = u16

pub const bucket_count = 1 << (16 - rule_bits)

// How many duties each bucket has.
pub type Counts = [u32; bucket_count]

// The verdicts that have no minutes come first, in the order of their keys.
pub const rest_unknown_bucket = 0
pub const too_many_flights_bucket = 1

// The buckets of the keys that don't fit.
pub const far_below = 2
pub const far_above = bucket_count - 1

// The bucket of a duty with no minutes to spare. That leaves room for a margin of 34 hours, and a
// breach of 102.
pub const zero_bucket = bucket_count * 3 / 4

pub inline fn encode(key: LaneKey) -> u32 {
  shifted = key + zero_bucket * one_minute
  near = min(max(shifted, far_below * one_minute), far_above * one_minute)
  u32(if key < fewest_minutes * one_minute { key - rest_unknown } else { near })
}

pub inline fn bucket_of(code: Code) -> Size { Int(code >> rule_bits) }

pub spec fn tally(codes: [Code], bucket: Int) -> Int {
  claim 0 <= result <= codes.size

  codes.count(code => bucket_of(code) == bucket)
}

pub spec fn are_counts_of(counts: Counts, codes: [Code]) -> Bool {
  every bucket, count in counts { count == tally(codes, bucket) }
}

internal inline fn count_codes(codes: [Code], edit counts: Counts) {
  proved require every count in counts { count + codes.size <= u32.max_value() }
  claim every bucket, count in counts { count == (old counts)[bucket] + tally(codes, bucket) }

  for code in codes { counts[bucket_of(code)] += 1 }
}

pub inline fn is_far(code: Code) -> Bool {
  bucket = code >> rule_bits
  (bucket == far_below) | (bucket == far_above)
}

// The bucket of a key with that many minutes.
pub spec fn bucket_at(minutes: Int) -> Int {
  if minutes < fewest_minutes { return minutes - minutes_of(rest_unknown) }
  min(max(minutes + zero_bucket, far_below), far_above)
}

// Returns the bucket of a duty with that many minutes to spare.
pub fn bucket_for(spare: Size) -> Size { min(spare + zero_bucket, far_above) }

// Returns the key that a code stands for, or none if it's far.
pub inline fn decode(code: Code) -> Key? {
  if far_below < bucket_of(code) < far_above { return i32(code) - zero_bucket * one_minute }
  if bucket_of(code) < far_below { i32(code) + rest_unknown } else { none }
}
