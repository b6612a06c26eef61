// Ranks a roster's keys by a counting sort, since many duties share few values of minutes.

import masks
import ./duties { four_weeks }
import ./keys { Key, fewest_minutes, minutes_of, one_minute, rest_unknown }

// Returns the positions of the keys with fewer minutes than `delay`, fewest first. Those with the
// same minutes stay in order.
pub simd fn rank_below(keys: [Key], delay: Size) -> List<Size> {
  // No margin is as long as four weeks, so a longer delay picks the same duties.
  end = min(delay, four_weeks)
  cutoff = i32(end * one_minute)
  lowest = lowest_minutes(keys)

  // Each bucket holds its count at first, and then the place where its next position goes.
  var buckets = List.filled(special_buckets + end - lowest, 0)
  each_below(keys, cutoff, at => { buckets[bucket_of(keys[at], lowest)] += 1 })

  var total = 0
  for edit bucket in buckets { (bucket, total) = (total, total + bucket) }

  var ranked = List<Size>.filled(total, 0)
  each_below(keys, cutoff, at => {
    edit place = buckets[bucket_of(keys[at], lowest)]
    ranked[place] = at
    place += 1
  })

  ranked
}

// The two verdicts without minutes get the first buckets, which skips the wide gap above their
// keys.
const special_buckets = 2

inline fn bucket_of(key: Key, lowest: Int) -> Int {
  minutes = minutes_of(key)
  if minutes < fewest_minutes { return minutes - minutes_of(rest_unknown) }
  special_buckets + minutes - lowest
}

// Returns the minutes of the worst breach, or 0 if there's none.
inline fn lowest_minutes(keys: [Key]) -> Int {
  var lowest: Key = 0
  for key in keys {
    lowest = min(lowest, if key < fewest_minutes * one_minute { 0 } else { key })
  }

  minutes_of(lowest)
}

// Compares 64 keys at a time, which avoids a branch on each that couldn't be predicted.
inline fn each_below(keys: [Key], cutoff: i32, visit: fn(Size)) {
  var at: Size = 0
  while at + 64 <= keys.size {
    var mask = masks.bitmask_x64(k => keys[at + k] < cutoff)
    while mask != 0 {
      visit(at + masks.first_set_bit(mask))
      mask = masks.clear_first_set_bit(mask)
    }

    at += 64
  }

  for position in at..keys.size {
    if keys[position] < cutoff { visit(position) }
  }
}
