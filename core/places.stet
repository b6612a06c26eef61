// A counting sort of a page's offsets, by the buckets of their codes.

import ./codes { Code, Counts, bucket_count, bucket_of, tally }
import ./keys { one_minute }
import ./pages { page_size }
import ./picks { batch_size, low_offsets, pick }

must only panic explicitly

// Where a bucket's duties begin, once they're sorted.
pub spec fn start_of(codes: [Code], bucket: Int) -> Int {
  opaque

  claim 0 <= result <= codes.size

  codes.count(code => bucket_of(code) < bucket)
}

pub proof fn buckets_are_apart(codes: [Code], low: Int, high: Int) {
  claim if low < high {
    start_of(codes, low) + tally(codes, low) <= start_of(codes, high)
  }
}

// The offsets before `end` whose codes are in a bucket.
pub spec fn members(codes: [Code], bucket: Int, end: Int) -> [u16] {
  require 0 <= end <= codes.size <= page_size
  decreases end
  claim result.size == tally(codes[..end], bucket)

  if end == 0 { return [] }
  earlier = members(codes, bucket, end - 1)
  if bucket_of(codes[end - 1]) == bucket { earlier + [u16(end - 1)] } else { earlier }
}

// Whether a bucket's part of `offsets` begins with its members before `end`.
pub spec fn has_members(offsets: [u16], codes: [Code], bucket: Int, end: Int) -> Bool {
  require 0 <= end <= codes.size <= page_size

  start = start_of(codes, bucket)
  every i, member in members(codes, bucket, end) {
    start + i < offsets.size and offsets[start + i] == member
  }
}

// Whether the buckets up to `last` have their duties before `end`. An empty bucket needs no place.
spec fn are_placed(codes: [Code], last: Int, places: Counts, offsets: [u16], end: Int) -> Bool {
  opaque

  require 0 <= end <= codes.size <= page_size, last < bucket_count

  every bucket in 0..=last {
    has_members(offsets, codes, bucket, end)
      and (tally(codes, bucket) == 0
        or places[bucket] == start_of(codes, bucket) + members(codes, bucket, end).size)
  }
}

// Writes the offset of each code in the buckets up to `last`, at its bucket's next place.
internal inline fn scatter(codes: [Code], last: Size, edit places: Counts, edit offsets: [u16]) {
  require codes.size <= page_size, last < bucket_count
  proved require start_of(codes, last + 1) <= offsets.size
  proved require every bucket in 0..=last {
    tally(codes, bucket) == 0 or places[bucket] == start_of(codes, bucket)
  }

  claim every bucket in 0..=last { has_members(offsets, codes, bucket, codes.size) }

  highest = Code((last + 1) * one_minute - 1)
  var picked = [u16(0); batch_size]
  for batch in 0..codes.size.ceil_div(batch_size) {
    invariant are_placed(codes, last, places, offsets, min(batch * batch_size, codes.size))

    start = batch * batch_size
    end = min(start + batch_size, codes.size)
    count = pick(codes, start, end, highest, edit picked)
    spec low = low_offsets(codes, highest, start, end)
    proof nothing_is_skipped(codes, highest, start, end)
    for i, offset in picked[..count] {
      // The codes between two picks are in higher buckets, so passing over them changes nothing.
      invariant are_placed(codes, last, places, offsets, after(low, i, start))

      proof skipping_high_codes(codes, last, places, offsets, after(low, i, start), offset)
      place(codes, proof_only(last), Int(offset), edit places, edit offsets)
    }

    proof skipping_high_codes(codes, last, places, offsets, after(low, count, start), end)
  }
}

inline fn place(
  codes: [Code],
  last: ProofOnly<Size>,
  offset: Size,
  edit places: Counts,
  edit offsets: [u16],
) {
  proved require offset < codes.size <= page_size
    and bucket_of(codes[offset]) <= last < bucket_count
  proved require start_of(codes, last + 1) <= offsets.size
  proved require are_placed(codes, last, places, offsets, offset)
  claim are_placed(codes, last, places, offsets, offset + 1)

  spec own = bucket_of(codes[offset])
  proof { buckets_are_apart(codes, own, last + 1) }

  prove every other in 0..=last {
    other == own
      or not start_of(codes, other)
        <= places[own]
        < start_of(codes, other) + members(codes, other, offset).size
  } by {
    buckets_are_apart(codes, other, own)
    buckets_are_apart(codes, own, other)
  }

  edit next = places[bucket_of(codes[offset])]
  offsets.prefetch(Int(next) + 4)
  offsets[Int(next)] = u16(offset)
  next += 1
}

// The offset that follows the first `count` of those that were picked.
spec fn after(low: [u16], count: Int, start: Int) -> Int {
  require 0 <= count <= low.size

  if count == 0 { start } else { low[count - 1] + 1 }
}

proof fn nothing_is_skipped(codes: [Code], highest: Code, start: Int, end: Int) {
  require 0 <= start <= end <= codes.size <= page_size
  decreases end

  spec low = low_offsets(codes, highest, start, end)
  claim every offset in low { start <= offset < end and codes[offset] <= highest }
  claim every i, offset in low {
    after(low, i, start) <= offset
      and every other in after(low, i, start)..offset { codes[other] > highest }
  }

  claim every other in after(low, low.size, start)..end { codes[other] > highest }

  if end > start { nothing_is_skipped(codes, highest, start, end - 1) }
}

proof fn skipping_high_codes(
  codes: [Code],
  last: Int,
  places: Counts,
  offsets: [u16],
  from: Int,
  end: Int,
) {
  require 0 <= from <= end <= codes.size <= page_size, last < bucket_count
  require every offset in from..end { bucket_of(codes[offset]) > last }
  require are_placed(codes, last, places, offsets, from)
  decreases end
  claim are_placed(codes, last, places, offsets, end)

  if end > from {
    skipping_high_codes(codes, last, places, offsets, from, end - 1)
  }
}

pub proof fn members_are_in_order(codes: [Code], bucket: Int, end: Int) {
  require 0 <= end <= codes.size <= page_size
  decreases end

  spec all = members(codes, bucket, end)
  claim every offset in all { offset < end and bucket_of(codes[offset]) == bucket }
  claim every offset in 0..end { bucket_of(codes[offset]) != bucket or all.has(u16(offset)) }
  claim every j in 0..all.size {
    every i in 0..j { all[i] < all[j] }
  }

  if end > 0 { members_are_in_order(codes, bucket, end - 1) }
}
