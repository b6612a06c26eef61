// Shares out a page's order among its buckets. A near bucket is one whose duties all have the same
// minutes, so it's a single run.

import masks
import ./codes {
  Code, Counts, are_counts_of, bucket_at, bucket_count, decode, far_above, far_below, tally,
}
import ./keys { one_minute }
import ./pages { page_size }
import ./places { has_members, members_are_in_order, start_of }
import ./runs { PageNumber, Run, covers, is_in_place, rise, stride }
import ./sheets { Sheet }

must only panic explicitly

pub spec fn is_near(bucket: Int) -> Bool { bucket != far_below and bucket != far_above }

// Whether the runs are those of the used near buckets before `end`, in order.
pub spec fn are_near_runs(runs: [Run], codes: [Code], page: Int, end: Int) -> Bool {
  rise(runs)
    and (every run in runs {
      run.page == page and bucket_at(run.minutes) < end and fills_bucket(run, codes)
    })
    and every bucket in 0..end {
      not is_near(bucket)
        or tally(codes, bucket) == 0
        or any run in runs { bucket_at(run.minutes) == bucket }
    }
}

spec fn fills_bucket(run: Run, codes: [Code]) -> Bool {
  bucket = bucket_at(run.minutes)
  bucket >= 0
    and is_near(bucket)
    and run.first == start_of(codes, bucket)
    and run.size() == tally(codes, bucket) > 0
}

// Whether the buckets before `end` have their first places, and the rest still have their counts.
pub spec fn is_laid_out(buckets: Counts, codes: [Code], end: Int) -> Bool {
  every bucket, value in buckets {
    value
      == if bucket < end and tally(codes, bucket) > 0 {
        start_of(codes, bucket)
      } else {
        tally(codes, bucket)
      }
  }
}

// Gives each used bucket up to `last` its first place, and a run unless it's far. Returns how many
// duties they have. Few buckets are used, so it looks at 64 at a time.
internal inline fn lay_out(
  codes: ProofOnly<[Code]>,
  page: PageNumber,
  last: Size,
  edit buckets: Counts,
  edit runs: List<Run>,
) -> Size {
  require last < bucket_count
  proved require codes.size <= page_size and are_counts_of(buckets, codes) and runs.is_empty()
  claim result == start_of(codes, last + 1)
  claim is_laid_out(buckets, codes, last + 1) and are_near_runs(runs, codes, page, last + 1)

  var total: Size = 0
  spec var done = 0
  for group in 0..last / 64 + 1 {
    invariant done == min(64 * group, last + 1) and total == start_of(codes, done)
    invariant is_laid_out(buckets, codes, done) and are_near_runs(runs, codes, page, done)

    var used = masks.bitmask_x64(k => buckets[64 * group + k] != 0)
    while used != 0 {
      invariant 64 * group <= done <= min(64 * group + 64, last + 1)
        and total == start_of(codes, done)
      invariant every k in 0..64 {
        has_bit(used, k) == (64 * group + k >= done and tally(codes, 64 * group + k) > 0)
      }

      invariant is_laid_out(buckets, codes, done) and are_near_runs(runs, codes, page, done)

      bucket = 64 * group + masks.first_set_bit(used)
      if bucket > last { break }

      proof skipping_empty_buckets(codes, done, bucket)
      total = open_bucket(codes, page, bucket, total, edit buckets, edit runs)
      used = masks.clear_first_set_bit(used)
      spec done = bucket + 1
    }

    spec end = min(64 * group + 64, last + 1)

    proof skipping_empty_buckets(codes, done, end)
    spec done = end
  }

  total
}

inline fn open_bucket(
  codes: ProofOnly<[Code]>,
  page: PageNumber,
  bucket: Size,
  start: Size,
  edit buckets: Counts,
  edit runs: List<Run>,
) -> Size {
  proved require bucket < bucket_count and codes.size <= page_size
  proved require start == start_of(codes, bucket) and tally(codes, bucket) > 0
  proved require is_laid_out(buckets, codes, bucket) and are_near_runs(runs, codes, page, bucket)
  claim result == start_of(codes, bucket + 1)
  claim is_laid_out(buckets, codes, bucket + 1) and are_near_runs(runs, codes, page, bucket + 1)

  end = start + buckets[bucket]
  if decode(Code(bucket * one_minute)) is some(key) { runs.push(Run.of(key, page, start, end)) }

  buckets[bucket] = u32(start)
  end
}

proof fn skipping_empty_buckets(codes: [Code], from: Int, end: Int) {
  require from <= end, every bucket in from..end { tally(codes, bucket) == 0 }
  decreases end - from
  claim start_of(codes, end) == start_of(codes, from)

  if end > from { skipping_empty_buckets(codes, from, end - 1) }
}

pub proof fn near_runs_are_whole(runs: [Run], offsets: [u16], sheet: Sheet, page: Int, last: Int) {
  require are_near_runs(runs, sheet.codes, page, last + 1)
  require offsets.size == start_of(sheet.codes, last + 1) + stride
  require every bucket in 0..=last { has_members(offsets, sheet.codes, bucket, sheet.codes.size) }
  claim every run in runs { is_in_place(run, offsets, sheet, page) }
  claim every bucket in 0..=last { not is_near(bucket) or covers(runs, sheet, bucket) }

  prove every run in runs { run.is_whole(offsets, sheet) } by {
    near_run_is_whole(run, offsets, sheet)
  }
}

proof fn near_run_is_whole(run: Run, offsets: [u16], sheet: Sheet) {
  spec bucket = bucket_at(run.minutes)

  require fills_bucket(run, sheet.codes), run.last < offsets.size - stride
  require has_members(offsets, sheet.codes, bucket, sheet.codes.size)

  claim run.is_whole(offsets, sheet)

  members_are_in_order(sheet.codes, bucket, sheet.codes.size)
}
