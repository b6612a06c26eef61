// A far bucket has duties with many different minutes, so it's sorted again and cut into runs.

import ./codes { bucket_at, bucket_count, bucket_of, tally }
import ./keys { minutes_of }
import ./pages { page_size }
import ./places { buckets_are_apart, has_members, members, members_are_in_order, start_of }
import ./runs { PageNumber, Run, covers, is_in_place, rise, stride }
import ./sheets { Sheet }

must only panic explicitly

// Sorts a far bucket's part of `offsets` by its duties' whole keys, and adds its runs.
internal fn add_far(
  sheet: Sheet,
  page: PageNumber,
  bucket: ProofOnly<Size>,
  start: Size,
  end: Size,
  edit offsets: [u16],
  edit runs: List<Run>,
) {
  spec size = sheet.codes.size
  proved require start == start_of(sheet.codes, bucket)
    and end == start + tally(sheet.codes, bucket)
  proved require end <= offsets.size - stride and has_members(offsets, sheet.codes, bucket, size)
  proved require rise(runs) and every run in runs {
    is_in_place(run, offsets, sheet, page) and bucket_at(run.minutes) != bucket
  }

  claim rise(runs) and every run in runs { is_in_place(run, offsets, sheet, page) }
  claim every run in runs { bucket_at(run.minutes) == bucket or (old runs).has(run) }
  claim covers(runs, sheet, bucket)
  claim every other in 0..bucket_count {
    if covers(old runs, sheet, other) { covers(runs, sheet, other) }
  }

  claim every other in 0..bucket_count {
    if other != bucket and has_members(old offsets, sheet.codes, other, size) {
      has_members(offsets, sheet.codes, other, size)
    }
  }

  // No other bucket overlaps the part that's sorted.
  prove every other in 0..bucket_count {
    other == bucket
      or start_of(sheet.codes, other) + tally(sheet.codes, other) <= start
      or end <= start_of(sheet.codes, other)
  }

  sort_far(sheet, bucket, edit offsets[start..end])
  prove every run in runs { run.is_whole(offsets, sheet) } by {
    buckets_are_apart(sheet.codes, bucket_at(run.minutes), bucket)
    buckets_are_apart(sheet.codes, bucket, bucket_at(run.minutes))
  }

  far = runs_of(sheet, page, bucket, offsets, start, end)
  runs = inserted(runs, far, bucket)
}

// Whether these are the offsets of a bucket's duties, worst first.
spec fn is_ranked(order: [u16], sheet: Sheet, bucket: Int) -> Bool {
  (every offset in order {
    offset < sheet.codes.size and bucket_of(sheet.codes[offset]) == bucket
  })
    and (every offset, code in sheet.codes { bucket_of(code) != bucket or order.has(u16(offset)) })
    and every j in 0..order.size {
      every i in 0..j {
        (sheet.minutes(order[i]), order[i]) < (sheet.minutes(order[j]), order[j])
      }
    }
}

fn sort_far(sheet: Sheet, bucket: ProofOnly<Size>, edit order: [u16]) {
  proved require order == members(sheet.codes, bucket, sheet.codes.size)
  claim is_ranked(order, sheet, bucket)

  proof members_are_in_order(sheet.codes, bucket, sheet.codes.size)
  order.sort_by_int(offset => minutes_of(sheet.key(offset)))
  prove every offset in order {
    offset < sheet.codes.size and sheet.minutes(offset) == minutes_of(sheet.key(offset))
  }
}

// Returns the runs of a bucket whose part of `offsets` is in order.
fn runs_of(
  sheet: Sheet,
  page: PageNumber,
  bucket: ProofOnly<Size>,
  offsets: [u16],
  start: Size,
  end: Size,
) -> List<Run> {
  proved require start <= end <= min(page_size, offsets.size - stride)
    and is_ranked(offsets[start..end], sheet, bucket)
  claim rise(result) and covers(result, sheet, bucket)
  claim every run in result {
    run.page == page
      and run.is_whole(offsets, sheet)
      and start <= run.first
      and run.last < end
      and bucket_at(run.minutes) == bucket
  }

  var runs = List<Run>(), first = start
  while first < end {
    invariant every run in runs {
      run.page == page
        and run.is_whole(offsets, sheet)
        and start <= run.first
        and run.last < end
        and bucket_at(run.minutes) == bucket
        and (first == end or run.minutes < sheet.minutes(offsets[first]))
    }

    invariant every at in start..first {
      any run in runs { run.minutes == sheet.minutes(offsets[at]) }
    }

    key = sheet.key(offsets[first])
    var next = first + 1
    while next < end and minutes_of(sheet.key(offsets[next])) == minutes_of(key) {
      invariant first < next <= end
        and every at in first..next { sheet.minutes(offsets[at]) == minutes_of(key) }

      next += 1
    }

    run = Run.of(key, page, first, next)
    runs.push(run)
    first = next
  }

  runs
}

// Puts a bucket's runs among those of other buckets.
fn inserted(runs: [Run], more: [Run], bucket: ProofOnly<Size>) -> List<Run> {
  proved require rise(runs) and every run in runs { bucket_at(run.minutes) != bucket }
  proved require rise(more) and every run in more { bucket_at(run.minutes) == bucket }
  claim rise(result)
  claim every run in result { runs.has(run) or more.has(run) }
  claim (every run in runs { result.has(run) }) and every run in more { result.has(run) }

  var all = runs + more
  all.sort_by_int(run => run.minutes)
  all
}
