// Puts the duties of one page in order of their minutes. It's a counting sort, since many duties
// share few values.

import ./codes {
  Counts, are_counts_of, bucket_for, bucket_of, far_above, far_below, rest_unknown_bucket, tally,
  too_many_flights_bucket,
}
import ./far_runs { add_far }
import ./near_runs { lay_out, near_runs_are_whole }
import ./places { scatter }
import ./runs { PageNumber, Run, rise, stride }
import ./sheets { Sheet }

must only panic explicitly

// Both lists are worst first. Duties that tie are in the page's order.
pub data Order { offsets: List<u16>, runs: List<Run> }

// Whether it has a whole run for each duty of the sheet that has fewer minutes than `delay`.
pub spec fn Order.ranks(self, sheet: Sheet, page: Int, delay: Int) -> Bool {
  rise(@runs)
    and (every run in @runs { run.page == page and run.is_whole(@offsets, sheet) })
    and every offset in 0..sheet.codes.size {
      sheet.minutes(offset) >= delay or any run in @runs { run.minutes == sheet.minutes(offset) }
    }
}

// Makes an empty order, with room for that many duties.
pub fn Order.new(room: Size) -> Order {
  var offsets = List<u16>()
  offsets.reserve_exact(room + stride)
  Order { offsets, runs: [] }
}

// Fills it with at least the duties that have fewer minutes than `delay`. Each bucket holds its
// count at first, and is then used for the place where its next duty goes.
internal simd fn Order.fill(
  edit self,
  sheet: Sheet,
  page: PageNumber,
  delay: Size,
  edit buckets: Counts,
) {
  proved require are_counts_of(buckets, sheet.codes)
  claim @ranks(sheet, page, delay)

  last = bucket_for(max(delay, 1) - 1)
  far_start = Int(buckets[rest_unknown_bucket]) + Int(buckets[too_many_flights_bucket])
  (below, above) =
    (Int(buckets[far_below]), if last == far_above { Int(buckets[far_above]) } else { 0 })
  var runs = List<Run>()
  total = lay_out(proof_only(sheet.codes), page, last, edit buckets, edit runs)
  var offsets = @offsets.take()
  offsets.clear()
  offsets.grow_by(total + stride, 0)
  scatter(sheet.codes, last, edit buckets, edit offsets)

  proof near_runs_are_whole(runs, offsets, sheet, page, last)
  if below > 0 {
    add_far(
      sheet,
      page,
      proof_only(far_below),
      far_start,
      far_start + below,
      edit offsets,
      edit runs,
    )
  }

  if above > 0 {
    add_far(sheet, page, proof_only(far_above), total - above, total, edit offsets, edit runs)
  }

  prove every offset in 0..sheet.codes.size {
    tally(sheet.codes, bucket_of(sheet.codes[offset])) > 0
  }

  self = Order { offsets, runs }
}
