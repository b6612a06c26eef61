// Puts the duties of one page in order of their minutes. It's a counting sort, since many duties
// share few values.

import masks
import ./codes { Code, Counts, bucket_count, bucket_for, bucket_of, decode }
import ./keys { Key, minutes_of, one_minute }
import ./pages { page_size }
import ./picks { batch_size, pick }
import ./sheets { Sheet }

type PageNumber = Int where 0 <= it < (1 << 56) / page_size

// Duties of one page that have the same minutes, as a range of that page's order.
pub data Run { minutes: i32, first: u16, last: u16, page: PageNumber }

fn Run.of(key: Key, page: Size, start: Size, end: Size) -> Run {
  Run { minutes: i32(minutes_of(key)), first: u16(start), last: u16(end - 1), page }
}

pub fn Run.size(self) -> Size { Int(@last) + 1 - Int(@first) }

// Runs are copied this many duties at a time, so each order has that much padding at its end.
pub const stride = 32

// Both lists are worst first. Duties that tie are in the page's order.
pub data Order { offsets: List<u16>, runs: List<Run> }

// Makes an empty order, with room for that many duties.
pub fn Order.new(room: Size) -> Order {
  var offsets = List<u16>()
  offsets.reserve_exact(room + stride)
  Order { offsets, runs: [] }
}

// Fills it with at least the duties that have fewer minutes than `delay`. Each bucket holds its
// count at first, and is then used for the place where its next duty goes.
pub simd fn Order.fill(edit self, sheet: Sheet, page: Size, delay: Size, edit buckets: Counts) {
  require @offsets.is_empty()

  last_bucket = bucket_for(max(delay, 1) - 1)
  var total: u32 = 0, runs = List<Run>(), far = List<(Size, Size)>()
  each_used(last_bucket, edit buckets, (bucket, edit count) => {
    end = total + count
    if decode(Code(bucket * one_minute)) is some(key) {
      runs.push(Run.of(key, page, Int(total), Int(end)))
    } else {
      far.push((Int(total), Int(end)))
    }

    (count, total) = (total, end)
  })

  var offsets = @offsets.take()
  offsets.grow_by(Int(total) + stride, 0)
  scatter(sheet.codes, Code((last_bucket + 1) * one_minute - 1), edit buckets, edit offsets)
  for (start, end) in far { sort_far(sheet, page, start, edit offsets[..end], edit runs) }
  if not far.is_empty() { runs.sort_by_int(run => run.minutes) }
  self = Order { offsets, runs }
}

// Visits the buckets up to `last` that have duties. Few do, so it looks at 64 at a time.
inline fn each_used(last: Size, edit buckets: Counts, visit: fn(Size, edit u32)) {
  require last < bucket_count

  for group in 0..=last / 64 {
    var used = masks.bitmask_x64(k => buckets[64 * group + k] != 0)
    while used != 0 {
      bucket = 64 * group + masks.first_set_bit(used)
      if bucket > last { return }
      visit(bucket, edit buckets[bucket])
      used = masks.clear_first_set_bit(used)
    }
  }
}

// Writes the offset of each code up to `highest` at its bucket's next place.
inline fn scatter(codes: [Code], highest: Code, edit places: Counts, edit offsets: [u16]) {
  require codes.size <= page_size

  var picked = [u16(0); batch_size + 8]
  for start in 0..codes.size by batch_size {
    count = pick(codes, start, min(start + batch_size, codes.size), highest, edit picked)
    for offset in picked[..count] {
      edit place = places[bucket_of(codes[Int(offset)])]
      offsets.prefetch(Int(place) + 4)
      offsets[Int(place)] = offset
      place += 1
    }
  }
}

// Sorts the end of `order`, from `start` on, by the duties' whole keys, and adds its runs.
fn sort_far(sheet: Sheet, page: Size, start: Size, edit order: [u16], edit runs: List<Run>) {
  order[start..].sort_by_int(offset => minutes_of(sheet.key(offset)))
  var first = start
  for tied in order[start..].chunks_by(offset => minutes_of(sheet.key(offset))) {
    runs.push(Run.of(sheet.key(tied[0]), page, first, first + tied.size))
    first += tied.size
  }
}
