// Puts the duties of one page in order of their minutes. It's a counting sort, since many duties
// share few values.

import masks
import ./codes { Code, bucket_count, bucket_for, bucket_of, decode }
import ./keys { Key, minutes_of, one_minute }
import ./pages { page_size }
import ./sheets { Sheet }

type PageNumber = Int where 0 <= it < (1 << 56) / page_size

// Duties of one page that have the same minutes, as a range of that page's order.
pub data Run { minutes: i32, first: u16, last: u16, page: PageNumber }

fn Run.of(key: Key, page: Size, start: Size, end: Size) -> Run {
  Run { minutes: i32(minutes_of(key)), first: u16(start), last: u16(end - 1), page }
}

pub fn Run.size(self) -> Size { Int(@last) + 1 - Int(@first) }

// Runs are copied this many duties at a time, so each order has that much padding at its end.
pub const stride = 32

// Both lists are worst first. Duties that tie are in the page's order.
pub data Order { offsets: List<u16>, runs: List<Run> }

// Has at least the duties with fewer minutes than `delay`.
pub simd fn Order.of(sheet: Sheet, page: Size, delay: Size) -> Order {
  last_bucket = bucket_for(max(delay, 1) - 1)
  codes = sheet.codes[..]
  picked = offsets_up_to(codes, Code((last_bucket + 1) * one_minute - 1))

  // Each bucket holds its count at first, and then the place where its next duty goes.
  var buckets = [u32(0); bucket_count]
  for offset in picked { buckets[bucket_of(codes[Int(offset)])] +%= 1 }

  var total: u32 = 0, runs = List<Run>(), far = List<(Size, Size)>()
  each_used(last_bucket, edit buckets, (bucket, edit count) => {
    end = total + count
    if decode(Code(bucket * one_minute)) is some(key) {
      runs.push(Run.of(key, page, Int(total), Int(end)))
    } else {
      far.push((Int(total), Int(end)))
    }

    (count, total) = (total, end)
  })

  var order = List.filled(picked.size + stride, u16(0))
  for offset in picked {
    edit place = buckets[bucket_of(codes[Int(offset)])]
    order.prefetch(Int(place) + 4)
    order[Int(place)] = offset
    place +%= 1
  }

  for (start, end) in far { sort_far(sheet, page, start, edit order[..end], edit runs) }
  if not far.is_empty() { runs.sort_by_int(run => run.minutes) }
  Order { offsets: order, runs }
}

// Visits the buckets that have duties. Few are used, so it looks at 64 at a time.
inline fn each_used(last: Size, edit buckets: [u32; bucket_count], visit: fn(Size, edit u32)) {
  require last < bucket_count

  for group in 0..=last / 64 {
    var used = masks.bitmask_x64(k => buckets[64 * group + k] != 0)
    while used != 0 {
      bucket = 64 * group + masks.first_set_bit(used)
      visit(bucket, edit buckets[bucket])
      used = masks.clear_first_set_bit(used)
    }
  }
}

// Sorts the end of `order`, from `start` on, by the duties' whole keys, and adds its runs.
fn sort_far(sheet: Sheet, page: Size, start: Size, edit order: [u16], edit runs: List<Run>) {
  order[start..].sort_by_int(offset => minutes_of(sheet.key(offset)))
  var first = start
  for tied in order[start..].chunks_by(offset => minutes_of(sheet.key(offset))) {
    runs.push(Run.of(sheet.key(tied[0]), page, first, first + tied.size))
    first += tied.size
  }
}

// For each mask of eight bits, the positions of those that are set.
const set_bits: List<[u16; 8]> = List.filled_by(256, mask => {
  var row = [u16(0); 8], count = 0
  for bit in 0..8 {
    if (mask >> bit) & 1 == 1 {
      row[count] = u16(bit)
      count += 1
    }
  }

  row
})

// It has no branch on each code, since that couldn't be predicted.
inline fn offsets_up_to(codes: [Code], highest: Code) -> List<u16> {
  var picked = List.filled(codes.size + 8, u16(0)), count: Size = 0, at: Size = 0
  while at + 64 <= codes.size {
    mask = masks.bitmask_x64(k => codes[at + k] <= highest)
    for byte in 0..8 {
      bits = u8.wrap(mask >> (8 * byte))
      for k in 0..8 {
        picked[count + k] = u16.wrap(at + 8 * byte) +% set_bits[Int(bits)][k]
      }

      count += bits.count_ones()
    }

    at += 64
  }

  picked.truncate(count)
  for offset in at..codes.size {
    if codes[offset] <= highest { picked.push(u16(offset)) }
  }

  picked
}
