// The duties of one page that have the same minutes.

import ./codes { bucket_at, bucket_of, tally }
import ./keys { Key, minutes_of }
import ./pages { page_size }
import ./places { start_of }
import ./sheets { Sheet }

must only panic explicitly

pub const most_pages = (1 << 56) / page_size

pub type PageNumber = Int where 0 <= it < most_pages

// `first` and `last` are places in its page's order.
pub data Run { minutes: i32, first: u16, last: u16, page: PageNumber }

pub fn Run.of(key: Key, page: PageNumber, start: Size, end: Size) -> Run {
  require start < end <= page_size

  Run { minutes: i32(minutes_of(key)), first: u16(start), last: u16(end - 1), page }
}

pub fn Run.size(self) -> Int { Int(@last) + 1 - Int(@first) }

// Runs are copied this many duties at a time, so each order has that much padding at its end.
pub const stride = 32

// Whether the run has every duty of the sheet with its minutes, and no other, in the sheet's order.
pub spec fn Run.is_whole(self, offsets: [u16], sheet: Sheet) -> Bool {
  opaque

  @first <= @last < offsets.size - stride
    and (every at in Int(@first)..=Int(@last) {
      offsets[at] < sheet.codes.size and sheet.minutes(offsets[at]) == @minutes
    })
    and (every at in Int(@first)..=Int(@last) {
      every earlier in Int(@first)..at { offsets[earlier] < offsets[at] }
    })
    and every offset in 0..sheet.codes.size {
      sheet.minutes(offset) != @minutes
        or any at in Int(@first)..=Int(@last) { offsets[at] == offset }
    }
}

pub spec fn rise(runs: [Run]) -> Bool {
  every j in 0..runs.size {
    every i in 0..j { runs[i].minutes < runs[j].minutes }
  }
}

// Whether the run is whole, and lies in its bucket's part of the order.
pub spec fn is_in_place(run: Run, offsets: [u16], sheet: Sheet, page: Int) -> Bool {
  bucket = bucket_at(run.minutes)
  start = start_of(sheet.codes, bucket)
  run.page == page
    and run.is_whole(offsets, sheet)
    and start <= run.first
    and run.last < start + tally(sheet.codes, bucket)
}

// Whether each duty in the bucket has a run.
pub spec fn covers(runs: [Run], sheet: Sheet, bucket: Int) -> Bool {
  every offset, code in sheet.codes {
    bucket_of(code) != bucket or any run in runs { run.minutes == sheet.minutes(offset) }
  }
}
