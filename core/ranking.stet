// Ranks a whole roster. Each page is sorted by itself, so only their runs have to be merged.

import ./codes { Counts, bucket_count, count_codes }
import ./keys { minutes_of }
import ./orders { Order }
import ./pages { page_size }
import ./runs { Run, stride }
import ./sheets { Sheet }

// Making a list is all waiting for memory, so it's asked for this many duties early.
const look_ahead = 256

pub type Ranking {
  // For each page, the offsets of its duties, worst first.
  offsets: List<List<u16>>,
  // Worst first, and in the order of their pages where they tie.
  runs: List<Run>,
}

// Whether the runs hold exactly the duties with fewer minutes than `delay`, in order.
pub spec fn Ranking.ranks(self, sheets: [Sheet], delay: Size) -> Bool {
  var listed = List<(Int, Int, Int)>(), wanted = List<(Int, Int, Int)>()
  for run in @runs {
    offsets = @offsets.get(run.page) else return false
    if not run.first <= run.last < offsets.size - stride { return false }
    for at in Int(run.first)..=Int(run.last) { listed.push((run.minutes, run.page, offsets[at])) }
  }

  for page, sheet in sheets {
    for offset in 0..sheet.codes.size {
      minutes = minutes_of(sheet.key(offset))
      if minutes < delay { wanted.push((minutes, page, offset)) }
    }
  }

  listed == wanted.sorted()
}

// Ranks at least the duties that have fewer minutes than `delay`.
pub fn Ranking.of(sheets: [Sheet], delay: Size) -> Ranking {
  var orders = sheets.map(sheet => Order(room: sheet.codes.size))
  orders.parallel_each((page, edit order) => {
    var counts: Counts = [0; bucket_count]
    count_codes(sheets[page].codes, edit counts)
    order.fill(sheets[page], page, delay, edit counts)
  })

  Ranking.merge(orders)
}

pub fn Ranking.merge(take orders: List<Order>) -> Ranking {
  runs = merge_runs(orders)
  var offsets = List<List<u16>>()
  for order in take orders { offsets.push(order.offsets) }
  Ranking { offsets, runs }
}

// Most pages have a run for most minutes, so it takes the minutes in turn and asks every page.
fn merge_runs(orders: [Order]) -> List<Run> {
  total = orders.sum(order => order.runs.size)
  var merged = List<Run>(), left: List<[Run]> = orders.map(order => order.runs[..])
  merged.reserve_exact(total)

  // The first pass only finds the fewest minutes, and each later one takes at least one run.
  var minutes = i32.min_value()
  for _ in 0..=total {
    var next = i32.max_value()
    for edit runs in left {
      if runs.size > 0 and runs[0].minutes == minutes {
        merged.push(runs[0])
        runs = runs[1..]
      }

      if runs.size > 0 { next = min(next, runs[0].minutes) }
    }

    if merged.size == total { break }
    minutes = next
  }

  merged
}

// Returns the positions of the ranked duties that have fewer minutes than `delay`, fewest first.
// Those with the same minutes stay in order.
pub simd fn Ranking.below(self, delay: Size) -> List<Size> {
  runs = @runs[..@runs.partition_point(run => run.minutes < delay)]
  var positions = List<Size>()
  positions.reserve_exact(runs.sum(run => run.size()) + stride)
  for run in runs {
    order = @offsets[run.page][..]
    base = run.page * page_size
    end = positions.size + run.size()
    for at in Int(run.first)..=Int(run.last) by stride {
      order.prefetch(at + look_ahead)
      offsets = order[at..at + stride]
      var row: [Size; stride] = [0; stride]
      for k in 0..stride { row[k] = base + offsets[k] }
      for line in 0..stride / 8 { positions.prefetch(positions.size + look_ahead + 8 * line) }
      positions.extend(row)
    }

    positions.truncate(end)
  }

  positions
}
