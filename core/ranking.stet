// Ranks a whole roster. Each page is sorted by itself, so only their runs have to be merged.

import ./codes { Counts, bucket_count, count_codes }
import ./orders { Order }
import ./pages { page_size }
import ./runs { Run, most_pages, rise, stride }
import ./sheets { Sheet }

// Making a list is all waiting for memory, so it's asked for this many duties early.
const look_ahead = 256

// More minutes than any run has.
const none_left: Int = 1 << 31

pub type Ranking {
  // For each page, the offsets of its duties, worst first.
  offsets: List<List<u16>>,
  // Worst first, and in the order of their pages where they tie.
  runs: List<Run>,
}

// Whether it has a whole run for each duty that has fewer minutes than `delay`, in order.
pub spec fn Ranking.ranks(self, sheets: [Sheet], delay: Int) -> Bool {
  @offsets.size == sheets.size
    and are_in_order(@runs)
    and (every run in @runs {
      run.page < sheets.size and run.is_whole(@offsets[run.page], sheets[run.page])
    })
    and every page, sheet in sheets {
      every offset in 0..sheet.codes.size {
        sheet.minutes(offset) >= delay
          or any run in @runs { run.page == page and run.minutes == sheet.minutes(offset) }
      }
    }
}

spec fn are_in_order(runs: [Run]) -> Bool {
  every j in 0..runs.size {
    every i in 0..j {
      (runs[i].minutes, runs[i].page) < (runs[j].minutes, runs[j].page)
    }
  }
}

// Ranks at least the duties that have fewer minutes than `delay`.
pub fn Ranking.of(sheets: [Sheet], delay: Size) -> Ranking {
  proved require sheets.size <= most_pages
  claim result.ranks(sheets, delay)

  var orders = sheets.map(sheet => Order(room: sheet.codes.size))
  orders.parallel_each((page, edit order) => {
    invariant orders.size == sheets.size
    invariant every done in 0..page { orders[done].ranks(sheets[done], done, delay) }

    var counts: Counts = [0; bucket_count]
    count_codes(sheets[page].codes, edit counts)
    order.fill(sheets[page], page, delay, edit counts)
  })

  Ranking.merge(orders, proof_only(sheets), proof_only(delay))
}

pub fn Ranking.merge(
  take orders: List<Order>,
  sheets: ProofOnly<[Sheet]>,
  delay: ProofOnly<Size>,
) -> Ranking {
  proved require orders.size == sheets.size
    and every page, order in orders { order.ranks(sheets[page], page, delay) }
  claim result.ranks(sheets, delay)

  runs = merge_runs(orders)
  var offsets = List<List<u16>>()
  for page, order in take orders {
    invariant offsets.size == page
      and every done in 0..page { offsets[done] == (old orders)[done].offsets }

    offsets.push(order.offsets)
  }

  Ranking { offsets, runs }
}

// Whether `merged` is the first `taken[page]` runs of each page, in order.
spec fn is_merge(merged: [Run], orders: [Order], taken: [Size]) -> Bool {
  taken.size == orders.size
    and are_in_order(merged)
    and (every run in merged { run.page < orders.size and orders[run.page].runs.has(run) })
    and every page, order in orders {
      taken[page] <= order.runs.size and every at in 0..taken[page] { merged.has(order.runs[at]) }
    }
}

// Most pages have a run for most minutes, so it takes the minutes in turn and asks every page.
fn merge_runs(orders: [Order]) -> List<Run> {
  proved require every page, order in orders {
    rise(order.runs) and every run in order.runs { run.page == page }
  }

  claim are_in_order(result)
  claim every run in result { run.page < orders.size and orders[run.page].runs.has(run) }
  claim every order in orders {
    every run in order.runs { result.has(run) }
  }

  var merged = List<Run>(), taken: List<Size> = List.filled(orders.size, 0)
  merged.reserve_exact(orders.sum(order => order.runs.size))

  // The first pass only finds the fewest minutes, and each later one takes at least one run.
  var minutes = Int(i32.min_value())
  while minutes < none_left {
    invariant is_merge(merged, orders, taken) and minutes <= none_left
    invariant every run in merged { run.minutes < minutes }
    invariant every page, order in orders {
      taken[page] == order.runs.size or minutes <= order.runs[taken[page]].minutes
    }

    decreases none_left - minutes

    var next = none_left
    for page, order in orders {
      invariant is_merge(merged, orders, taken) and minutes < next <= none_left
      invariant every run in merged { (Int(run.minutes), run.page) < (minutes, page) }
      invariant every other, waiting in orders {
        taken[other] == waiting.runs.size
          or waiting.runs[taken[other]].minutes >= if other < page { next } else { minutes }
      }

      if order.runs.get(taken[page]) is some(run) and run.minutes == minutes {
        merged.push(run)
        taken[page] += 1
      }

      if order.runs.get(taken[page]) is some(run) { next = min(next, run.minutes) }
    }

    minutes = next
  }

  merged
}

// Returns the positions of the ranked duties that have fewer minutes than `delay`, fewest first.
// Those with the same minutes stay in order.
pub simd fn Ranking.below(self, delay: Size) -> List<Size> {
  runs = @runs[..@runs.partition_point(run => run.minutes < delay)]
  var positions = List<Size>()
  positions.reserve_exact(runs.sum(run => run.size()) + stride)
  for run in runs {
    order = @offsets[run.page][..]
    base = run.page * page_size
    end = positions.size + run.size()
    for at in Int(run.first)..=Int(run.last) by stride {
      order.prefetch(at + look_ahead)
      offsets = order[at..at + stride]
      var row: [Size; stride] = [0; stride]
      for k in 0..stride { row[k] = base + offsets[k] }
      for line in 0..stride / 8 { positions.prefetch(positions.size + look_ahead + 8 * line) }
      positions.extend(row)
    }

    positions.truncate(end)
  }

  positions
}
