// Ranks a whole roster. Each page is sorted by itself, so only their runs have to be merged.

import ./codes { Counts, bucket_count, count_codes }
import ./orders { Order }
import ./pages { page_size }
import ./runs { Run, most_pages, rise, stride }
import ./sheets { Sheet }

must only panic explicitly

// Making a list is all waiting for memory, so it's asked for this many duties early.
const look_ahead = 256

const positions_per_cache_line = 8

// More minutes than any run has.
const none_left: Int = 1 << 31

pub type Ranking {
  // For each page, the offsets of its duties, worst first.
  offsets: List<List<u16>>,
  // Worst first, and in the order of their pages where they tie.
  runs: List<Run>,
}

// Whether it has a whole run for each duty that has fewer minutes than `delay`, in order.
pub spec fn Ranking.ranks(self, sheets: [Sheet], delay: Int) -> Bool {
  @offsets.size == sheets.size
    and are_in_order(@runs)
    and (every run in @runs {
      run.page < sheets.size and run.is_whole(@offsets[run.page], sheets[run.page])
    })
    and every page, sheet in sheets {
      every offset in 0..sheet.codes.size {
        sheet.minutes(offset) >= delay
          or any run in @runs { run.page == page and run.minutes == sheet.minutes(offset) }
      }
    }
}

spec fn are_in_order(runs: [Run]) -> Bool {
  every j in 0..runs.size {
    every i in 0..j {
      (runs[i].minutes, runs[i].page) < (runs[j].minutes, runs[j].page)
    }
  }
}

// Ranks at least the duties that have fewer minutes than `delay`.
internal fn Ranking.of(sheets: [Sheet], delay: Size) -> Ranking {
  proved require sheets.size <= most_pages
  claim result.ranks(sheets, delay)

  var orders = sheets.map(sheet => Order(room: sheet.codes.size))
  orders.parallel_each((page, edit order) => {
    invariant every done in 0..page { orders[done].ranks(sheets[done], done, delay) }

    var counts: Counts = [0; bucket_count]
    count_codes(sheets[page].codes, edit counts)
    order.fill(sheets[page], page, delay, edit counts)
  })

  Ranking.merge(orders, proof_only(sheets), proof_only(delay))
}

internal fn Ranking.merge(
  take orders: List<Order>,
  sheets: ProofOnly<[Sheet]>,
  delay: ProofOnly<Size>,
) -> Ranking {
  proved require orders.size == sheets.size
    and every page, order in orders { order.ranks(sheets[page], page, delay) }
  claim result.ranks(sheets, delay)

  runs = merge_runs(orders)
  var offsets = List<List<u16>>()
  for page, order in take orders {
    invariant offsets.size == page
      and every done in 0..page { offsets[done] == (old orders)[done].offsets }

    offsets.push(order.offsets)
  }

  Ranking { offsets, runs }
}

// Whether `merged` is the first `taken[page]` runs of each page, in order.
spec fn is_merge(merged: [Run], orders: [Order], taken: [Size]) -> Bool {
  taken.size == orders.size
    and are_in_order(merged)
    and (every run in merged { run.page < orders.size and orders[run.page].runs.has(run) })
    and every page, order in orders {
      taken[page] <= order.runs.size and every at in 0..taken[page] { merged.has(order.runs[at]) }
    }
}

// Most pages have a run for most minutes, so it takes the minutes in turn and asks every page.
fn merge_runs(orders: [Order]) -> List<Run> {
  proved require every page, order in orders {
    rise(order.runs) and every run in order.runs { run.page == page }
  }

  claim are_in_order(result)
  claim every run in result { run.page < orders.size and orders[run.page].runs.has(run) }
  claim every order in orders {
    every run in order.runs { result.has(run) }
  }

  var merged = List<Run>(), taken: List<Size> = List.filled(orders.size, 0)
  merged.reserve_exact(room_for(orders, order => order.runs.size))

  // The first pass only finds the fewest minutes, and each later one takes at least one run.
  var minutes = Int(i32.min_value())
  while minutes < none_left {
    // The runs with fewer minutes have all been taken, and no others have.
    invariant every run in merged { run.minutes < minutes }

    decreases none_left - minutes

    var next = none_left
    for page, order in orders {
      invariant is_merge(merged, orders, taken) and minutes < next <= none_left
      invariant every run in merged { (Int(run.minutes), run.page) < (minutes, page) }

      // No page that has been asked has anything left before `next`.
      invariant every other, waiting in orders {
        taken[other] == waiting.runs.size
          or waiting.runs[taken[other]].minutes >= if other < page { next } else { minutes }
      }

      if order.runs.get(taken[page]) is some(run) and run.minutes == minutes {
        merged.push(run)
        taken[page] += 1
      }

      if order.runs.get(taken[page]) is some(run) { next = min(next, run.minutes) }
    }

    // `next` is always the larger, but this lets an importer's check see that the loop ends.
    minutes = max(next, minutes + 1)
  }

  merged
}

// Adds up the room that a list of runs or positions will need. It only saves the list from
// growing, so stopping at the largest Size can't change an answer.
inline fn room_for<T: Any>(parts: [T], size_of: fn(T) -> Size) -> Size {
  var total: Size = 0
  for part in parts { total = min(total + size_of(part), 1 << 56) }
  total
}

// The minutes of the duty at a position, or none if there's no such duty.
pub spec fn minutes_at(sheets: [Sheet], position: Int) -> Int? {
  if position < 0 { return none }
  sheet = try sheets.get(position / page_size)
  if position % page_size < sheet.codes.size { sheet.minutes(position % page_size) } else { none }
}

// Whether they go by their duties' minutes, and then by the roster's order.
pub spec fn are_worst_first(positions: [Size], sheets: [Sheet]) -> Bool {
  every j in 0..positions.size {
    every i in 0..j {
      minutes_at(sheets, positions[i]) is some(earlier)
        and minutes_at(sheets, positions[j]) is some(later)
        and (earlier, positions[i]) < (later, positions[j])
    }
  }
}

spec fn is_in_run(position: Int, run: Run, sheets: [Sheet]) -> Bool {
  position / page_size == run.page and minutes_at(sheets, position) == Int(run.minutes)
}

spec fn has_run(positions: [Size], run: Run, sheets: [Sheet]) -> Bool {
  every position: Size {
    not is_in_run(position, run, sheets) or positions.has(position)
  }
}

// Returns the positions of the ranked duties that have fewer minutes than `delay`, fewest first.
// Those with the same minutes stay in order.
internal simd fn Ranking.below(self, sheets: ProofOnly<[Sheet]>, delay: Size) -> List<Size> {
  proved require @ranks(sheets, delay)
  claim every position: Size {
    result.has(position) == (minutes_at(sheets, position) is some(minutes) and minutes < delay)
  }

  claim are_worst_first(result, sheets)

  runs = @runs[..@runs.partition_point(run => run.minutes < delay)]
  var positions = List<Size>()
  positions.reserve_exact(room_for(runs, run => run.size()) + stride)
  for at, run in runs {
    invariant every position in positions {
      any done in 0..at { is_in_run(position, runs[done], sheets) }
    }

    invariant every done in 0..at { has_run(positions, runs[done], sheets) }

    add_run(run, @offsets[run.page], sheets, edit positions)
  }

  positions
}

inline fn add_run(run: Run, order: [u16], sheets: ProofOnly<[Sheet]>, edit positions: List<Size>) {
  proved require run.page < sheets.size and run.is_whole(order, sheets[run.page])
  proved require are_worst_first(positions, sheets)
  proved require every position in positions {
    minutes_at(sheets, position) is some(minutes)
      and (minutes, position / page_size) < (Int(run.minutes), run.page)
  }

  claim are_worst_first(positions, sheets) and has_run(positions, run, sheets)
  claim every position in old positions { positions.has(position) }
  claim every position in positions {
    (old positions).has(position) or is_in_run(position, run, sheets)
  }

  copy_run(run, order, edit positions)
}

inline fn copy_run(run: Run, order: [u16], edit positions: List<Size>) {
  proved require run.first <= run.last < order.size - stride
  claim positions.size == old positions.size + run.size()
  claim is_copy(positions, old positions, run, order)

  base = run.page * page_size
  end = positions.size + run.size()
  for at in Int(run.first)..Int(run.last) + 1 by stride {
    order.prefetch(at + look_ahead)
    offsets = order[at..at + stride]
    var row: [Size; stride] = [0; stride]
    for k in 0..stride { row[k] = base + offsets[k] }
    for cache_line in 0..stride / positions_per_cache_line {
      positions.prefetch(positions.size + look_ahead + cache_line * positions_per_cache_line)
    }

    positions.extend(row)
  }

  positions.truncate(end)
}

// Whether `positions` is `earlier`, and then the page's order from the run's start.
spec fn is_copy(positions: [Size], earlier: [Size], run: Run, order: [u16]) -> Bool {
  earlier.is_prefix_of(positions) and every at in earlier.size..positions.size {
    order.get(run.first + at - earlier.size) is some(offset)
      and positions[at] == run.page * page_size + offset
  }
}
