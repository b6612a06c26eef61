// The verdicts of a whole roster, and the standby list that follows from them.

import parallel
import ./codes { Counts, bucket_count }
import ./orders { Order }
import ./pages { page_size }
import ./ranking { Ranking }
import ./sheets { Sheet }
import ./verdicts { Verdict }

// A planner asks about several delays, and each list is the start of any longer one's. So a check
// ranks the duties once for delays of up to this many minutes. Longer ones are ranked on demand.
const ranked_delay = 4 * 60

// It stays as it was when the roster was checked, whatever happens to the roster afterward.
pub type Margins { sheets: List<Sheet>, count: Size, ranking: Ranking }
  where fills_pages(sheets, count)
  tested claim @ranking.ranks(@sheets, ranked_delay)

fn fills_pages(sheets: [Sheet], count: Size) -> Bool {
  sheets.size == count.ceil_div(page_size)
    and every page, sheet in sheets { sheet.codes.size == min(count - page * page_size, page_size) }
}

// Each page is sorted by the core that judged it, while it's still in that core's cache.
internal inline fn Margins.of(count: Size, judge: pure fn(Size, edit Counts) -> Sheet) -> Margins {
  done = parallel.filled_by(count.ceil_div(page_size), page => {
    var counts: Counts = [0; bucket_count]
    sheet = judge(page, edit counts)
    order = Order.of(sheet, page, ranked_delay, edit counts)
    (sheet, order)
  })

  var sheets = List<Sheet>(), orders = List<Order>()
  for (sheet, order) in take done {
    sheets.push(sheet)
    orders.push(order)
  }

  Margins { sheets, count, ranking: Ranking.merge(orders) }
}

pub fn Margins.size(self) -> Size { @count }

// Returns the verdict of the duty at that position in the roster.
pub fn Margins.verdict(self, position: Size) -> Verdict {
  require position < @size()

  @sheets[position / page_size].verdict(position % page_size)
}

// Returns the positions of the duties that can't absorb the delay, worst first. That's those with
// unknown rest, then those with too many flights, then those that are illegal by the most minutes,
// and then those with the fewest to spare. Duties that tie are in the roster's order.
pub fn Margins.standby(self, delay: Size) -> List<Size> {
  tested claim every at in 0..@size() { @verdict(at).absorbs(delay) or result.has(at) }
  tested claim every at in result { not @verdict(at).absorbs(delay) }
  tested claim every at in 1..result.size { @comes_before(result[at - 1], result[at]) }

  if delay <= ranked_delay { return @ranking.below(delay) }
  Ranking.of(@sheets, delay).below(delay)
}

spec fn Margins.comes_before(self, a: Size, b: Size) -> Bool {
  (urgency(@verdict(a)), a) < (urgency(@verdict(b)), b)
}

spec fn urgency(verdict: Verdict) -> (Int, Int) {
  match verdict {
    :rest_unknown => (0, 0)
    :too_many_flights => (1, 0)
    :over(minutes, _) => (2, -minutes)
    :spare(minutes, _) => (3, minutes)
  }
}
