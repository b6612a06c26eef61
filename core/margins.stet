// The verdicts of a whole roster, and the standby list that follows from them.

import parallel
import ./codes { Counts, bucket_count }
import ./orders { Order }
import ./pages { PageFill, page_size }
import ./ranking { Ranking }
import ./sheets { Sheet }
import ./verdicts { Verdict }

// A planner asks about several delays, and each list is the start of any longer one's. So a check
// ranks the duties once for delays of up to this many minutes. Longer ones are ranked on demand.
const ranked_delay = 4 * 60

// It stays as it was when the roster was checked, whatever happens to the roster afterward.
pub type Margins { sheets: List<Sheet>, count: Size, ranking: Ranking }
  where sheets.size == count.ceil_div(page_size) and fills_pages(sheets, count)
  tested claim @ranking.ranks(@sheets, ranked_delay)

fn fills_pages(sheets: [Sheet], count: Size) -> Bool {
  every page, sheet in sheets { sheet.codes.size == min(count - page * page_size, page_size) }
}

// `judge` fills in one page's sheet and its counts. The page is then sorted by the same core, while
// it's still in that core's cache.
internal inline fn Margins.of(
  fills: [PageFill],
  judge: pure fn(Size, edit Sheet, edit Counts),
) -> Margins {
  // The caller's core allocates, since it's the one that will free. Otherwise each core's heap
  // holds on to megabytes.
  var sheets = fills.map(fill => Sheet(room: fill)), orders = fills.map(fill => Order(room: fill))
  parallel.each_index(fills.size, page => {
    var counts: Counts = [0; bucket_count]
    judge(page, edit sheets[page], edit counts)
    orders[page].fill(sheets[page], page, ranked_delay, edit counts)
  })

  Margins { sheets, count: fills.sum(), ranking: Ranking.merge(orders) }
}

pub fn Margins.size(self) -> Size { @count }

// Returns the verdict of the duty at that position in the roster.
pub fn Margins.verdict(self, position: Size) -> Verdict {
  require position < @size()

  @sheets[position / page_size].verdict(position % page_size)
}

// Returns the positions of the duties that can't absorb the delay, worst first. That's those with
// unknown rest, then those with too many flights, then those that are illegal by the most minutes,
// and then those with the fewest to spare. Duties that tie are in the roster's order.
pub fn Margins.standby(self, delay: Size) -> List<Size> {
  tested claim every at in 0..@size() { @verdict(at).absorbs(delay) or result.has(at) }
  tested claim every at in result { not @verdict(at).absorbs(delay) }
  tested claim every at in 1..result.size { @comes_before(result[at - 1], result[at]) }

  if delay <= ranked_delay { return @ranking.below(delay) }
  Ranking.of(@sheets, delay).below(delay)
}

spec fn Margins.comes_before(self, a: Size, b: Size) -> Bool {
  (urgency(@verdict(a)), a) < (urgency(@verdict(b)), b)
}

spec fn urgency(verdict: Verdict) -> (Int, Int) {
  match verdict {
    :rest_unknown => (0, 0)
    :too_many_flights => (1, 0)
    :over(minutes, _) => (2, -minutes)
    :spare(minutes, _) => (3, minutes)
  }
}
