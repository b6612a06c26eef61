// The verdicts of a whole roster, and the standby list that follows from them.

import ./pages { page_size }
import ./ranking { Ranking }
import ./sheets { Sheet }
import ./verdicts { Verdict }

// It stays as it was when the roster was checked, whatever happens to the roster afterward.
pub type Margins { sheets: List<Sheet>, count: Size } where fills_pages(sheets, count)

fn fills_pages(sheets: [Sheet], count: Size) -> Bool {
  sheets.size == count.ceil_div(page_size)
    and every page, sheet in sheets { sheet.codes.size == min(count - page * page_size, page_size) }
}

internal fn Margins.of(take sheets: List<Sheet>, count: Size) -> Margins {
  require fills_pages(sheets, count)

  Margins { sheets, count }
}

pub fn Margins.size(self) -> Size { @count }

// Returns the verdict of the duty at that position in the roster.
pub fn Margins.verdict(self, position: Size) -> Verdict {
  require position < @size()

  @sheets[position / page_size].verdict(position % page_size)
}

// Returns the positions of the duties that can't absorb the delay, worst first. That's those with
// unknown rest, then those with too many flights, then those that are illegal by the most minutes,
// and then those with the fewest to spare. Duties that tie are in the roster's order.
pub fn Margins.standby(self, delay: Size) -> List<Size> {
  tested claim every at in 0..@size() { @verdict(at).absorbs(delay) or result.has(at) }
  tested claim every at in result { not @verdict(at).absorbs(delay) }
  tested claim every at in 1..result.size { @comes_before(result[at - 1], result[at]) }

  Ranking.of(@sheets, delay).below(delay)
}

spec fn Margins.comes_before(self, a: Size, b: Size) -> Bool {
  (urgency(@verdict(a)), a) < (urgency(@verdict(b)), b)
}

spec fn urgency(verdict: Verdict) -> (Int, Int) {
  match verdict {
    :rest_unknown => (0, 0)
    :too_many_flights => (1, 0)
    :over(minutes, _) => (2, -minutes)
    :spare(minutes, _) => (3, minutes)
  }
}
