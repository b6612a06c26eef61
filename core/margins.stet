// The verdicts of a whole roster, and the standby list that follows from them.

import parallel
import ./codes { Counts, bucket_count }
import ./kernel { Rulebook, judge }
import ./keys { fewest_minutes, pack, unpack }
import ./limits { Rule }
import ./links { Margin }
import ./orders { Order }
import ./pages { Page, fill_of, page_fills, page_size }
import ./ranking { Ranking, minutes_at }
import ./sheets { Sheet }
import ./verdicts { Verdict }

must only panic explicitly

// A planner asks about several delays, and each list is the start of any longer one's. So a check
// ranks the duties once for delays of up to this many minutes. Longer ones are ranked on demand.
const ranked_delay = 4 * 60

// It stays as it was when the roster was checked, whatever happens to the roster afterward.
pub type Margins {
  sheets: List<Sheet>,
  count: Size,
  ranking: Ranking,
  // For each duty, the later one that decides its margin. It ends at the last duty that has one.
  deciders: List<Size?> = [],
} where sheets.size == count.ceil_div(page_size)
  claim every page, sheet in @sheets { sheet.codes.size == fill_of(page, @count) }
  claim @ranking.ranks(@sheets, ranked_delay)

// Judges the pages of a roster of `count` duties. Each is sorted by the core that judged it, while
// it's still in that core's cache.
internal fn Margins.of(pages: [Page], count: Size, book: Rulebook) -> Margins {
  proved require pages.size == count.ceil_div(page_size)
  proved require every number, page in pages { page.duties.size == fill_of(number, count) }
  claim result.size() == count
  claim every at in 0..count {
    result.verdict(at) == Verdict.of(pages[at / page_size].duties[at % page_size], book.limits)
  }

  // The caller's core allocates, since it's the one that will free. Otherwise each core's heap
  // holds on to megabytes.
  fills = page_fills(count)
  var sheets = fills.map(fill => Sheet(room: fill)), orders = fills.map(fill => Order(room: fill))
  parallel.each_index(fills.size, page => {
    var counts: Counts = [0; bucket_count]
    judge(pages[page], fills[page], book, edit sheets[page], edit counts)
    orders[page].fill(sheets[page], page, ranked_delay, edit counts)
  })

  Margins {
    sheets,
    count,
    ranking: Ranking.merge(orders, proof_only(sheets), proof_only(ranked_delay)),
  }
}

// The duty at `position` has only these minutes to spare, because of a rule of the one at `later`.
pub data KnockOn { position: Size, minutes: Margin, rule: Rule, later: Size }

pub spec fn KnockOn.verdict(self) -> Verdict { :knock_on(@minutes, @rule, @later) }

// Puts these in the place of their duties' own verdicts, and ranks the duties again.
internal fn Margins.with_knock_ons(take self, knock_ons: [KnockOn]) -> Margins {
  proved require every knock_on in knock_ons { knock_on.position < @size() }
  claim result.size() == (old self).size()
  claim every at in 0..result.size() {
    if knock_ons.find_last_where(knock_on => knock_on.position == at) is some(found) {
      result.verdict(at) == knock_ons[found].verdict()
    } else {
      result.verdict(at) == (old self).verdict(at)
    }
  }

  count = @count
  var sheets = take @sheets, deciders = take @deciders
  for done, KnockOn { position, minutes, rule, later } in knock_ons {
    // The prover can find this by itself, but takes much longer.
    invariant every at in 0..count {
      if knock_ons[..done].find_last_where(knock_on => knock_on.position == at) is some(found) {
        unpack(sheets[at / page_size].key(at % page_size))
            == :spare(knock_ons[found].minutes, knock_ons[found].rule)
          and deciders.get(at) is some(some(decider))
          and decider == knock_ons[found].later
      } else {
        sheets[at / page_size].key(at % page_size)
            == (old @sheets)[at / page_size].key(at % page_size)
          and (deciders.get(at) else none) == ((old @deciders).get(at) else none)
      }
    }

    sheets[position / page_size].put(position % page_size, pack(i32(minutes), rule))
    deciders.grow_to(position + 1, none)
    deciders[position] = later
  }

  ranking = Ranking.of(sheets, ranked_delay)
  Margins { sheets, count, ranking, deciders }
}

pub fn Margins.size(self) -> Size { @count }

// Returns the verdict of the duty at that position in the roster.
pub fn Margins.verdict(self, position: Size) -> Verdict {
  require position < @size()
  claim terminates
  claim never panics

  if @deciders.get(position) is some(some(later)) { return @decided_by(later, position) }
  @sheets[position / page_size].verdict(position % page_size)
}

// This reads the sheet by itself. Sharing `verdict`'s read would slow down every other duty's.
fn Margins.decided_by(self, later: Size, position: Size) -> Verdict {
  require position < @size()

  verdict = unpack(@sheets[position / page_size].key(position % page_size))
  if verdict is :spare(minutes, rule) { :knock_on(minutes, rule, later) } else { verdict }
}

// Returns the positions of the duties that can't absorb the delay, worst first. That's those with
// unknown rest, then those with too many flights, then those that are illegal by the most minutes,
// and then those with the fewest to spare. Duties that tie are in the roster's order.
pub fn Margins.standby(self, delay: Size) -> List<Size> {
  claim terminates
  claim never panics
  claim every at in 0..@size() { @verdict(at).absorbs(delay) or result.has(at) }
  claim every at in result { at < @size() and not @verdict(at).absorbs(delay) }
  claim every j in 0..result.size {
    every i in 0..j { @comes_before(result[i], result[j]) }
  }

  prove every at in 0..@count {
    minutes_at(@sheets, at) is some(minutes) and ranks_as(@verdict(at), minutes)
  }

  if delay <= ranked_delay { return @ranking.below(proof_only(@sheets), delay) }
  Ranking.of(@sheets, delay).below(proof_only(@sheets), delay)
}

spec fn Margins.comes_before(self, a: Size, b: Size) -> Bool {
  (urgency(@verdict(a)), a) < (urgency(@verdict(b)), b)
}

spec fn urgency(verdict: Verdict) -> (Int, Int) {
  match verdict {
    :rest_unknown => (0, 0)
    :too_many_flights => (1, 0)
    :over(minutes, _) => (2, -minutes)
    :spare(minutes, _) | :knock_on(minutes, _, _) => (3, minutes)
  }
}

// Whether a verdict is one that's ranked by that many minutes.
spec fn ranks_as(verdict: Verdict, minutes: Int) -> Bool {
  match verdict {
    :rest_unknown => minutes == fewest_minutes - 2
    :too_many_flights => minutes == fewest_minutes - 1
    :over(excess, _) => fewest_minutes <= minutes < 0 and minutes == -excess
    :spare(spare, _) | :knock_on(spare, _, _) => minutes == spare
  }
}
