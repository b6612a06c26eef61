// Many duties, kept in the form that the vector code reads.

import parallel
import ./duties { Duty }
import ./kernel { Rulebook }
import ./knock_ons { Bound, tightest_bounds }
import ./limits { Limits }
import ./lines { BadLine, Lines }
import ./links { Link }
import ./margins { KnockOn, Margins }
import ./pages { Page, fill_of, page_fills, page_size }
import ./verdicts { Verdict }

// A roster knows its duties by their positions, which count from 0 in the order they were added.
pub type Roster { pages: List<Page>, pub readonly size: Size, lines: Lines }
  where pages.size == size.ceil_div(page_size)
  claim every number, page in @pages { page.duties.size == fill_of(number, @size) }

// The duty that's stored at a position.
pub spec fn Roster.duty(self, position: Int) -> Duty {
  require 0 <= position < @size

  @pages[position / page_size].duties[position % page_size]
}

// The positions of the duties in that one's line, in the order flown. It's empty if it's in none.
pub spec fn Roster.line(self, position: Int) -> [Size] { @lines.line(position) }

pub fn Roster.new() -> Roster {
  claim result.size == 0

  Roster { pages: [], size: 0, lines: Lines() }
}

pub fn Roster.of(duties: [Duty]) -> Roster {
  claim terminates
  claim never panics
  claim result.size == duties.size
  claim every at, duty in duties { result.duty(at) == duty }

  var pages = page_fills(duties.size).map(fill => Page(room: fill))
  pages.parallel_each((number, edit page) => {
    invariant pages.size == duties.size.ceil_div(page_size)

    // The pages before this one have their share of the duties, and the rest are still empty.
    invariant (every done in 0..number {
      pages[done].duties == duties.chunk_up_to(done, page_size)
    }) and every left in number..pages.size { pages[left].duties.is_empty() }

    chunk = duties.chunk_up_to(number, page_size)
    for offset, duty in chunk {
      // The prover can find this by itself, but takes much longer.
      invariant page.duties == chunk[..offset]

      page.add(offset, duty)
    }
  })

  Roster { pages, size: duties.size, lines: Lines() }
}

pub inline fn Roster.add(edit self, duty: Duty) {
  claim terminates
  claim never panics except [roster_is_full]
  claim @size == old @size + 1 and @duty(old @size) == duty
  claim every at in 0..old @size { @duty(at) == (old self).duty(at) }

  // The first page grows as it's filled, so that a small roster stays small.
  if @size % page_size == 0 { @pages.push(Page(room: min(@size, page_size))) }
  @pages[@size / page_size].add(@size % page_size, duty)
  @size = Size.of(@size + 1) else roster_is_full()
}

fn roster_is_full() -> never { panic("a roster holds at most 2^56 duties") }

// Puts a changed duty in the place of the one at that position, and in its place in any line.
pub inline fn Roster.replace(edit self, position: Size, duty: Duty) {
  require position < @size
  claim terminates
  claim never panics
  claim @size == old @size and @duty(position) == duty
  claim every at in 0..@size { at == position or @duty(at) == (old self).duty(at) }

  @pages[position / page_size].put(position % page_size, duty)
}

// Says that one crew flies the duties at these positions, in this order. A refusal names the first
// position that's at fault, and changes nothing.
pub fn Roster.add_line(edit self, positions: [Size]) fails BadLine { @lines.add(positions, @size) }

// Dissolves the whole line that the duty at that position is in, if it's in one.
pub fn Roster.dissolve_line(edit self, position: Size) {
  require position < @size

  @lines.dissolve(position)
}

// Gives each duty the verdict that `Verdict.of` would, unless a later duty in its line leaves it
// fewer minutes to spare.
pub fn Roster.check(self, limits: Limits) -> Margins {
  claim terminates
  claim never panics
  claim result.size() == @size
  claim every at in 0..@size {
    if @line(at).is_empty() { result.verdict(at) == Verdict.of(@duty(at), limits) }
  }

  book = Rulebook.of(limits)
  alone = Margins.of(@pages, @size, book)
  if @lines.is_empty() { return alone }

  found = parallel.map(@lines.all(), line => @knock_ons(line.value, alone, book, limits))
  alone.with_knock_ons(found.flat_map(knock_ons => knock_ons))
}

// Finds the duties of one line whose margins a later duty decides.
fn Roster.knock_ons(
  self,
  line: [Size],
  alone: Margins,
  book: Rulebook,
  limits: Limits,
) -> List<KnockOn> {
  links = line.map(position => {
    packed = @pages[position / page_size].packed(position % page_size)
    margin: Size? = if alone.verdict(position) is :spare(minutes, _) { minutes } else { none }
    Link.of(packed, margin, book, limits)
  })

  var knock_ons = List<KnockOn>()
  for late, bound in tightest_bounds(links) {
    if bound is some(Bound { minutes, later, rule }) {
      knock_ons.push(KnockOn { position: line[late], minutes, rule, later: line[later] })
    }
  }

  knock_ons
}
