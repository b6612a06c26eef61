// Many duties, kept in the form that the vector code reads.

import ./duties { Duty }
import ./grids { Grid }
import ./kernel { Rulebook }
import ./knock_ons { Bound, Chain, bound_is_right }
import ./limits { Limits }
import ./lines { BadLine, Lines, are_distinct }
import ./links { Link }
import ./margins { KnockOn, Margins }
import ./pages { Page, fill_of, page_fills, page_size }
import ./verdicts { Verdict }

// A roster knows its duties by their positions, which count from 0 in the order they were added.
pub type Roster { pages: List<Page>, pub readonly size: Size, lines: Lines }
  where pages.size == size.ceil_div(page_size)
  claim every number, page in @pages { page.duties.size == fill_of(number, @size) }
  claim @lines.fit(@size)

// The duty that's stored at a position.
pub spec fn Roster.duty(self, position: Int) -> Duty {
  require 0 <= position < @size

  @pages[position / page_size].duties[position % page_size]
}

// The positions of the duties in that one's line, in the order flown. It's empty if it's in none.
pub spec fn Roster.line(self, position: Size) -> [Size] {
  claim result.is_empty() or result.has(position)
  claim are_distinct(result) and every other in result { other < @size }

  @lines.line(position)
}

// The duties of that line.
pub spec fn Roster.flown(self, position: Size) -> [Duty] { @line(position).map(at => @duty(at)) }

// The duty's index in its line.
pub spec fn Roster.place(self, position: Size) -> Int { @line(position).find(position) else 0 }

// Whether it's the verdict that the limits call for, of the duty at that position.
pub spec fn Roster.calls_for(self, verdict: Verdict, at: Size, limits: Limits) -> Bool {
  opaque

  require at < @size

  alone = Verdict.of(@duty(at), limits)
  verdict.is_right_in_line(alone, @line(at), @flown(at), @place(at), limits)
}

pub fn Roster.new() -> Roster {
  claim result.size == 0 and every at: Size { result.line(at).is_empty() }

  Roster { pages: [], size: 0, lines: Lines() }
}

pub fn Roster.of(duties: [Duty]) -> Roster {
  claim terminates
  claim never panics
  claim result.size == duties.size
  claim every at, duty in duties { result.duty(at) == duty }
  claim every at: Size { result.line(at).is_empty() }

  var pages = page_fills(duties.size).map(fill => Page(room: fill))
  pages.parallel_each((number, edit page) => {
    // The pages before this one have their share of the duties, and the rest are still empty.
    invariant (every done in 0..number {
      pages[done].duties == duties.chunk_up_to(done, page_size)
    }) and every left in number..pages.size { pages[left].duties.is_empty() }

    chunk = duties.chunk_up_to(number, page_size)
    for offset, duty in chunk {
      // The prover can find this by itself, but takes much longer.
      invariant page.duties == chunk[..offset]

      page.add(offset, duty)
    }
  })

  Roster { pages, size: duties.size, lines: Lines() }
}

pub inline fn Roster.add(edit self, duty: Duty) {
  claim terminates
  claim never panics except [roster_is_full]
  claim @size == old @size + 1 and @duty(old @size) == duty
  claim every at in 0..old @size { @duty(at) == (old self).duty(at) }
  claim every at: Size { @line(at) == (old self).line(at) }

  // The first page grows as it's filled, so that a small roster stays small.
  if @size % page_size == 0 { @pages.push(Page(room: min(@size, page_size))) }
  @pages[@size / page_size].add(@size % page_size, duty)
  @size = Size.of(@size + 1) else roster_is_full()
}

fn roster_is_full() -> never { panic("a roster holds at most 2^56 duties") }

// Puts a changed duty in the place of the one at that position, and in its place in any line. It
// counts as the plan. No other duty changes, so the later ones have to be supplied again.
pub inline fn Roster.replace(edit self, position: Size, duty: Duty) {
  require position < @size
  claim terminates
  claim never panics
  claim @size == old @size and @duty(position) == duty
  claim every at in 0..@size { at == position or @duty(at) == (old self).duty(at) }
  claim every at: Size { @line(at) == (old self).line(at) }

  @pages[position / page_size].put(position % page_size, duty)
}

// Says that one crew flies the duties at these positions, in this order. A refusal names the first
// position that's at fault, and changes nothing.
pub fn Roster.add_line(edit self, positions: [Size]) fails BadLine {
  claim terminates
  claim never panics
  claim succeeds == (old @lines).can_add(positions, @size)
  claim if fails BadLine(fault) {
    identical(self, old self) and @lines.is_first_fault(fault, positions, @size)
  }

  claim @size == old @size and every at in 0..@size { @duty(at) == (old self).duty(at) }
  claim if succeeds {
    every at: Size {
      @line(at) == if positions.has(at) { positions } else { (old self).line(at) }
    }
  }

  @lines.add(positions, @size)
}

// Dissolves the whole line that the duty at that position is in, if it's in one.
pub fn Roster.dissolve_line(edit self, position: Size) {
  require position < @size
  claim terminates
  claim never panics
  claim @size == old @size and every at in 0..@size { @duty(at) == (old self).duty(at) }
  claim every at: Size {
    if (old self).line(position).has(at) {
      @line(at).is_empty()
    } else {
      @line(at) == (old self).line(at)
    }
  }

  @lines.dissolve(position)
}

// Gives each duty the verdict that `Verdict.of` would, unless a later duty in its line leaves it
// fewer minutes to spare.
pub fn Roster.check(self, limits: Limits) -> Margins {
  claim terminates
  claim never panics
  claim result.size() == @size
  claim every at in 0..@size { @calls_for(result.verdict(at), at, limits) }
  claim every at in 0..@size {
    if @line(at).is_empty() { result.verdict(at) == Verdict.of(@duty(at), limits) }
  }

  book = Rulebook.of(limits)
  alone = Margins.of(@pages, @size, book)
  if @lines.is_empty() { return alone }

  knock_ons = @knock_ons(alone, book.grid, limits)
  alone.with_knock_ons(knock_ons)
}

spec fn Roster.are_right(self, knock_ons: [KnockOn], limits: Limits) -> Bool {
  every found in knock_ons {
    found.position < @size and @calls_for(found.verdict(), found.position, limits)
  }
}

// Whether the duty at a position has one of these, unless it should keep its own verdict.
spec fn Roster.is_covered(self, at: Size, knock_ons: [KnockOn], limits: Limits) -> Bool {
  at >= @size
    or @calls_for(Verdict.of(@duty(at), limits), at, limits)
    or any found in knock_ons { found.position == at }
}

// Finds the duties whose margins a later duty decides. The lines are shared out among the cores.
fn Roster.knock_ons(self, alone: Margins, grid: Grid, limits: Limits) -> List<KnockOn> {
  proved require grid.matches(limits) and alone.size() == @size
  proved require every at in 0..@size { alone.verdict(at) == Verdict.of(@duty(at), limits) }
  claim @are_right(result, limits)
  claim every at in 0..@size { @line(at).is_empty() or @is_covered(at, result, limits) }

  all = @lines.all()
  var by_line = List.filled(all.size, List<KnockOn>())
  by_line.parallel_each((number, edit found) => {
    invariant every done in 0..number {
      @are_right(by_line[done], limits)
        and every at in all[done].value { @is_covered(at, by_line[done], limits) }
    }

    found = @follow(all[number].value, alone, grid, limits)
  })

  var knock_ons = List<KnockOn>()
  for number, found in by_line {
    invariant @are_right(knock_ons, limits) and every done in 0..number {
      every at in all[done].value { @is_covered(at, knock_ons, limits) }
    }

    knock_ons.extend(found)
  }

  knock_ons
}

// Does that for one line.
fn Roster.follow(self, line: [Size], alone: Margins, grid: Grid, limits: Limits) -> List<KnockOn> {
  proved require every position in line { @line(position) == line }
  proved require grid.matches(limits) and alone.size() == @size
  proved require every at in 0..@size { alone.verdict(at) == Verdict.of(@duty(at), limits) }
  claim @are_right(result, limits) and every at in line { @is_covered(at, result, limits) }

  links = line.map(position => @link(position, alone.verdict(position), grid, limits))
  chain = Chain { links, spent: limits.delay_spent }

  var knock_ons = List<KnockOn>()
  for late, bound in chain.tightest_bounds() {
    invariant @are_right(knock_ons, limits)
      and every at in line[..late] { @is_covered(at, knock_ons, limits) }

    prove @place(line[late]) == late
    proof bound_is_right(bound, chain, line, @flown(line[late]), late, limits)
    if bound is some(Bound { minutes, later, rule }) {
      knock_ons.push(KnockOn { position: line[late], minutes, rule, later: line[later] })
    }
  }

  knock_ons
}

inline fn Roster.link(self, position: Size, alone: Verdict, grid: Grid, limits: Limits) -> Link {
  proved require position < @size and alone == Verdict.of(@duty(position), limits)
  proved require grid.matches(limits)
  claim result.describes(@duty(position), limits)

  packed = @pages[position / page_size].packed(position % page_size)
  Link.of(packed, proof_only(@duty(position)), alone, grid, limits)
}
