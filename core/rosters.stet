// Many duties, kept in the form that the vector code reads.

import ./blocks { lanes }
import ./duties { Duty }
import ./grids { Grid }
import ./kernel { Caps, judge }
import ./limits { Limits }
import ./margins { Margins }
import ./pages { Page, page_fills, page_size }

// A roster knows its duties by their positions, which count from 0 in the order they were added.
pub type Roster { pages: List<Page>, pub readonly size: Size }
  where pages.size == size.ceil_div(page_size)

pub fn Roster.new() -> Roster { Roster { pages: [], size: 0 } }

pub fn Roster.of(duties: [Duty]) -> Roster {
  var pages = page_fills(duties.size).map(fill => Page(room: fill))
  pages.parallel_each((number, edit page) => {
    for offset, duty in duties.chunk_up_to(number, page_size) { page.add(offset, duty) }
  })

  Roster { pages, size: duties.size }
}

pub inline fn Roster.add(edit self, duty: Duty) {
  // The first page grows as it's filled, so that a small roster stays small.
  if @size % page_size == 0 { @pages.push(Page(room: min(@size, page_size))) }
  @pages[@size / page_size].add(@size % page_size, duty)
  @size += 1
}

// Puts a changed duty in the place of the one at that position.
pub inline fn Roster.replace(edit self, position: Size, duty: Duty) {
  require position < @size

  @pages[position / page_size].put(position % page_size, duty)
}

// Gives each duty the verdict that `Verdict.of` would.
pub fn Roster.check(self, limits: Limits) -> Margins {
  grid = Grid.of(limits)
  caps = Caps.of(limits)
  fills = page_fills(@size)
  Margins.of(fills, (page, edit sheet, edit counts) => {
    judge(@pages[page], fills[page], grid, caps, edit sheet, edit counts)
  })
}
