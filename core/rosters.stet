// Many duties, kept in the form that the vector code reads.

import parallel
import ./blocks { Block, lanes }
import ./duties { Duty }
import ./grids { Grid }
import ./kernel { Caps, judge }
import ./limits { Limits }
import ./margins { Margins }
import ./sheets { page_size }

// A roster knows its duties by their positions, which count from 0 in the order they were added.
pub type Roster { blocks: List<Block>, pub readonly size: Size }
  where blocks.size == size.ceil_div(lanes)

pub fn Roster.new() -> Roster { Roster { blocks: [], size: 0 } }

pub fn Roster.of(duties: [Duty]) -> Roster {
  var roster = Roster()
  roster.blocks.reserve(duties.size.ceil_div(lanes))
  for duty in duties { roster.add(duty) }
  roster
}

pub fn Roster.add(edit self, duty: Duty) {
  if @size % lanes == 0 { @blocks.push(Block {}) }
  @blocks[@size / lanes].put(@size % lanes, duty)
  @size += 1
}

// Puts a changed duty in the place of the one at that position.
pub fn Roster.replace(edit self, position: Size, duty: Duty) {
  require position < @size

  @blocks[position / lanes].put(position % lanes, duty)
}

// Gives each duty the verdict that `Verdict.of` would.
pub fn Roster.check(self, limits: Limits) -> Margins {
  grid = Grid.of(limits)
  caps = Caps.of(limits)
  sheets = parallel.filled_by(@size.ceil_div(page_size), page => {
    blocks = @blocks.chunk_up_to(page, page_size / lanes)
    judge(blocks, min(@size - page * page_size, page_size), grid, caps)
  })

  Margins.of(sheets, @size)
}
