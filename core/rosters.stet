// Many duties, kept in the form that the vector code reads.

import ./blocks { Block, lanes }
import ./duties { Duty }
import ./grids { Grid }
import ./kernel { Caps, judge }
import ./keys { Key }
import ./limits { Limits }
import ./margins { Margins }

// About 50 microseconds of work, which is well over what it costs to hand it to another core.
const blocks_per_job = 1024

// A roster knows its duties by their positions, which count from 0 in the order they were added.
pub type Roster { blocks: List<Block>, pub readonly size: Size }
  where blocks.size == size.ceil_div(lanes)

pub fn Roster.new() -> Roster { Roster { blocks: [], size: 0 } }

pub fn Roster.of(duties: [Duty]) -> Roster {
  var roster = Roster()
  roster.blocks.reserve(duties.size.ceil_div(lanes))
  for duty in duties { roster.add(duty) }
  roster
}

pub fn Roster.add(edit self, duty: Duty) {
  if @size % lanes == 0 { @blocks.push(Block {}) }
  @blocks[@size / lanes].put(@size % lanes, duty)
  @size += 1
}

// Puts a changed duty in the place of the one at that position.
pub fn Roster.replace(edit self, position: Size, duty: Duty) {
  require position < @size

  @blocks[position / lanes].put(position % lanes, duty)
}

// Gives each duty the verdict that `Verdict.of` would.
pub fn Roster.check(self, limits: Limits) -> Margins {
  grid = Grid.of(limits)
  caps = Caps.of(limits)
  var keys = List<Key>.filled(@blocks.size * lanes, 0)
  keys.parallel_chunks(blocks_per_job * lanes, (start, edit part) => {
    first = start / lanes
    judge(@blocks[first..first + part.size / lanes], grid, caps, edit part)
  })

  keys.truncate(@size)
  Margins.of_keys(keys)
}
