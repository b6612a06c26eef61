// A stretch of a roster that one core checks by itself. Pages also let a roster grow without being
// copied.

import ./blocks { Block, Packed, Row, lanes, words_per_duty }
import ./duties { Duty }

// A duty's offset within its page fits in 16 bits.
pub const page_size = 1 << 16

pub type PageFill = Int where 1 <= it <= page_size

// Returns how many of a roster's duties are on each of its pages.
pub fn page_fills(roster_size: Size) -> List<PageFill> {
  List.filled_by(
    roster_size.ceil_div(page_size),
    page => min(roster_size - page * page_size, page_size),
  )
}

pub type Page {
  pub readonly blocks: List<Block>,
  // This ends at the last block that has ever needed its tops, so it's usually empty.
  pub readonly tops: List<Row>,
}

// Makes an empty page, with room for that many duties.
pub fn Page.new(room: Size) -> Page {
  var blocks = List<Block>()
  blocks.reserve_exact(room.ceil_div(lanes))
  Page { blocks, tops: [] }
}

// `offset` is the number of duties that the page has so far.
pub inline fn Page.add(edit self, offset: Size, duty: Duty) {
  if offset % lanes == 0 { @blocks.push(Block {}) }
  @put(offset, duty)
}

pub inline fn Page.put(edit self, offset: Size, duty: Duty) {
  packed = Packed.of(duty)
  (at, lane) = (offset / lanes, offset % lanes)
  edit block = @blocks[at]
  for word in 0..words_per_duty {
    block.words[lane * words_per_duty + word] = packed.words[word]
  }

  if packed.top != 0 or at < @tops.size { @put_top(at, lane, packed.top) }
}

fn Page.put_top(edit self, at: Size, lane: Size, top: u32) {
  @tops.grow_to(at + 1, [0; lanes])
  @tops[at][lane] = top
}
