// A stretch of a roster that one core checks by itself. Pages also let a roster grow without being
// copied.

import ./blocks { Block, Packed, Row, lanes, words_per_duty }
import ./duties { Duty }

must only panic explicitly

// A duty's offset within its page fits in 16 bits.
pub const page_size = 1 << 16

pub type PageFill = Int where 1 <= it <= page_size

pub spec fn fill_of(page: Int, roster_size: Int) -> Int {
  min(roster_size - page * page_size, page_size)
}

// Returns how many of a roster's duties are on each of its pages.
pub fn page_fills(roster_size: Size) -> List<PageFill> {
  claim result.size == roster_size.ceil_div(page_size)
  claim every page, fill in result { fill == fill_of(page, roster_size) }

  List.filled_by(
    roster_size.ceil_div(page_size),
    page => min(roster_size - page * page_size, page_size),
  )
}

pub type Page {
  pub readonly blocks: List<Block>,
  // This ends at the last block that has ever needed its tops, so it's usually empty.
  pub readonly tops: List<Row>,
  pub readonly duties: ProofOnly<List<Duty>>,
}
  claim @duties.size <= page_size and @blocks.size == @duties.size.ceil_div(lanes)
  claim @tops.size <= @blocks.size
  claim every offset, duty in @duties { packed_at(@blocks, @tops, offset).holds(duty) }
  claim every offset in @duties.size..@blocks.size * lanes {
    packed_at(@blocks, @tops, offset).is_blank()
  }

pub spec fn packed_at(blocks: [Block], tops: [Row], offset: Int) -> Packed {
  require 0 <= offset < blocks.size * lanes

  (at, lane) = (offset / lanes, offset % lanes)
  blocks[at].packed(lane, if at < tops.size { tops[at][lane] } else { 0 })
}

// Makes an empty page, with room for that many duties.
pub fn Page.new(room: Size) -> Page {
  claim result.duties.is_empty()

  var blocks = List<Block>()
  blocks.reserve_exact(room.ceil_div(lanes))
  Page { blocks, tops: [], duties: proof_only([]) }
}

internal inline fn Page.packed(self, offset: Size) -> Packed {
  proved require offset < @duties.size
  claim result.holds(@duties[offset])

  (at, lane) = (offset / lanes, offset % lanes)
  var packed = Packed { top: if at < @tops.size { @tops[at][lane] } else { 0 } }
  for word in 0..words_per_duty {
    packed.words[word] = @blocks[at].words[lane * words_per_duty + word]
  }

  packed
}

// `offset` is the number of duties that the page has so far.
internal inline fn Page.add(edit self, offset: Size, duty: Duty) {
  proved require offset == @duties.size and offset < page_size
  claim @duties == old @duties + [duty]

  if offset % lanes == 0 { @blocks.push(Block {}) }
  store(edit @blocks, edit @tops, offset, Packed.of(duty))
  @duties = proof_only(@duties + [duty])
}

internal inline fn Page.put(edit self, offset: Size, duty: Duty) {
  proved require offset < @duties.size
  claim @duties == (old @duties).with_item_at(offset, duty)

  store(edit @blocks, edit @tops, offset, Packed.of(duty))
  @duties = proof_only(@duties.with_item_at(offset, duty))
}

inline fn store(edit blocks: [Block], edit tops: List<Row>, offset: Size, packed: Packed) {
  proved require offset < blocks.size * lanes and tops.size <= blocks.size
  claim tops.size <= blocks.size
  claim packed_at(blocks, tops, offset) == packed
  claim every other in 0..blocks.size * lanes {
    other == offset or packed_at(blocks, tops, other) == packed_at(old blocks, old tops, other)
  }

  (at, lane) = (offset / lanes, offset % lanes)
  edit block = blocks[at]
  for word in 0..words_per_duty {
    block.words[lane * words_per_duty + word] = packed.words[word]
  }

  if packed.top != 0 or at < tops.size { store_top(edit tops, at, lane, packed.top) }
}

fn store_top(edit tops: List<Row>, at: Size, lane: Size, top: u32) {
  require lane < lanes

  tops.grow_to(at + 1, [0; lanes])
  tops[at][lane] = top
}
