// Finds the codes that are low enough to be ranked, with no branch on each one, since that couldn't
// be predicted.

import masks
import ./codes { Code }
import ./pages { page_size }

must only panic explicitly

// Duties are picked this many at a time, into a buffer that stays in the fastest cache.
pub const batch_size = 1024

// The offsets of the codes up to `highest`, from `start` until `end`.
pub spec fn low_offsets(codes: [Code], highest: Code, start: Int, end: Int) -> [u16] {
  require 0 <= start <= end <= codes.size <= page_size
  decreases end
  claim result.size <= end - start

  if end == start { return [] }
  earlier = low_offsets(codes, highest, start, end - 1)
  if codes[end - 1] <= highest { earlier + [u16(end - 1)] } else { earlier }
}

// Writes the offsets of the codes up to `highest`, from `start` on, and returns how many there are.
pub inline fn pick(
  codes: [Code],
  start: Size,
  end: Size,
  highest: Code,
  edit picked: [u16],
) -> Size {
  require start <= end <= min(codes.size, start + batch_size), codes.size <= page_size
  require picked.size == batch_size
  claim result <= end - start and picked[..result] == low_offsets(codes, highest, start, end)

  var count: Size = 0, at = start
  while at + 64 <= end {
    invariant start <= at <= end and count <= at - start
    invariant picked[..count] == low_offsets(codes, highest, start, at)

    proof low_offsets_join(codes, highest, start, at, at + 64)
    count += pick_64(codes, at, highest, edit picked[count..count + 64])
    at += 64
  }

  for offset in at..end {
    invariant count <= offset - start
      and picked[..count] == low_offsets(codes, highest, start, offset)

    picked[count] = u16(offset)
    count += Int(codes[offset] <= highest)
  }

  count
}

// Each byte of the mask writes eight offsets, however few of them it keeps. Those before it kept at
// most eight each, so room for 64 is enough.
inline fn pick_64(codes: [Code], at: Size, highest: Code, edit room: [u16]) -> Size {
  require at + 64 <= codes.size <= page_size, room.size == 64
  claim result <= 64 and room[..result] == low_offsets(codes, highest, at, at + 64)

  mask = masks.bitmask_x64(k => codes[at + k] <= highest)
  var used: Size = 0
  for byte in 0..8 {
    invariant used <= 8 * byte and room[..used] == low_offsets(codes, highest, at, at + 8 * byte)

    bits = (mask >> (8 * byte)) & 0xff
    proof table_has_low_offsets(codes, highest, at + 8 * byte, bits)
    proof low_offsets_join(codes, highest, at, at + 8 * byte, at + 8 * byte + 8)
    for k in 0..8 {
      room[used + k] = u16(at + 8 * byte) + bit_positions[Int(bits)][k]
    }

    used += bits.count_ones()
  }

  used
}

type Bit = u16 where it < 8

// For each mask of eight bits, the positions of those that are set.
const bit_positions: List<[Bit; 8]> = List.filled_by(256, mask => {
  var row: [Bit; 8] = [0; 8], count = 0
  for bit in 0..8 {
    if (mask >> bit) & 1 == 1 {
      row[count] = u16(bit)
      count += 1
    }
  }

  row
})

// The build works this out, and the proof relies on the answer.
const is_table_right: Bool = lists_bit_positions(bit_positions)

fn lists_bit_positions(rows: [[Bit; 8]]) -> Bool {
  every mask, row in rows { lists_bits_of(u64(mask), row) }
}

fn lists_bits_of(mask: u64, row: [Bit; 8]) -> Bool {
  every bit in 0..8 {
    (mask >> bit) & 1 == 0 or row.get(ones_below(mask, bit)) == u16(bit)
  }
}

fn ones_below(mask: u64, bit: Size) -> Size {
  require bit <= 8

  (mask & ((1 << bit) - 1)).count_ones()
}

proof fn table_has_low_offsets(codes: [Code], highest: Code, at: Size, bits: u64) {
  require at + 8 <= codes.size <= page_size, bits < 256
  require every k in 0..8 { has_bit(bits, k) == (codes[at + k] <= highest) }

  spec low = low_offsets(codes, highest, at, at + 8)
  claim low.size == bits.count_ones()
  claim every i, offset in low { offset == at + bit_positions[Int(bits)][i] }

  prove is_table_right
  prove lists_bits_of(bits, bit_positions[Int(bits)])
  prove every k in 0..8 {
    ones_below(bits, k + 1) == ones_below(bits, k) + Int(has_bit(bits, k))
  } by bits

  prove ones_below(bits, 0) == 0 and ones_below(bits, 8) == bits.count_ones()
  prove every k in 0..9 {
    low_offsets(codes, highest, at, at + k).size == ones_below(bits, k)
      and every i, offset in low_offsets(codes, highest, at, at + k) {
        offset == at + bit_positions[Int(bits)][i]
      }
  }
}

proof fn low_offsets_join(codes: [Code], highest: Code, start: Int, middle: Int, end: Int) {
  require 0 <= start <= middle <= end <= codes.size <= page_size
  claim low_offsets(codes, highest, start, end)
    == low_offsets(codes, highest, start, middle) + low_offsets(codes, highest, middle, end)
}
