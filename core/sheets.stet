// The verdicts of one page of a roster. A core fills a whole sheet by itself.

import ./blocks { lanes }
import ./codes {
  Code, Counts, bucket_of, count_codes, decode, encode, far_above, far_below, is_far, zero_bucket,
}
import ./keys { Key, LaneKey, rule_bits, rule_of, unpack }
import ./verdicts { Verdict }

pub type Sheet {
  pub readonly codes: List<Code>,
  // The keys of the duties whose codes are far, at their offsets. It's empty if there are none.
  far_keys: List<Key>,
}
  tested claim every offset, code in @codes {
    decode(code) is not none or (@far_keys.get(offset) is some(key) and encode(key) == code)
  }

// This many codes fill a cache line.
const line = 32

// Makes an empty sheet, with room for that many duties.
pub fn Sheet.new(room: Size) -> Sheet {
  var codes = List<Code>()
  codes.reserve_exact(room.round_up(lanes))
  Sheet { codes, far_keys: [] }
}

// `judge` supplies the keys for each block of duties in turn. The last block may have spare lanes.
// The codes are counted here, a block late, since the loop would otherwise be waiting for memory.
pub inline fn Sheet.fill(
  edit self,
  size: Size,
  edit counts: Counts,
  judge: fn(Size) -> [LaneKey; lanes],
) {
  require @codes.is_empty()

  var codes = @codes.take(), far_keys = List<Key>()
  for block in 0..size.ceil_div(lanes) {
    keys = judge(block)
    if codes.size >= lanes { count_codes(codes[codes.size - lanes..], edit counts) }
    codes.prefetch(codes.size + 8 * line)
    var wide = [u32(0); lanes], row = [Code(0); lanes], far: u16 = 0
    for k in 0..lanes { wide[k] = encode(keys[k]) }
    for k in 0..lanes { row[k] = u16(wide[k]) }
    for k in 0..lanes {
      far |= if is_far(wide[k] >> rule_bits) { u16(1) << k } else { 0 }
    }

    codes.extend(row)
    if far != 0 {
      far_keys.grow_to(block * lanes, 0)
      for key in keys { far_keys.push(key) }
    }
  }

  codes.truncate(size)
  count_codes(codes[max(size - 1, 0).round_down(lanes)..], edit counts)
  self = Sheet { codes, far_keys }
}

pub fn Sheet.key(self, offset: Size) -> Key {
  require offset < @codes.size

  decode(@codes[offset]) else @far_keys[offset]
}

pub inline fn Sheet.verdict(self, offset: Size) -> Verdict {
  // A caller who reads down a standby list visits most of these lines, in no useful order, and each
  // is in another core's cache. Asking for several at a time halves the wait.
  for ahead in 1..=3 { @codes.prefetch(offset + ahead * line) }

  code = @codes[offset]
  bucket = bucket_of(code)
  if zero_bucket <= bucket < far_above { return :spare(bucket - zero_bucket, rule_of(code)) }
  if far_below < bucket < zero_bucket { return :over(zero_bucket - bucket, rule_of(code)) }
  unpack(@key(offset))
}
