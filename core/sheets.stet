// The verdicts of one page of a roster. A core makes a whole sheet by itself, so the memory stays
// in that core's cache.

import hint
import ./blocks { lanes }
import ./codes {
  Code, Counts, bucket_of, count_codes, decode, encode, is_far, is_near, zero_bucket,
}
import ./keys { Key, rule_bits, unpack, verdict_of }
import ./verdicts { Verdict }

pub type Sheet {
  pub readonly codes: List<Code>,
  // The keys of the duties whose codes are far, at their offsets. It's empty if there are none.
  far_keys: List<Key>,
}
  tested claim every offset, code in @codes {
    decode(code) is not none or (@far_keys.get(offset) is some(key) and encode(key) == code)
  }

// This many codes fill a cache line.
const line = 32

// `judge` supplies the keys for each block of duties in turn. The last block may have spare lanes.
// The codes are counted here, a block late, since the loop would otherwise be waiting for memory.
pub inline fn Sheet.of(size: Size, edit counts: Counts, judge: fn(Size) -> [Key; lanes]) -> Sheet {
  var codes = List<Code>(), far_keys = List<Key>()
  codes.reserve_exact(size.round_up(lanes))
  for block in 0..size.ceil_div(lanes) {
    keys = judge(block)
    if codes.size >= lanes { count_codes(codes[codes.size - lanes..], edit counts) }
    codes.prefetch(codes.size + 8 * line)
    var wide = [u32(0); lanes], row = [Code(0); lanes], far: u16 = 0
    for k in 0..lanes { wide[k] = encode(keys[k]) }
    for k in 0..lanes { row[k] = u16(wide[k]) }
    for k in 0..lanes {
      far |= if is_far(wide[k] >> rule_bits) { u16(1) << k } else { 0 }
    }

    codes.extend(row)
    if far != 0 {
      hint.cold_path()
      far_keys.grow_to(block * lanes, 0)
      far_keys.extend(keys)
    }
  }

  codes.truncate(size)
  count_codes(codes[max(size - 1, 0).round_down(lanes)..], edit counts)
  Sheet { codes, far_keys }
}

pub fn Sheet.key(self, offset: Size) -> Key {
  require offset < @codes.size

  decode(@codes[offset]) else @far_keys[offset]
}

pub inline fn Sheet.verdict(self, offset: Size) -> Verdict {
  // A caller who reads down a standby list visits most of these lines, in no useful order, and each
  // is in another core's cache. Asking for several at a time halves the wait.
  for ahead in 1..=4 { @codes.prefetch(offset + ahead * line) }

  code = @codes[offset]
  if is_near(bucket_of(code)) { return verdict_of(bucket_of(code) - zero_bucket, code) }
  hint.cold_path()
  unpack(@key(offset))
}
