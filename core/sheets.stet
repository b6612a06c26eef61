// The verdicts of one page of a roster. A core makes a whole sheet by itself, so the memory stays
// in that core's cache.

import hint
import ./blocks { lanes }
import ./codes { Code, bucket_of, decode, encode, is_far, is_near, zero_bucket }
import ./keys { Key, rule_bits, unpack, verdict_of }
import ./verdicts { Verdict }

pub type Sheet {
  pub readonly codes: List<Code>,
  // The keys of the duties whose codes are far, at their offsets. It's empty if there are none.
  far_keys: List<Key>,
}
  tested claim every offset, code in @codes {
    decode(code) is not none or (@far_keys.get(offset) is some(key) and encode(key) == code)
  }

// `judge` supplies the keys for each block of duties in turn. The last block may have spare lanes.
pub inline fn Sheet.of(size: Size, judge: fn(Size) -> [Key; lanes]) -> Sheet {
  var codes = List<Code>(), far_keys = List<Key>()
  codes.reserve_exact(size.round_up(lanes))
  for block in 0..size.ceil_div(lanes) {
    keys = judge(block)
    var wide = [u32(0); lanes], row = [Code(0); lanes], far: u16 = 0
    for k in 0..lanes { wide[k] = encode(keys[k]) }
    for k in 0..lanes { row[k] = u16(wide[k]) }
    for k in 0..lanes {
      far |= if is_far(wide[k] >> rule_bits) { u16(1) << k } else { 0 }
    }

    codes.extend(row)
    if far != 0 {
      hint.cold_path()
      far_keys.grow_to(block * lanes, 0)
      far_keys.extend(keys)
    }
  }

  codes.truncate(size)
  Sheet { codes, far_keys }
}

pub fn Sheet.key(self, offset: Size) -> Key {
  require offset < @codes.size

  decode(@codes[offset]) else @far_keys[offset]
}

pub inline fn Sheet.verdict(self, offset: Size) -> Verdict {
  code = @codes[offset]
  if is_near(bucket_of(code)) { return verdict_of(bucket_of(code) - zero_bucket, code) }
  hint.cold_path()
  unpack(@key(offset))
}
