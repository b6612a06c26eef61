// The verdicts of one page of a roster. A core fills a whole sheet by itself.

import ./blocks { lanes }
import ./codes { Code, bucket_at, bucket_of, decode, encode, far_above, far_below, zero_bucket }
import ./keys { Key, minutes_of, rule_of, unpack }
import ./pages { page_size }
import ./verdicts { Verdict }

must only panic explicitly

pub type Sheet {
  pub readonly codes: List<Code>,
  // The keys of the duties whose codes are far, at their offsets. It's empty if there are none.
  far_keys: List<Key>,
}
  claim @codes.size <= page_size and has_far_keys(@codes, @far_keys)

pub spec fn has_far_keys(codes: [Code], far_keys: [Key]) -> Bool {
  every offset, code in codes {
    decode(code) is not none or (far_keys.get(offset) is some(key) and encode(key) == code)
  }
}

const codes_per_cache_line = 32

// Makes an empty sheet, with room for that many duties.
pub fn Sheet.new(room: Size) -> Sheet {
  var codes = List<Code>()
  codes.reserve_exact(room.round_up(lanes))
  Sheet { codes, far_keys: [] }
}

internal fn Sheet.of(take codes: List<Code>, take far_keys: List<Key>) -> Sheet {
  proved require codes.size <= page_size and has_far_keys(codes, far_keys)
  claim result.codes == old codes
  claim every offset, code in result.codes {
    result.key(offset) == (decode(code) else (old far_keys)[offset])
  }

  Sheet { codes, far_keys }
}

// Empties the sheet, and returns an empty list that has its room.
pub fn Sheet.take_room(edit self) -> List<Code> {
  claim result.is_empty()

  @codes.clear()
  @codes.take()
}

pub fn Sheet.key(self, offset: Size) -> Key {
  require offset < @codes.size

  decode(@codes[offset]) else @far_keys[offset]
}

internal fn Sheet.put(edit self, offset: Size, key: Key) {
  require offset < @codes.size
  claim @codes.size == old @codes.size and @key(offset) == key
  claim every other in 0..@codes.size { other == offset or @key(other) == (old self).key(other) }

  code = u16(encode(key))
  if decode(code) is none {
    @far_keys.grow_to(@codes.size, 0)
    @far_keys[offset] = key
  }

  @codes[offset] = code
}

// What a duty is ranked by.
pub spec fn Sheet.minutes(self, offset: Int) -> Int {
  opaque

  require 0 <= offset < @codes.size
  claim bucket_at(result) == bucket_of(@codes[offset])

  minutes_of(@key(offset))
}

internal inline fn Sheet.verdict(self, offset: Size) -> Verdict {
  proved require offset < @codes.size
  claim result == unpack(@key(offset))

  // A caller who reads down a standby list visits most of these cache lines, in no useful order,
  // and each is in another core's cache. Asking for several at a time halves the wait.
  for ahead in 1..=3 { @codes.prefetch(offset + ahead * codes_per_cache_line) }

  code = @codes[offset]
  bucket = bucket_of(code)
  if zero_bucket <= bucket < far_above { return :spare(bucket - zero_bucket, rule_of(code)) }
  if far_below < bucket < zero_bucket { return :over(zero_bucket - bucket, rule_of(code)) }
  unpack(@key(offset))
}
