// Duties packed into 16 bytes each. Checking a roster is limited by memory, and replacing a duty by
// the cache lines that it touches, so a duty's figures are narrow and lie together.

import ./duties { Duty, four_weeks }

must only panic explicitly

pub const lanes = 16
pub const words_per_duty = 4

// What `rest_plus_one` holds for an unknown rest. It's zero, so that a lane that was never filled
// in can't be found acceptable.
pub const not_supplied = 0

// A figure has `width` bits at `shift` in one of the duty's four words, which is enough for any
// duty that a person could work. The rest of its range is at `top_shift` in a fifth word, the
// duty's top, which is only stored if it's needed.
pub table Figure  | word: Size | shift: Size | width: Size | top_shift: Size | top_width: Size {
  start           | 0          | 0           | 11          | 0               | 0
  flying          | 0          | 11          | 11          | 0               | 5
  on_the_ground   | 0          | 22          | 10          | 5               | 6
  flight_count    | 1          | 0           | 4           | 11              | 12
  duty_7_days     | 1          | 4           | 14          | 23              | 2
  duty_14_days    | 1          | 18          | 14          | 25              | 2
  rest_plus_one   | 2          | 0           | 16          | 0               | 0
  duty_28_days    | 2          | 16          | 16          | 0               | 0
  flying_28_days  | 3          | 0           | 14          | 27              | 2
  flying_365_days | 3          | 14          | 18          | 29              | 2
}

pub data Packed { words: [u32; words_per_duty] = [0; words_per_duty], top: u32 = 0 }

// Whether each of the duty's figures can be read back.
pub spec fn Packed.holds(self, duty: Duty) -> Bool {
  opaque

  @figure(:start) == duty.start
    and @figure(:flying) == duty.flying
    and @figure(:on_the_ground) == duty.period - duty.flying
    and @figure(:flight_count) == duty.flight_count
    and @figure(:duty_7_days) == duty.recent.duty_7_days
    and @figure(:duty_14_days) == duty.recent.duty_14_days
    and @figure(:duty_28_days) == duty.recent.duty_28_days
    and @figure(:flying_28_days) == duty.recent.flying_28_days
    and @figure(:flying_365_days) == duty.recent.flying_365_days
    and @figure(:rest_plus_one)
      == if duty.rest is some(rest) { min(rest, four_weeks) + 1 } else { 0 }
}

// A lane that was never filled in.
pub spec fn Packed.is_blank(self) -> Bool { self == Packed {} }

pub spec fn Packed.figure(self, figure: Figure) -> Int {
  opaque

  low = bits(@words[figure.word], figure.shift, figure.width)
  Int(low | (bits(@top, figure.top_shift, figure.top_width) << figure.width))
}

pub inline fn Packed.get(self, figure: Figure) -> Int {
  claim result == @figure(figure)

  low = bits(@words[figure.word], figure.shift, figure.width)
  Int(low | (bits(@top, figure.top_shift, figure.top_width) << figure.width))
}

pub inline fn Packed.of(duty: Duty) -> Packed {
  claim result.holds(duty)

  var packed = Packed {}
  prove every figure: Figure { packed.figure(figure) == 0 }
  packed.put(:start, duty.start)
  packed.put(:flying, duty.flying)
  packed.put(:on_the_ground, duty.period - duty.flying)
  packed.put(:flight_count, duty.flight_count)
  packed.put(:duty_7_days, duty.recent.duty_7_days)
  packed.put(:duty_14_days, duty.recent.duty_14_days)
  packed.put(:duty_28_days, duty.recent.duty_28_days)
  packed.put(:flying_28_days, duty.recent.flying_28_days)
  packed.put(:flying_365_days, duty.recent.flying_365_days)

  // No limit can ask for more than four weeks' rest, so any longer one has the same verdict.
  packed.put(:rest_plus_one, duty.rest.map(rest => min(rest, four_weeks) + 1) else not_supplied)
  packed
}

inline fn Packed.put(edit self, figure: Figure, value: Int) {
  require 0 <= value < 1 << (figure.width + figure.top_width)
  claim if (old self).figure(figure) == 0 { @figure(figure) == value }
  claim every other: Figure {
    other == figure or @figure(other) == (old self).figure(other)
  }

  if value < 1 << figure.width {
    @words[figure.word] |= u32(value << figure.shift)
    return
  }

  @words[figure.word] |= u32((value & ((1 << figure.width) - 1)) << figure.shift)
  @top |= u32((value >> figure.width) << figure.top_shift)
}

pub data Block { words: [u32; lanes * words_per_duty] = [0; lanes * words_per_duty] }

pub spec fn Block.packed(self, lane: Int, top: u32) -> Packed {
  require 0 <= lane < lanes

  at = lane * words_per_duty
  Packed { words: [@words[at], @words[at + 1], @words[at + 2], @words[at + 3]], top }
}

pub type Row = [u32; lanes]

// A block turned on its side, so that a vector holds the same word of each duty.
pub data Rows { words: [Row; words_per_duty], tops: Row }

pub spec fn Rows.packed(self, lane: Int) -> Packed {
  require 0 <= lane < lanes

  words = [@words[0][lane], @words[1][lane], @words[2][lane], @words[3][lane]]
  Packed { words, top: @tops[lane] }
}

pub inline fn Rows.of(block: Block, tops: Row) -> Rows {
  claim every lane in 0..lanes { result.packed(lane) == block.packed(lane, tops[lane]) }

  var words = [[u32(0); lanes]; words_per_duty]
  for word in 0..words_per_duty {
    for k in 0..lanes { words[word][k] = block.words[words_per_duty * k + word] }
  }

  Rows { words, tops }
}

pub inline fn Rows.get(self, figure: Figure, lane: Size) -> i32 {
  require lane < lanes
  claim result == @packed(lane).figure(figure)

  low = bits(@words[figure.word][lane], figure.shift, figure.width)
  i32(low | (bits(@tops[lane], figure.top_shift, figure.top_width) << figure.width))
}

inline fn bits(word: u32, shift: Size, width: Size) -> u32 {
  require shift < 32, width < 32

  (word >> shift) & ((1 << width) - 1)
}
