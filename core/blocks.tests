fn ones(width: Size, shift: Size) -> Int { ((1 << width) - 1) << shift }

test "figures fit their words, and none overlaps another" {
  var used = [0; words_per_duty], top = 0
  for figure in Figure.all {
    expect used[figure.word] & ones(figure.width, figure.shift) == 0
    expect top & ones(figure.top_width, figure.top_shift) == 0
    used[figure.word] |= ones(figure.width, figure.shift)
    top |= ones(figure.top_width, figure.top_shift)
  }

  expect used.all(word => word < 1 << 32) and top < 1 << 32
}

test "a packed duty reads back the same" (duty: Duty) {
  packed = Packed.of(duty)
  var block = Block {}
  block.words[..words_per_duty].copy_from(packed.words)
  rows = Rows.of(block, [packed.top; lanes])
  expect Figure.all.map(figure => Int(rows.get(figure, 0))) == [
    duty.start,
    duty.flying,
    duty.period - duty.flying,
    duty.flight_count,
    duty.recent.duty_7_days,
    duty.recent.duty_14_days,
    if duty.rest is some(rest) { min(rest, four_weeks) + 1 } else { 0 },
    duty.recent.duty_28_days,
    duty.recent.flying_28_days,
    duty.recent.flying_365_days,
  ]
}
