const range = DecibelRange { floor_db: -100.0, ceiling_db: 0.0 }

test "the range is spread over the levels, and what's outside it takes the nearest" {
  var levels = [u8(9); 7]
  range.convert([-F32.infinity(), -120.0, -100.0, -50.0, -0.1, 0.0, F32.infinity()], edit levels)
  expect levels == [0, 0, 0, 127, 254, 255, 255]
}

test "a NaN is refused, and isn't taken for silence" {
  var levels = [u8(9); 3]
  expect range.convert([-1.0, 0.0 / 0.0, -1.0], edit levels) fails NotANumber { index: 1 }
  expect levels == [9, 9, 9]
}

test "more energy never has a lower level" (any_range: DecibelRange, a: F32, b: F32) {
  if a <= b { expect any_range.level(a) <= any_range.level(b) }
  if b <= a { expect any_range.level(b) <= any_range.level(a) }
}
