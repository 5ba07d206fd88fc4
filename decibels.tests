const range = DecibelRange { floor_db: -100.0, ceiling_db: 0.0 }
const survey_range = DecibelRange { floor_db: -90.0, ceiling_db: -20.0 }

test "the range is spread over the levels, and what's outside it takes the nearest" {
  var levels = [u8(9); 7]
  range.convert([-F32.infinity(), -120.0, -100.0, -50.0, -0.1, 0.0, F32.infinity()], edit levels)
  expect levels == [0, 0, 0, 127, 254, 255, 255]
}

test "a NaN is refused, and isn't taken for silence" {
  var levels = [u8(9); 3]
  expect range.convert([-1.0, 0.0 / 0.0, -1.0], edit levels) fails NotANumber { index: 1 }
  expect levels == [9, 9, 9]
}

test "more energy never has a lower level" (any_range: DecibelRange, a: F32, b: F32) {
  if a <= b { expect any_range.level(a) <= any_range.level(b) }
  if b <= a { expect any_range.level(b) <= any_range.level(a) }
}

test "a threshold gets the level of the same energy, up to the ceiling itself" {
  expect survey_range.threshold(-89.7) == 1
  expect survey_range.threshold(-60.0) == 109
  expect survey_range.threshold(-20.0) == 255
}

test "a threshold is refused if it would get level 0, is above the ceiling or isn't a number" {
  expect survey_range.threshold(each(-F32.infinity(), -120.0, -90.0, -89.8)) fails :too_low
  expect survey_range.threshold(each(-19.9, -10.0, F32.infinity())) fails :too_high
  expect survey_range.threshold(F32.nan()) fails :not_a_number
}

test "an energy that's refused as a threshold still has a level" {
  var levels = [u8(9); 3]
  survey_range.convert([-120.0, -89.8, -10.0], edit levels)
  expect levels == [0, 0, 255]
}

test "any range's ceiling is a threshold, and its floor isn't" (any_range: DecibelRange) {
  expect any_range.threshold(any_range.ceiling_db) == 255
  expect any_range.threshold(any_range.floor_db) fails :too_low
}
