import ./batview { Picture, Settings }
import ./helpers/basics { defaults }

const hundred_db = DecibelRange { floor_db: -100.0, ceiling_db: 0.0 }
const survey_range = DecibelRange { floor_db: -90.0, ceiling_db: -20.0 }

test "the range is spread over the levels, and what's outside it takes the nearest" {
  var levels = [u8(9); 7]
  hundred_db.convert(
    [-F32.infinity(), -120.0, -100.0, -50.0, -0.1, 0.0, F32.infinity()],
    edit levels,
  )
  expect levels == [0, 0, 0, 127, 254, 255, 255]
}

test "a NaN is refused, and isn't taken for silence" {
  var levels = [u8(9); 3]
  expect hundred_db.convert([-1.0, 0.0 / 0.0, -1.0], edit levels) fails NotANumber { index: 1 }
  expect levels == [9, 9, 9]
}

test "of several NaNs, the refusal names the first" {
  var levels = [u8(9); 4]
  expect survey_range.convert([-30.0, -40.0, F32.nan(), F32.nan()], edit levels) fails NotANumber {
    index: 2,
  }

  expect "{NotANumber { index: 2 }}" == "energy 2 isn't a number"
}

test "more energy never has a lower level" (any_range: DecibelRange, a: F32, b: F32) {
  if a <= b { expect any_range.level(a) <= any_range.level(b) }
  if b <= a { expect any_range.level(b) <= any_range.level(a) }
}

test "a threshold gets the level of the same energy, up to the ceiling itself" {
  expect survey_range.threshold(-89.7) == 1
  expect survey_range.threshold(-60.0) == 109
  expect survey_range.threshold(-20.0) == 255
}

test "a threshold is refused if it would get level 0, is above the ceiling or isn't a number" {
  expect survey_range.threshold(each(-F32.infinity(), -120.0, -90.0, -89.8)) fails :too_low
  expect survey_range.threshold(each(-19.9, -10.0, F32.infinity())) fails :too_high
  expect survey_range.threshold(F32.nan()) fails :not_a_number
}

test "an energy that's refused as a threshold still has a level" {
  var levels = [u8(9); 3]
  survey_range.convert([-120.0, -89.8, -10.0], edit levels)
  expect levels == [0, 0, 255]
}

test "any range's ceiling is a threshold, and its floor isn't" (any_range: DecibelRange) {
  expect any_range.threshold(any_range.ceiling_db) == 255
  expect any_range.threshold(any_range.floor_db) fails :too_low
}

// The rest of these follow a threshold in decibels all the way to the passes that it counts.

// Sets up a picture as README.md says to, or returns none if the threshold is refused.
fn picture_for(range: DecibelRange, threshold_db: F32) -> Picture? {
  threshold = range.threshold(threshold_db) catch _ { return none }
  Picture.new(Settings { ..defaults, threshold, pass_limit: 5s }, Moment.epoch())
}

// Adds a second of columns that have the same energy in every bin.
fn add_second(edit picture: Picture, range: DecibelRange, energy: F32, column_count: Int) {
  var levels = List.filled(column_count * defaults.band.bin_count, u8(0))
  range.convert(List.filled(levels.size, energy), edit levels)
  picture.push(picture.ledger.end, picture.ledger.end + 1s, levels)
}

fn minute_of(energy: F32, threshold_db: F32) -> Picture? {
  var picture = try picture_for(survey_range, threshold_db)
  for _ in 0..60 { add_second(edit picture, survey_range, energy, 1500) }
  picture
}

test "a threshold at the floor is refused, and counts no passes in a silent minute" {
  expect minute_of(-120.0, threshold_db: each(-90.0, -89.8))?.passes().size is none
}

test "a threshold above the ceiling is refused, and counts no passes in a minute below it" {
  expect minute_of(-19.0, threshold_db: -10.0)?.passes().size is none
}

test "with a threshold just above the floor, a silent minute has no passes, and folds" {
  picture = try minute_of(-120.0, threshold_db: -89.7)
  expect picture.passes().is_empty()
  expect picture.end() == 8 + 4 + 8 and picture.strip(8).kind is :silence
}

test "a threshold at the ceiling counts the sound above it, and not the sound below" {
  expect minute_of(-19.0, threshold_db: -20.0)?.passes().size == 12
  expect minute_of(-21.0, threshold_db: -20.0)?.passes().size == 0
}

fn is_call(take picture: Picture, range: DecibelRange, energy: F32) -> Bool {
  add_second(edit picture, range, energy, 1)
  not picture.passes().is_empty()
}

test "energy just below a threshold is a call if it gets the same level" {
  picture = try picture_for(survey_range, -60.0)
  expect survey_range.level(-60.07) == 109 and is_call(picture, survey_range, -60.07)
  expect survey_range.level(-60.1) == 108 and not is_call(picture, survey_range, -60.1)
}

// This looks for the harm itself, and knows nothing of levels, or of which thresholds are refused.
fn expect_true_to(range: DecibelRange, threshold_db: F32, other: F32) {
  picture = picture_for(range, threshold_db) else return
  hundredth = (F64(range.ceiling_db) - F64(range.floor_db)) / 100.0
  near = F32(F64(threshold_db) - hundredth)
  edges = [threshold_db, near, near.nextafter(-F32.infinity()), range.floor_db, range.ceiling_db]
  for energy in edges[..] + [other, -F32.infinity(), F32.infinity()] {
    if energy >= threshold_db { expect is_call(picture, range, energy) }
    if F64(threshold_db) - F64(energy) >= hundredth { expect not is_call(picture, range, energy) }
  }
}

// Thousandths of the range, from well below its floor to well above its ceiling.
type Share = Int where -200 <= it <= 1200

test "energy that reaches a threshold is a call, and none that's a hundredth of the range below" (
  range: DecibelRange,
  share: Share,
  energy: F32,
) {
  threshold_db = range.floor_db + (range.ceiling_db - range.floor_db) * (F32(share) / 1000.0)
  expect_true_to(range, threshold_db, energy)
}

test "every threshold in and around a usual range is either refused or true to its decibels" {
  for tenths in -1000..=0 { expect_true_to(survey_range, F32(tenths) / 10.0, -120.0) }
}
