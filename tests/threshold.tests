// Follows a threshold in decibels all the way to the passes that it counts.
import batview { Band, DecibelRange, Picture, Settings }

const band = Band { low_hz: 20e3, high_hz: 60e3, bin_count: 4 }
const usual = DecibelRange { floor_db: -90.0, ceiling_db: -20.0 }

// Sets up a picture as README.md says to, or returns none if the threshold is refused.
fn picture_for(range: DecibelRange, threshold_db: F32) -> Picture? {
  threshold = range.threshold(threshold_db) catch _ { return none }
  Picture.new(Settings { band, threshold, pass_limit: 5s }, Moment.epoch())
}

// Adds a second of columns that have the same energy in every bin.
fn record(edit picture: Picture, range: DecibelRange, energy: F32, column_count: Int) {
  var levels = List.filled(column_count * band.bin_count, u8(0))
  range.convert(List.filled(levels.size, energy), edit levels)
  picture.push(picture.ledger.end, picture.ledger.end + 1s, levels)
}

fn minute_of(energy: F32, threshold_db: F32) -> Picture? {
  var picture = try picture_for(usual, threshold_db)
  for _ in 0..60 { record(edit picture, usual, energy, 1500) }
  picture
}

test "a threshold at the floor is refused, and counts no passes in a silent minute" {
  expect minute_of(-120.0, threshold_db: each(-90.0, -89.8))?.passes().size is none
}

test "a threshold above the ceiling is refused, and counts no passes in a minute below it" {
  expect minute_of(-19.0, threshold_db: -10.0)?.passes().size is none
}

test "with a threshold just above the floor, a silent minute has no passes, and folds" {
  picture = try minute_of(-120.0, threshold_db: -89.7)
  expect picture.passes().is_empty()
  expect picture.end() == 8 + 4 + 8 and picture.strip(8).kind is :silence
}

test "a threshold at the ceiling counts the sound above it, and not the sound below" {
  expect minute_of(-19.0, threshold_db: -20.0)?.passes().size == 12
  expect minute_of(-21.0, threshold_db: -20.0)?.passes().size == 0
}

fn is_call(take picture: Picture, range: DecibelRange, energy: F32) -> Bool {
  record(edit picture, range, energy, 1)
  not picture.passes().is_empty()
}

// This looks for the harm itself, and knows nothing of levels, or of which thresholds are refused.
fn expect_true_to(range: DecibelRange, threshold_db: F32, other: F32) {
  picture = picture_for(range, threshold_db) else return
  hundredth = (F64(range.ceiling_db) - F64(range.floor_db)) / 100.0
  near = F32(F64(threshold_db) - hundredth)
  edges = [threshold_db, near, near.nextafter(-F32.infinity()), range.floor_db, range.ceiling_db]
  for energy in edges[..] + [other, -F32.infinity(), F32.infinity()] {
    if energy >= threshold_db { expect is_call(picture, range, energy) }
    if F64(threshold_db) - F64(energy) >= hundredth { expect not is_call(picture, range, energy) }
  }
}

// Thousandths of the range, from well below its floor to well above its ceiling.
type Share = Int where -200 <= it <= 1200

test "energy that reaches a threshold is a call, and none that's a hundredth of the range below" (
  range: DecibelRange,
  share: Share,
  energy: F32,
) {
  threshold_db = range.floor_db + (range.ceiling_db - range.floor_db) * (F32(share) / 1000.0)
  expect_true_to(range, threshold_db, energy)
}

test "every threshold in and around a usual range is either refused or true to its decibels" {
  for tenths in -1000..=0 { expect_true_to(usual, F32(tenths) / 10.0, -120.0) }
}
