import ./batview { Picture, Settings }
import ./helpers/basics { UpTo30, UpTo80, four_octaves, ms, played }
import ./plain/rows as plain { Axis }

test "four rows over four octaves are an octave each" {
  rows = rows_of(four_octaves, 4)
  expect rows.map(row => row.low_hz) == [8000.0, 4000.0, 2000.0, 1000.0]
  expect rows.map(row => (row.first_bin, row.last_bin)) == [(7, 14), (3, 6), (1, 2), (0, 0)]
}

test "an edge that's a whole number of octaves up is exact, inside a bin too" {
  rows = rows_of(Band { low_hz: 1000.0, high_hz: 8000.0, bin_count: 5 }, 3)
  expect rows.map(row => row.low_hz) == [4000.0, 2000.0, 1000.0]
}

test "a frequency is found in its row" {
  rows = rows_of(four_octaves, 4)
  expect [1000.0, 1999.0, 2000.0, 16_000.0].map(hz => row_of(rows, hz)) == [3, 3, 2, 0]
  expect row_of(rows, each(999.0, 16_001.0, 0.0 / 0.0)) is none
}

test "a frequency leads to the row that shows it" {
  picture = played("#")
  expect picture.row_of(3000.0) == 0 and picture.row_of(1500.0) == 1
}

test "the frequency at which two rows meet is in the upper one" {
  picture = call_in(0, Band { low_hz: 9000.0, high_hz: 25_000.0, bin_count: 16 }, 2)
  expect picture.row_of(15_000.0) == 0 and picture.row_of(14_999.999) == 1
}

test "every row spans the same ratio, and they fill the band" (first: UpTo80, height: UpTo80) {
  band = Band.of_fft(250_000, 1024, first, 511)
  rows = rows_of(band, height)
  expect rows[0].high_hz == band.high_hz and rows[height - 1].low_hz == band.low_hz
  for y, row in rows {
    share = (row.high_hz / row.low_hz).ln() / (band.high_hz / band.low_hz).ln()
    expect (share * F64(height) - 1.0).abs() < 1.0e-9
    if y > 0 { expect row.high_hz == rows[y - 1].low_hz }
  }
}

test "any valid band has rows that fall in order, and a row for each of its frequencies" (
  a: F64,
  b: F64,
  bin_count: UpTo80,
  height: UpTo80,
  share: u8,
) {
  band = Band { low_hz: min(a.abs(), b.abs()), high_hz: max(a.abs(), b.abs()), bin_count }
  if band.is_valid() { expect_rows_in_order(band, height, share) }
}

test "a band that's as narrow as a float allows still has rows in order" (
  low: UpTo80,
  steps: UpTo80,
  height: UpTo80,
) {
  low_hz = 1000.0 / F64(low)
  band = Band { low_hz, high_hz: F64.from_bits(low_hz.bits() + u64(steps)), bin_count: 3 }
  expect_rows_in_order(band, height, 128)
}

test "rounding doesn't turn the top row upside down" {
  band = Band { low_hz: 333.3333333333333, high_hz: 333.3333333333334, bin_count: 3 }
  expect_rows_in_order(band, 4, 128)
}

// Returns each row's bins, in a band whose ends are so many F64s apart.
fn narrow_bins(steps: u64, bin_count: Count) -> List<(Int, Int)> {
  band = Band { low_hz: 1000.0, high_hz: F64.from_bits(F64(1000).bits() + steps), bin_count }
  rows_of(band, 3).map(row => (row.first_bin, row.last_bin))
}

test "where rounding moves an edge, its bins are those at the frequency that's reported" {
  // The rows should meet at bins 10 and 20, but each bin starts at one of only two frequencies.
  expect narrow_bins(1, 30) == [(29, 29), (15, 28), (0, 14)]

  // These should meet inside bins 1 and 2, but are rounded to the starts of bins 1 and 3.
  expect narrow_bins(8, 4) == [(3, 3), (1, 2), (0, 0)]
}

fn expect_rows_in_order(band: Band, height: Count, share: u8) {
  rows = rows_of(band, height)
  for row in rows {
    expect band.low_hz <= row.low_hz <= row.high_hz <= band.high_hz
  }

  hz = band.low_hz + (band.high_hz - band.low_hz) / 256.0 * F64(share)
  expect row_of(rows, hz) is not none
}

// Returns a picture of one column, with level 200 in one bin and 0 in the rest.
fn call_in(bin: Int, band: Band, height: Int) -> Picture {
  var picture = Picture.new(Settings { band, threshold: 100, height, history: 1 }, ms(0))
  picture.push(
    ms(0),
    ms(1),
    List.filled_by(band.bin_count, i => if i == bin { u8(200) } else { 0 }),
  )
  picture
}

fn lit_rows(picture: Picture) -> List<Int> {
  List.filled_by(picture.settings.height, y => y).filter(y => picture.column(0)[y] > 0)
}

test "a call that only touches a row isn't shown there, or found by a click" {
  band = Band { low_hz: 9000.0, high_hz: 25_000.0, bin_count: 16 }
  below = call_in(5, band, 2)  // 14 to 15 kHz
  expect below.column(0) == [0, 200]
  expect call_in(6, band, 2).column(0) == [200, 0]

  spot = try below.view(0, 1).locate(0, 0)
  expect spot.low_hz == 15_000.0 and spot.high_hz == 25_000.0 and spot.level == 0
}

test "a recorder's bins show in just the rows that they overlap" {
  band = Band.of_fft(384_000, 1024, 41, 312)
  expect lit_rows(call_in(67 - 41, band, 256)) == [192, 193]
  expect lit_rows(call_in(68 - 41, band, 256)) == [190, 191]
  expect lit_rows(call_in(187 - 41, band, 256)) == [64]
  expect lit_rows(call_in(188 - 41, band, 256)) == [63]
  expect call_in(0, band, 256).rows()[191].low_hz == 25_312.5
}

test "a bin that overlaps a row by 0.04 Hz shows there" {
  band = Band { low_hz: 10_000.0, high_hz: 90_000.5, bin_count: 8 }
  expect call_in(1, band, 2).column(0) == [200, 200]
}

// The rows meet at about 2 kHz. A nudge of 12e-6 Hz to the band's top puts the edge between its
// first two bins a billionth of their width from there.
fn nudged(nudge: F64) -> Band {
  Band { low_hz: 1000.0, high_hz: 4000.0 + nudge, bin_count: 3 }
}

test "an edge within a billionth of a bin's is taken to be that edge, and reported so" {
  band = nudged(each(11e-6, -11e-6))
  below = call_in(0, band, 2)
  expect lit_rows(below) == [1] and lit_rows(call_in(1, band, 2)) == [0]

  edge = below.passes()[0].high_hz
  expect below.rows()[0].low_hz == edge and below.rows()[1].high_hz == edge
}

test "any larger overlap counts, from above or below" {
  expect lit_rows(call_in(0, nudged(13e-6), 2)) == [0, 1]
  expect lit_rows(call_in(1, nudged(-13e-6), 2)) == [0, 1]
}

test "rows that meet very near the band's own end aren't moved to it" {
  picture = call_in(0, Band { low_hz: 1e-20, high_hz: 1.0, bin_count: 2 }, 2)
  expect picture.rows()[0].low_hz.is_near(1e-10, 1e-20)
}

test "a band that's far narrower than its frequency has exact edges too" {
  root = 10_000 + each(0..20)
  band = Band { low_hz: F64(root.pow(2)), high_hz: F64((root + 1).pow(2)), bin_count: 2 * root + 1 }
  expect lit_rows(call_in(root - 1, band, 2)) == [1] and lit_rows(call_in(root, band, 2)) == [0]
}

fn expect_true_rows(axis: Axis) {
  band = Band { low_hz: F64(axis.low), high_hz: F64(axis.high), bin_count: axis.bin_count }
  for bin in 0..axis.bin_count {
    expect lit_rows(call_in(bin, band, axis.height))
      == List.filled_by(axis.height, y => y).filter(y => axis.overlaps(bin, y))
  }
}

type Few = Int where 1 <= it <= 4

test "a call shows in every row that it overlaps, and in no other" (
  low: UpTo30,
  width: UpTo30,
  bin_count: UpTo30,
  height: UpTo30,
) {
  expect_true_rows(Axis { low: 1000 * low, high: 1000 * (low + width), bin_count, height })
}

// Edges seldom meet by chance. From a^2 to b^2, or a^3 to b^3, the rows meet at whole kilohertz.
test "a call shows in just the rows that it overlaps, where rows meet at the edges of bins" (
  a: Few,
  step: Few,
  rows: Few,
) {
  power = each(2, 3)
  (low, high) = (a.pow(power), (a + step).pow(power))
  expect_true_rows(Axis {
    low: 1000 * low,
    high: 1000 * high,
    bin_count: high - low,
    height: power * rows,
  })
}
