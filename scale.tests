import random

type UpTo80 = Int where 1 <= it <= 80

const four_octaves = Band { low_hz: 1000.0, high_hz: 16_000.0, bin_count: 15 }

fn painted(take scale: Scale, levels: [u8]) -> List<u8> {
  var pixels = List.filled(scale.rows.size, u8(0))
  scale.paint(levels, edit pixels)
  pixels
}

test "four rows over four octaves are an octave each" {
  scale = Scale.new(four_octaves, 4)
  expect scale.rows.map(row => row.low_hz) == [8000.0, 4000.0, 2000.0, 1000.0]
  expect scale.rows.map(row => (row.first_bin, row.last_bin)) == [(7, 14), (3, 6), (1, 2), (0, 0)]
  expect painted(scale, [1, 9, 2, 3, 3, 7, 3, 0, 0, 0, 0, 0, 0, 0, 200]) == [200, 7, 9, 1]
}

test "a row that starts on an octave takes no sliver of the bin below" {
  scale = Scale.new(Band { low_hz: 1000.0, high_hz: 8000.0, bin_count: 7 }, 3)
  expect painted(scale, [0, 0, 9, 0, 0, 0, 0]) == [0, 9, 0]
}

test "a frequency is found in its row" {
  scale = Scale.new(four_octaves, 4)
  expect [1000.0, 1999.0, 2000.0, 16_000.0].map(hz => scale.row_of(hz)) == [3, 3, 2, 0]
  expect scale.row_of(each(999.0, 16_001.0, 0.0 / 0.0)) is none
}

test "an FFT's bins reach half a bin to each side of their centers" {
  expect Band.of_fft(384_000, 512, 20, 255)
    == Band { low_hz: 14_625.0, high_hz: 191_625.0, bin_count: 236 }
}

test "a band has to rise from above 0 Hz to a finite frequency" {
  (low_hz, high_hz) = each(
    (0.0, 9.0),
    (-1.0, 9.0),
    (9.0, 9.0),
    (9.0, 1.0),
    (1.0, F64.infinity()),
    (0.0 / 0.0, 9.0),
    (1.0e-300, 1.0e300),
  )

  expect not Band { low_hz, high_hz, bin_count: 4 }.is_valid()
}

test "every row spans the same ratio, and they fill the band" (first: UpTo80, height: UpTo80) {
  band = Band.of_fft(250_000, 1024, first, 511)
  rows = Scale.new(band, height).rows
  expect rows[0].high_hz == band.high_hz and rows[height - 1].low_hz == band.low_hz
  for y, row in rows {
    share = (row.high_hz / row.low_hz).ln() / (band.high_hz / band.low_hz).ln()
    expect (share * F64(height) - 1.0).abs() < 1.0e-9
    if y > 0 { expect row.high_hz == rows[y - 1].low_hz }
  }
}

test "a pixel is the strongest bin that overlaps it" (
  first: UpTo80,
  bin_count: UpTo80,
  height: UpTo80,
  seed: u32,
) {
  // Bin k of this FFT runs from 2k - 1 to 2k + 1 Hz.
  scale = Scale.new(Band.of_fft(1024, 512, first, first + bin_count - 1), height)
  var rng = random.new(seed)
  levels = rng.bytes(bin_count)
  for y, pixel in painted(scale, levels) {
    var strongest = u8(0)
    for bin, level in levels {
      center = 2.0 * F64(first + bin)
      if center + 1.0 > scale.rows[y].low_hz and center - 1.0 < scale.rows[y].high_hz {
        strongest = max(strongest, level)
      }
    }

    expect pixel == strongest
  }
}

test "a call in a single bin shows at full strength" {
  scale = Scale.new(Band.of_fft(384_000, 512, 1, 256), each(1, 2, 7, 256, 700))
  for bin in 0..256 {
    levels = List.filled_by(256, i => if i == bin { u8(201) } else { 3 })
    expect painted(scale, levels).max() == 201
  }
}

test "any valid band has rows that fall in order, and a row for each of its frequencies" (
  a: F64,
  b: F64,
  bin_count: UpTo80,
  height: UpTo80,
  share: u8,
) {
  band = Band { low_hz: min(a.abs(), b.abs()), high_hz: max(a.abs(), b.abs()), bin_count }
  if band.is_valid() { expect_rows_in_order(band, height, share) }
}

test "a band that's as narrow as a float allows still has rows in order" (
  low: UpTo80,
  steps: UpTo80,
  height: UpTo80,
) {
  low_hz = 1000.0 / F64(low)
  band = Band { low_hz, high_hz: F64.from_bits(low_hz.bits() + u64(steps)), bin_count: 3 }
  expect_rows_in_order(band, height, 128)
}

test "rounding doesn't turn the top row upside down" {
  band = Band { low_hz: 333.3333333333333, high_hz: 333.3333333333334, bin_count: 3 }
  expect_rows_in_order(band, 4, 128)
}

fn expect_rows_in_order(band: Band, height: Count, share: u8) {
  scale = Scale.new(band, height)
  for row in scale.rows {
    expect band.low_hz <= row.low_hz <= row.high_hz <= band.high_hz
  }

  hz = band.low_hz + (band.high_hz - band.low_hz) / 256.0 * F64(share)
  expect scale.row_of(hz) is not none
}
