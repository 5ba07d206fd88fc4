import random

import ./helpers/basics { UpTo80, four_octaves }

fn painted(take painter: Painter, levels: [u8]) -> List<u8> {
  var pixels = List.filled(painter.rows.size, u8(0))
  painter.paint(levels, edit pixels)
  pixels
}

test "a row of an octave shows the strongest of its bins" {
  painter = Painter.new(four_octaves, 4)
  expect painted(painter, [1, 9, 2, 3, 3, 7, 3, 0, 0, 0, 0, 0, 0, 0, 200]) == [200, 7, 9, 1]
}

test "a row that starts on an octave takes no sliver of the bin below" {
  painter = Painter.new(Band { low_hz: 1000.0, high_hz: 8000.0, bin_count: 7 }, 3)
  expect painted(painter, [0, 0, 9, 0, 0, 0, 0]) == [0, 9, 0]
}

test "a pixel is the strongest bin that overlaps it" (
  first: UpTo80,
  bin_count: UpTo80,
  height: UpTo80,
  seed: u32,
) {
  // Bin k of this FFT runs from 2k - 1 to 2k + 1 Hz.
  painter = Painter.new(Band.of_fft(1024, 512, first, first + bin_count - 1), height)
  var rng = random.new(seed)
  levels = rng.bytes(bin_count)
  for y, pixel in painted(painter, levels) {
    var strongest = u8(0)
    for bin, level in levels {
      center = 2.0 * F64(first + bin)
      if center + 1.0 > painter.rows[y].low_hz and center - 1.0 < painter.rows[y].high_hz {
        strongest = max(strongest, level)
      }
    }

    expect pixel == strongest
  }
}

test "a call in a single bin shows at full strength" {
  painter = Painter.new(Band.of_fft(384_000, 512, 1, 256), each(1, 2, 7, 256, 700))
  for bin in 0..256 {
    levels = List.filled_by(256, i => if i == bin { u8(201) } else { 3 })
    expect painted(painter, levels).max() == 201
  }
}
