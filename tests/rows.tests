// Which rows a call shows in, when a row's edge is at or near a bin's.
import batview { Band, Picture, Settings }

import ../helpers { ms }

// Returns a picture of one column, with level 200 in one bin and 0 in the rest.
fn call_in(bin: Int, band: Band, height: Int) -> Picture {
  var picture = Picture.new(Settings { band, threshold: 100, height, history: 1 }, ms(0))
  picture.push(
    ms(0),
    ms(1),
    List.filled_by(band.bin_count, i => if i == bin { u8(200) } else { 0 }),
  )
  picture
}

fn lit_rows(picture: Picture) -> List<Int> {
  List.filled_by(picture.settings.height, y => y).filter(y => picture.column(0)[y] > 0)
}

test "a call that only touches a row isn't shown there, or found by a click" {
  band = Band { low_hz: 9000.0, high_hz: 25_000.0, bin_count: 16 }
  below = call_in(5, band, 2)  // 14 to 15 kHz
  expect below.column(0) == [0, 200]
  expect call_in(6, band, 2).column(0) == [200, 0]

  spot = try below.view(0, 1).locate(0, 0)
  expect spot.low_hz == 15_000.0 and spot.high_hz == 25_000.0 and spot.level == 0
}

test "a recorder's bins show in just the rows that they overlap" {
  band = Band.of_fft(384_000, 1024, 41, 312)
  expect lit_rows(call_in(67 - 41, band, 256)) == [192, 193]
  expect lit_rows(call_in(68 - 41, band, 256)) == [190, 191]
  expect lit_rows(call_in(187 - 41, band, 256)) == [64]
  expect lit_rows(call_in(188 - 41, band, 256)) == [63]
  expect call_in(0, band, 256).rows()[191].low_hz == 25_312.5
}

test "a bin that overlaps a row by 0.04 Hz shows there" {
  band = Band { low_hz: 10_000.0, high_hz: 90_000.5, bin_count: 8 }
  expect call_in(1, band, 2).column(0) == [200, 200]
}
