// Lays out logarithmically spaced rows of pixels over a band's bins.

import ./band { Band }
import ./count { Count }

// A row of pixels. It covers every bin that overlaps its frequencies, and none that only touches.
pub data Row { low_hz: F64, high_hz: F64, first_bin: Size, last_bin: Size }

pub spec fn covers_every_bin(rows: [Row], from: Int, to: Int) -> Bool {
  every bin in from..to {
    any row in rows { row.first_bin <= bin <= row.last_bin }
  }
}

// Returns the rows in the screen's order, with the highest frequencies first.
pub fn rows_of(band: Band, height: Count) -> List<Row> {
  claim result.size == height and covers_every_bin(result, 0, band.bin_count)
  claim every row in result { row.first_bin <= row.last_bin < band.bin_count }

  // Counting in octaves keeps whole octaves exact, where 8 to the power of 2/3 falls short of 4.
  octaves = (band.high_hz / band.low_hz).log2()

  // Each row takes up the bins where the one above left off, so no rounding can leave a bin out.
  var rows = List<Row>(), high_hz = band.high_hz, last_bin = band.bin_count - 1
  for y in 0..height {
    invariant covers_every_bin(rows, if y == height { 0 } else { last_bin + 1 }, band.bin_count)

    rows_below = height - 1 - y
    edge_hz = bin_edge_at(band, F64(rows_below) / F64(height))
      else (band.low_hz * (octaves * F64(rows_below) / F64(height)).exp2())

    // In a very narrow band, rounding could otherwise put a row's floor above its ceiling.
    low_hz = min(edge_hz, high_hz)
    var first_bin = last_bin
    while first_bin > 0 and (rows_below == 0 or band.bin_floor(first_bin) > low_hz) {
      first_bin -= 1
    }

    rows.push(Row { low_hz, high_hz, first_bin, last_bin })
    is_bin_finished = first_bin > 0 and band.bin_floor(first_bin) == low_hz
    last_bin = if is_bin_finished { first_bin - 1 } else { first_bin }
    high_hz = low_hz
  }

  rows
}

// Two edges that are within this much of a bin's width are the same edge.
const edge_tolerance = 1e-9

// Returns the edge between two bins that's `share` of the way up the logarithmic scale, if any.
fn bin_edge_at(band: Band, share: F64) -> F64? {
  // This counts bins from the band's floor, since in a narrow band, the rounding of a frequency in
  // hertz can be more than the tolerance.
  growth = (band.high_hz - band.low_hz) / band.low_hz
  bins_below = (growth.log1p() * share).expm1() / growth * F64(band.bin_count)
  bin = bins_below.round().to_int_clamped(0, band.bin_count)
  is_edge = 0 < bin < band.bin_count and (bins_below - F64(bin)).abs() <= edge_tolerance
  if is_edge { band.bin_floor(bin) } else { none }
}

// Returns the row that shows a frequency, or none if it's outside the band.
pub fn row_of(rows: [Row], hz: F64) -> Int? {
  rows.find_where(row => row.low_hz <= hz <= row.high_hz)
}
