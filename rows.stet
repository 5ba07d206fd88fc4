// Lays out logarithmically spaced rows of pixels over a band's bins.

import ./band { Band }
import ./count { Count }

// A row of pixels. It covers every bin that overlaps its frequencies, and none that only touches.
pub data Row { low_hz: F64, high_hz: F64, first_bin: Size, last_bin: Size }

pub spec fn covers_every_bin(rows: [Row], from: Int, to: Int) -> Bool {
  every bin in from..to {
    any row in rows { row.first_bin <= bin <= row.last_bin }
  }
}

// Where two rows meet, with the lowest bin of the row above and the highest of the row below. Those
// are the same bin, unless two bins meet there too.
data Edge { hz: F64, bin_above: Size, bin_below: Size }

// Returns the rows in the screen's order, with the highest frequencies first.
pub fn rows_of(band: Band, height: Count) -> List<Row> {
  claim result.size == height and covers_every_bin(result, 0, band.bin_count)
  claim every row in result { row.first_bin <= row.last_bin < band.bin_count }

  octaves = (band.high_hz / band.low_hz).log2()
  last_bin = band.bin_count - 1

  // Each row takes up the bins where the one above left off, so no rounding can leave a bin out.
  var rows = List<Row>(), top = Edge { hz: band.high_hz, bin_above: last_bin, bin_below: last_bin }
  for rows_below in reverse 1..height {
    // The rows so far have every bin above those that are left for the next.
    invariant covers_every_bin(rows, top.bin_below + 1, band.bin_count)

    bottom = top.next_down(band, edge_hz(band, octaves, rows_below, height))
    rows.push(row_between(top, bottom))
    top = bottom
  }

  rows.push(row_between(top, Edge { hz: band.low_hz, bin_above: 0, bin_below: 0 }))
  rows
}

fn row_between(top: Edge, bottom: Edge) -> Row {
  Row { low_hz: bottom.hz, high_hz: top.hz, first_bin: bottom.bin_above, last_bin: top.bin_below }
}

// Returns the frequency of the edge that has rows_below beneath it, in a band of so many octaves.
// If two bins meet there, it's exactly their edge.
fn edge_hz(band: Band, octaves: F64, rows_below: Int, height: Count) -> F64 {
  match bin_starting_at(band, F64(rows_below) / F64(height)) {
    some(bin) => band.bin_floor(bin)

    // Counting in octaves keeps a whole octave exact inside a bin too. With powers, 8 to the 2/3
    // would fall short of 4, and a click would report that.
    none => band.low_hz * (octaves * F64(rows_below) / F64(height)).exp2()
  }
}

// Two edges that are within this much of a bin's width are the same edge.
const edge_tolerance = 1e-9

// Returns the bin that starts `share` of the way up the logarithmic scale, if any but the first
// does.
fn bin_starting_at(band: Band, share: F64) -> Int? {
  // This counts bins from the band's floor, since in a narrow band, the rounding of a frequency in
  // hertz can be more than the tolerance.
  growth = (band.high_hz - band.low_hz) / band.low_hz
  bins_below = (growth.log1p() * share).expm1() / growth * F64(band.bin_count)
  bin = bins_below.round().to_int_clamped(0, band.bin_count)
  is_edge = 0 < bin < band.bin_count and (bins_below - F64(bin)).abs() <= edge_tolerance
  if is_edge { bin } else { none }
}

// Returns the next edge below this one, given its frequency.
//
// An edge's bins follow from its frequency alone, however that was found, so that they agree with
// the frequencies that rows and passes report. In a very narrow band, several bins can start at the
// same F64, and an edge that was inside a bin can be rounded to its start.
fn Edge.next_down(self, band: Band, wanted_hz: F64) -> Edge {
  // Rounding could otherwise put a row's floor above its ceiling.
  hz = min(wanted_hz, @hz)
  var bin = @bin_below
  while bin > 0 and band.bin_floor(bin) > hz { bin -= 1 }
  reaches_below = bin == 0 or band.bin_floor(bin) < hz
  Edge { hz, bin_above: bin, bin_below: if reaches_below { bin } else { bin - 1 } }
}

// Returns the row that shows a frequency, or none if it's outside the band.
pub fn row_of(rows: [Row], hz: F64) -> Int? {
  rows.find_where(row => row.low_hz <= hz <= row.high_hz)
}
