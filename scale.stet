// The frequency axis, which maps evenly spaced bins onto logarithmically spaced pixel rows.

// A number of bins or pixels. The limit keeps the size of any buffer within an Int.
pub type Count = Int where 1 <= it < 1 << 31

// The frequencies that a column holds: bin_count bins of equal width, lowest first, that together
// run from low_hz to high_hz.
pub data Band { low_hz: F64, high_hz: F64, bin_count: Count }

// The band of some of an FFT's bins. Bin k is centered on k * sample_rate / fft_size, so bin 0
// reaches down to 0 Hz, and has no place on a logarithmic scale.
pub fn Band.of_fft(sample_rate: Count, fft_size: Count, first_bin: Count, last_bin: Count) -> Band {
  require first_bin <= last_bin

  bin_hz = F64(sample_rate) / F64(fft_size)
  Band {
    low_hz: (F64(first_bin) - 0.5) * bin_hz,
    high_hz: (F64(last_bin) + 0.5) * bin_hz,
    bin_count: last_bin - first_bin + 1,
  }
}

// Whether the band rises from above 0 Hz to a finite frequency, as a logarithmic scale has to.
pub fn Band.is_valid(self) -> Bool {
  0.0 < @low_hz < @high_hz and (@high_hz / @low_hz).is_finite()
}

// Returns the frequency at which a bin begins.
fn Band.bin_floor(self, bin: Int) -> F64 {
  @low_hz + (@high_hz - @low_hz) / F64(@bin_count) * F64(bin)
}

// A row of pixels. It covers every bin that overlaps its frequencies, however slightly.
pub data Row { low_hz: F64, high_hz: F64, first_bin: Size, last_bin: Size }

// The rows are in the screen's order, with the highest frequencies first.
pub type Scale { pub readonly bin_count: Count, pub readonly rows: List<Row> }

pub fn Scale.new(band: Band, height: Count) -> Scale {
  require band.is_valid()

  // Counting in octaves keeps whole octaves exact, where 8 to the power of 2/3 falls short of 4.
  octaves = (band.high_hz / band.low_hz).log2()

  // Each row takes up the bins where the one above left off, so no rounding can leave a bin out.
  var rows = List<Row>(), high_hz = band.high_hz, last_bin = band.bin_count - 1
  for y in 0..height {
    rows_below = height - 1 - y
    low_hz = band.low_hz * (octaves * F64(rows_below) / F64(height)).exp2()
    var first_bin = last_bin
    while first_bin > 0 and (rows_below == 0 or band.bin_floor(first_bin) > low_hz) {
      first_bin -= 1
    }

    rows.push(Row { low_hz, high_hz, first_bin, last_bin })
    is_bin_finished = first_bin > 0 and band.bin_floor(first_bin) == low_hz
    last_bin = if is_bin_finished { first_bin - 1 } else { first_bin }
    high_hz = low_hz
  }

  Scale { bin_count: band.bin_count, rows }
}

// Sets each pixel to the strongest of the levels that its row covers.
pub fn Scale.paint(self, levels: [u8], edit pixels: [u8]) {
  require levels.size == @bin_count, pixels.size == @rows.size

  for y, row in @rows {
    var strongest = u8(0)
    for level in levels[row.first_bin..row.last_bin + 1] { strongest = max(strongest, level) }
    pixels[y] = strongest
  }
}

// Returns the row that shows a frequency, or none if it's outside the band.
pub fn Scale.row_of(self, hz: F64) -> Int? {
  @rows.find_where(row => row.low_hz <= hz <= row.high_hz)
}
