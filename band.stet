// The frequencies of a recording's bins, which are evenly spaced.

import ./count { Count }

// The frequencies that a column holds: bin_count bins of equal width, lowest first, that together
// run from low_hz to high_hz.
pub data Band { low_hz: F64, high_hz: F64, bin_count: Count }

// The band of some of an FFT's bins. Bin k is centered on k * sample_rate / fft_size, so bin 0
// reaches down to 0 Hz, and has no place on a logarithmic scale.
pub fn Band.of_fft(sample_rate: Count, fft_size: Count, first_bin: Count, last_bin: Count) -> Band {
  require first_bin <= last_bin

  bin_hz = F64(sample_rate) / F64(fft_size)
  Band {
    low_hz: (F64(first_bin) - 0.5) * bin_hz,
    high_hz: (F64(last_bin) + 0.5) * bin_hz,
    bin_count: last_bin - first_bin + 1,
  }
}

// Whether the band rises from above 0 Hz to a finite frequency, as a logarithmic scale has to.
pub fn Band.is_valid(self) -> Bool {
  0.0 < @low_hz < @high_hz and (@high_hz / @low_hz).is_finite()
}

// Returns the frequency at which a bin begins.
internal fn Band.bin_floor(self, bin: Int) -> F64 {
  @low_hz + (@high_hz - @low_hz) / F64(@bin_count) * F64(bin)
}

// Returns the frequency at which a bin ends. For the last, rounding could miss the band's own end.
internal fn Band.bin_ceiling(self, bin: Int) -> F64 {
  if bin == @bin_count - 1 { @high_hz } else { @bin_floor(bin + 1) }
}

internal fn Band.bin_middle(self, bin: Int) -> F64 {
  @bin_floor(bin) + (@bin_ceiling(bin) - @bin_floor(bin)) / 2.0
}
