test "an FFT's bins reach half a bin to each side of their centers" {
  expect Band.of_fft(384_000, 512, 20, 255)
    == Band { low_hz: 14_625.0, high_hz: 191_625.0, bin_count: 236 }
}

test "a band has to rise from above 0 Hz to a finite frequency" {
  (low_hz, high_hz) = each(
    (0.0, 9.0),
    (-1.0, 9.0),
    (9.0, 9.0),
    (9.0, 1.0),
    (1.0, F64.infinity()),
    (0.0 / 0.0, 9.0),
    (1.0e-300, 1.0e300),
  )

  expect not Band { low_hz, high_hz, bin_count: 4 }.is_valid()
}
