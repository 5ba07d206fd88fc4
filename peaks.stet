// The loops that every level of a night passes through.

// Returns how many levels there are before the first that reaches the threshold.
pub simd fn quiet_prefix(levels: [u8], threshold: u8) -> Size {
  claim result <= levels.size
  claim every i in 0..result { levels[i] < threshold }
  claim result == levels.size or levels[result] >= threshold

  for i, level in levels {
    if level >= threshold { return i }
  }

  levels.size
}

// Raises each peak to the strongest level at its index in any of the columns, which lie end to end.
pub simd fn hold(edit peaks: [u8], columns: [u8]) {
  require peaks.size > 0, columns.size % peaks.size == 0

  for column in columns.chunks(peaks.size) {
    for i, level in column { peaks[i] = max(peaks[i], level) }
  }
}
