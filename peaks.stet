// The loops that every level of a night passes through.

// Returns how many levels there are before the first that reaches the threshold.
pub simd fn quiet_prefix(levels: [u8], threshold: u8) -> Size {
  claim result <= levels.size
  claim every i in 0..result { levels[i] < threshold }
  claim result == levels.size or levels[result] >= threshold

  for i, level in levels {
    if level >= threshold { return i }
  }

  levels.size
}

// Returns the first and last bins of a loud column that reach the threshold, and the first that has
// its strongest level.
pub simd fn loud_bins(levels: [u8], threshold: u8) -> (Int, Int, Int) {
  require levels.size < 1 << 31

  // These loops never stop early, which lets them use vectors.
  var peak = u8(0), last = u32(0)
  for level in levels { peak = max(peak, level) }
  for i, level in levels {
    last = max(last, if level >= threshold { u32(i) } else { 0 })
  }

  (quiet_prefix(levels, threshold), Int(last), quiet_prefix(levels, peak))
}

// Raises each peak to the strongest level at its index in any of the columns, which lie end to end.
pub simd fn hold(edit peaks: [u8], columns: [u8]) {
  require peaks.size > 0, columns.size % peaks.size == 0
  spec size = (old peaks).size
  claim every i in 0..size {
    is_held(peaks[i], (old peaks)[i], columns, size, i, columns.size / size)
  }

  for column in 0..columns.size / peaks.size {
    raise(edit peaks, columns[column * peaks.size..(column + 1) * peaks.size])
  }
}

inline fn raise(edit peaks: [u8], levels: [u8]) {
  require levels.size == peaks.size
  claim every i, level in levels { peaks[i] == max((old peaks)[i], level) }

  for i, level in levels { peaks[i] = max(peaks[i], level) }
}

// Whether `peak` is the strongest of `before` and level i of the first `count` columns.
pub spec fn is_held(peak: u8, before: u8, columns: [u8], size: Int, i: Int, count: Int) -> Bool {
  0 <= i < size
    and count * size <= columns.size
    and before <= peak
    and (every column in 0..count { columns[column * size + i] <= peak })
    and (peak == before or any column in 0..count { columns[column * size + i] == peak })
}
