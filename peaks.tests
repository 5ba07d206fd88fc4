import random

test "the first loud level is found wherever it is" {
  size = each(0, 1, 31, 32, 33, 127, 128, 129, 300)
  expect quiet_prefix(List.filled(size, u8(199)), 200) == size
  for loud in 0..size {
    levels = List.filled_by(size, i => if i == loud or i == loud + 40 { u8(200) } else { 199 })
    expect quiet_prefix(levels, 200) == loud
  }
}

test "each peak is the strongest level at its index" {
  height = each(1, 2, 15, 16, 31, 32, 33, 64, 65, 236)
  count = each(0, 1, 2, 63, 64, 65, 130)
  var rng = random.new(height * 1000 + count)

  // Most levels are faint, so that any column may hold a peak.
  columns =
    List.filled_by(height * count, _ => u8(rng.below(if rng.below(count) == 0 { 256 } else { 9 })))
  before = List.filled_by(height, _ => u8(rng.below(100)))
  var peaks = copy before
  hold(edit peaks, columns)
  for i in 0..height {
    var strongest = before[i]
    for column in 0..count { strongest = max(strongest, columns[column * height + i]) }
    expect peaks[i] == strongest
  }
}

test "a loud column's bins are found wherever they are in a vector" (seed: u32, threshold: u8) {
  var rng = random.new(seed)
  var levels = List.filled_by(1 + rng.below(300), _ => u8(rng.below(max(threshold, 1))))
  for _ in 0..=rng.below(3) {
    levels[rng.below(levels.size)] = if rng.chance(0.5) { threshold } else { 255 }
  }

  loud = List.filled_by(levels.size, bin => bin).filter(bin => levels[bin] >= threshold)
  strongest = try levels.find(try levels.max())
  expect loud_bins(levels, threshold) == (loud[0], loud[loud.size - 1], strongest)
}
