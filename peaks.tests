import random

test "the first loud level is found wherever it is" {
  size = each(0, 1, 31, 32, 33, 127, 128, 129, 300)
  expect quiet_prefix(List.filled(size, u8(199)), 200) == size
  for loud in 0..size {
    levels = List.filled_by(size, i => if i == loud or i == loud + 40 { u8(200) } else { 199 })
    expect quiet_prefix(levels, 200) == loud
  }
}

test "each peak is the strongest level at its index" {
  height = each(1, 2, 15, 16, 31, 32, 33, 64, 65, 236)
  count = each(0, 1, 2, 63, 64, 65, 130)
  var rng = random.new(height * 1000 + count)

  // Most levels are faint, so that any column may hold a peak.
  columns =
    List.filled_by(height * count, _ => u8(rng.below(if rng.below(count) == 0 { 256 } else { 9 })))
  before = List.filled_by(height, _ => u8(rng.below(100)))
  var peaks = copy before
  hold(edit peaks, columns)
  for i in 0..height {
    var strongest = before[i]
    for column in 0..count { strongest = max(strongest, columns[column * height + i]) }
    expect peaks[i] == strongest
  }
}
