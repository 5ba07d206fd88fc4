fn brightness(color: u32) -> Int {
  [red, green, blue, _] = color.le_bytes()
  2126 * Int(red) + 7152 * Int(green) + 722 * Int(blue)
}

test "no color of a call, a silence or a hole is used for another" {
  stripes = [missing(0, 0), missing(0, 4)]
  expect stripes[0] != stripes[1]
  for color in silence { expect not sound.has(color) }
  for color in stripes[..] + [background] { expect not sound.has(color) and not silence.has(color) }
}

// Neighboring levels may round to the same color.
test "a stronger level is brighter" {
  for level in 4..256 {
    expect brightness(sound[level]) > brightness(sound[level - 4])
    expect brightness(silence[level]) > brightness(silence[level - 4])
  }
}
