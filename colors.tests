fn brightness(color: u32) -> Int {
  [red, green, blue, _] = color.le_bytes()
  2126 * Int(red) + 7152 * Int(green) + 722 * Int(blue)
}

test "no color of a call, a silence or a hole is used for another" {
  stripes = [missing(0, 0), missing(0, 4)]
  expect stripes[0] != stripes[1]
  for color in silence { expect not sound.has(color) }
  for color in stripes[..] + [background] { expect not sound.has(color) and not silence.has(color) }
}

test "a pass's line is green, which nothing else is" {
  expect pass.le_bytes() == [60, 230, 110, 255]
  expect not (sound + silence + [missing(0, 0), missing(0, 4), background, ink]).has(pass)
}

// Neighboring levels may round to the same color.
test "a stronger level is brighter" {
  for level in 4..256 {
    expect brightness(sound[level]) > brightness(sound[level - 4])
    expect brightness(silence[level]) > brightness(silence[level - 4])
  }
}

test "a color's bytes are red, green, blue and an opaque alpha" {
  expect [0, 128, 255].map(level => sound[level].le_bytes())
    == [[0, 0, 4, 255], [188, 55, 83, 255], [252, 255, 164, 255]]
  expect [0, 255].map(level => silence[level].le_bytes())
    == [[10, 50, 90, 255], [170, 230, 255, 255]]
}

test "missing data has stripes even where it's one pixel wide" {
  position = each(0..8)
  expect List.filled_by(8, y => missing(position, y)).count(color => color == missing(0, 0)) == 4
}
