import ./batview { Settings }
import ./helpers/basics { Note, UpTo50, ms, play, score_of, tiny }

test "every pixel has the color of what a click finds there" (
  notes: List<Note>,
  back: UpTo50,
  width: UpTo50,
  height: UpTo50,
) {
  var picture = Picture.new(Settings { ..tiny, height }, ms(0))
  play(edit picture, score_of(notes))
  view = picture.view(picture.end() - back, width)
  var rgba = List.filled(4 * width * height, u8(1))
  view.draw(edit rgba)
  for y in 0..height {
    for x in 0..width {
      expected = match view.locate(x, y) {
        none => colors.background
        some(Spot { kind: :sound, level: some(level), .. }) => colors.sound[level]
        some(Spot { kind: :silence, level: some(level), .. }) => colors.silence[level]
        else => colors.missing(view.left + x, y)
      }

      expect rgba.load_le32(4 * (y * width + x)) == expected
    }
  }
}
