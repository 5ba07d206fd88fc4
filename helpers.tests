// What the tests of a picture share.
import ./batview { Band, Picture, Settings }

// The first bin is the lower row's octave, and the other two share the upper row.
pub const tiny = Settings {
  band: Band { low_hz: 1000.0, high_hz: 4000.0, bin_count: 3 },
  threshold: 100,
  height: 2,
  history: 40,
  fold_after: 6,
  margin: 1,
  gap_width: 2,
}

pub fn ms(count: Int) -> Moment { Moment.from_ms(count) }

// Spells out a picture, with | for a column at full width, ~ for silence and ? for missing data.
pub fn sketch(picture: Picture) -> Text {
  var text = ""
  for position in picture.first()..picture.end() {
    text.add(match picture.strip(position).kind {
      :sound => "|"
      :silence => "~"
      :missing => "?"
    })
  }

  text
}

// Adds a column of a millisecond for each character: # is a call, . is quiet and a space is
// missing.
pub fn play(edit picture: Picture, score: Str) {
  for note in score.bytes {
    now = picture.ledger.end
    match note {
      '#' => picture.push(now, now + 1ms, [10, 200, 10])
      '.' => picture.push(now, now + 1ms, [10, 20, 10])
      else => picture.mark_missing(now + 1ms)
    }
  }
}

pub fn played(score: Str) -> Picture {
  var picture = Picture.new(tiny, ms(0))
  play(edit picture, score)
  picture
}
