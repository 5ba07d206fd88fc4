// What the tests of a picture share.
import ./batview { Band, Picture, Settings }

// The first bin is the lower row's octave, and the other two share the upper row.
pub const tiny = Settings {
  band: Band { low_hz: 1000.0, high_hz: 4000.0, bin_count: 3 },
  height: 2,
  history: 40,
  gap_width: 2,
}

pub fn ms(count: Int) -> Moment { Moment.from_ms(count) }

// Spells out a picture, with | for a column at full width, ~ for silence and ? for missing data.
pub fn sketch(picture: Picture) -> Text {
  var text = ""
  for position in picture.first()..picture.end() {
    text.add(match picture.strip(position).kind {
      :sound => "|"
      :silence => "~"
      :missing => "?"
    })
  }

  text
}
