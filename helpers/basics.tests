// What the tests of a picture share.
import batview { Band, Picture, Settings }

// The ends of the range that a Moment can hold.
pub const earliest = Moment.epoch() - 1us * (1 << 59)
pub const latest = Moment.epoch() + 1us * (1 << 59)

// Sizes for drawn inputs.
pub type UpTo30 = Int where 1 <= it <= 30
pub type UpTo50 = Int where 1 <= it <= 50
pub type UpTo80 = Int where 1 <= it <= 80

// The first bin is the lower row's octave, and the other two share the upper row.
pub const tiny = Settings {
  band: Band { low_hz: 1000.0, high_hz: 4000.0, bin_count: 3 },
  threshold: 100,
  height: 2,
  history: 40,
  fold_after: 6,
  margin: 1,
  gap_width: 2,
}

// Four bins of 10 kHz, with the default for every setting that has one.
pub const defaults = Settings {
  band: Band { low_hz: 20e3, high_hz: 60e3, bin_count: 4 },
  threshold: 100,
}

pub const four_octaves = Band { low_hz: 1000.0, high_hz: 16_000.0, bin_count: 15 }

pub fn ms(count: Int) -> Moment { Moment.from_ms(count) }

pub fn us(count: Int) -> Moment { Moment.epoch() + count * 1us }

// Spells out a picture, with | for a column at full width, ~ for silence and ? for missing data.
pub fn sketch(picture: Picture) -> Text {
  var text = ""
  for position in picture.first()..picture.end() {
    text.add(match picture.strip(position).kind {
      :sound => "|"
      :silence => "~"
      :missing => "?"
    })
  }

  text
}

// Adds a column of a millisecond for each character: # is a call, . is quiet and a space is
// missing.
pub fn play(edit picture: Picture, score: Str) {
  for note in score.bytes {
    now = picture.ledger.end
    match note {
      '#' => picture.push(now, now + 1ms, [10, 200, 10])
      '.' => picture.push(now, now + 1ms, [10, 20, 10])
      else => picture.mark_missing(now + 1ms)
    }
  }
}

pub fn played(score: Str) -> Picture {
  var picture = Picture.new(tiny, ms(0))
  play(edit picture, score)
  picture
}

// Two calls. The first lasts from the earliest time until a microsecond before the latest.
pub fn whole_of_time() -> Picture {
  var picture = Picture.new(tiny, earliest)
  picture.push(earliest, latest - 1us, [200, 0, 0])
  picture.push(latest - 1us, latest, [200, 0, 0])
  picture
}

// A part of a score, for tests that draw one.
pub type Note = call | pause | silence | long_silence | hole | long_hole

pub fn Note.score(self) -> Text {
  match self {
    :call => "#######"
    :pause => "..."
    :silence => ".".repeat(12)
    :long_silence => ".".repeat(30)
    :hole => " "
    :long_hole => " ".repeat(20)
  }
}

pub fn score_of(notes: [Note]) -> Text { notes.map(note => note.score()).join("") }

// Expects the same totals of time and the same pixel columns. The passes may differ.
pub fn expect_same_picture(picture: Picture, other: Picture) {
  expect picture.ledger == other.ledger
  expect picture.first() == other.first() and picture.end() == other.end()
  expect picture.settled_end() == other.settled_end()
  for position in picture.first()..picture.end() {
    expect picture.strip(position) == other.strip(position)
    expect picture.column(position) == other.column(position)
  }
}

test "no moment is before the earliest or after the latest" {
  expect Moment.checked_from_micros(earliest.micros() - 1) is none
  expect Moment.checked_from_micros(latest.micros() + 1) is none
}
