import random

import ./helpers/basics {
  defaults, earliest, expect_same_picture, latest, ms, play, played, sketch, tiny, us,
}
import ./plain/column { Column }
import ./plain/layout { Piece, band, lay_out, pixels_of, spread }

test "each column is painted with its highest frequencies at the top" {
  var picture = Picture.new(tiny, ms(0))
  picture.push(ms(0), ms(2), [101, 102, 103, 200, 150, 110])
  expect picture.column(0) == [103, 101] and picture.column(1) == [150, 200]
  expect picture.strip(1) == Strip { kind: :sound, start: ms(1), end: ms(2) }
}

test "columns that aren't whole microseconds still fill their batch" {
  var picture = Picture.new(tiny, ms(0))
  picture.push(ms(0), ms(2), List.filled(9, u8(200)))
  expect [0, 1, 2].map(position => picture.strip(position).end.micros()) == [666, 1333, 2000]
  expect picture.ledger.displayed == 2ms
}

test "old columns scroll away, and stay in the totals" {
  var picture = Picture.new(Settings { ..tiny, history: 3 }, ms(0))
  for i in 0..100 { picture.push(ms(i), ms(i + 1), [u8(100 + i), 0, 0]) }
  expect picture.first() == 97 and picture.end() == 100
  expect picture.column(97) == [0, 197] and picture.column(99) == [0, 199]
  expect picture.ledger.displayed == 100ms
}

test "time with no data is marked, before, between and after columns" {
  var picture = Picture.new(tiny, ms(0))
  picture.push(ms(5), ms(6), [200, 0, 0])
  picture.push(ms(6) + 1us, ms(7), [200, 0, 0])
  picture.mark_missing(ms(7))
  expect sketch(picture) == "??|??|"

  picture.mark_missing(ms(10))
  picture.push(ms(20), ms(21), [200, 0, 0])
  expect sketch(picture) == "??|??|??|"
  expect picture.strip(7) == Strip { kind: :missing, start: ms(7), end: ms(20) }
  expect picture.column(7) == [0, 0]
  expect picture.ledger.missing == 18_001us and picture.ledger.silent == 0s
  expect picture.ledger.displayed == 2999us and picture.ledger.elapsed() == 21ms
}

test "holes that follow each other make one gap, even if it's the only pixel column" {
  gap_width = each(1, 2)
  var picture = Picture.new(Settings { ..tiny, gap_width }, ms(0))
  play(edit picture, "   ")
  expect picture.end() == gap_width
  expect picture.strip(0) == Strip { kind: :missing, start: ms(0), end: ms(3) }
}

test "the earliest and latest possible times add up" {
  var picture = Picture.new(tiny, earliest)
  picture.push(earliest, latest, List.filled(3 * 32, u8(200)))
  expect picture.strip(16).start == ms(0) and picture.strip(31).end == latest
  expect picture.ledger.displayed.micros() == 1 << 60
}

test "input that's refused changes nothing" {
  var picture = Picture.new(tiny, ms(0))
  picture.push(ms(0), ms(5), [200, 0, 0])
  before = copy picture
  expect picture.push(ms(9), ms(10), []) fails :partial_column
  expect picture.push(ms(9), ms(10), [1, 2, 3, 4]) fails :partial_column
  expect picture.push(ms(9), ms(9), [1, 2, 3]) fails :too_brief
  expect picture.push(ms(9), ms(8), [1, 2, 3]) fails :too_brief
  expect picture.push(ms(9), ms(9) + 1us, [1, 2, 3, 4, 5, 6]) fails :too_brief
  expect picture.push(ms(4), ms(10), [1, 2, 3]) fails :overlaps(end) and end == ms(5)
  expect picture.mark_missing(ms(4)) fails :overlaps(end) and end == ms(5)

  // A Picture has no ==, since its ring has a field for proofs.
  expect (picture.settings, picture.ledger, picture.painter, picture.silence)
    == (before.settings, before.ledger, before.painter, before.silence)
  expect picture.passes() == before.passes() and picture.holes == before.holes
  expect picture.canvas == before.canvas and picture.bin_peaks == before.bin_peaks
  expect picture.ring.first == 0 and picture.end() == 1
  expect picture.strip(0) == before.strip(0) and picture.column(0) == before.column(0)
}

test "a batch with several faults is refused for its levels, then its length, then its start" {
  var picture = Picture.new(defaults, ms(0))
  picture.push(ms(0), ms(1000), [0, 0, 0, 0])
  expect picture.push(ms(500), ms(500), [0, 0, 0, 0, 0]) fails :partial_column
  expect picture.push(ms(500), ms(500), [0, 0, 0, 0]) fails :too_brief
  expect picture.push(ms(500), ms(600), [0, 0, 0, 0]) fails :overlaps(end) and end == ms(1000)
}

test "a batch that's dated a day late is believed, and can't be taken back" {
  var picture = Picture.new(tiny, ms(0))
  picture.push(ms(0), ms(1000), [200, 0, 0])

  // This is how README.md has a caller check first.
  start = ms(86_401_000)
  skipped = start - picture.ledger.end
  picture.push(start, start + 1s, [200, 0, 0])
  expect skipped == 86_400s and picture.ledger.missing == skipped

  before = copy picture
  expect picture.push(ms(2000), ms(3000), [200, 0, 0]) fails :overlaps(end)
    and end == ms(86_402_000)
  expect picture.ledger == before.ledger and picture.passes() == before.passes()
  expect sketch(picture) == "|??|"
}

test "a silence is folded once it's longer than fold_after" {
  expect sketch(played("#......#")) == "||||||||"
  expect sketch(played("#.......#")) == "||~~||"
  expect sketch(played("....................")) == "|~~|"

  picture = played("#..........#")
  expect picture.strip(2) == Strip { kind: :silence, start: ms(2), end: ms(10) }
  expect picture.ledger.displayed == 4ms and picture.ledger.silent == 8ms
}

test "one level at the threshold keeps its column, and one below it shows in the gap" {
  var levels = List.filled(3 * 1000, u8(5))
  levels[3 * 200] = 99
  levels[3 * 500 + 2] = 100
  var picture = Picture.new(tiny, ms(0))
  picture.push(ms(0), ms(1000), levels)
  expect sketch(picture) == "|~~|||~~|"
  expect picture.column(1) == [5, 99] and picture.column(6) == [5, 5]
  expect picture.column(4) == [100, 5] and picture.strip(4).start == ms(500)
}

test "a fold never reaches across missing data" {
  expect sketch(played("..... .....")) == "|||||??|||||"

  picture = played("........   ........")
  expect sketch(picture) == "|~~|??|~~|"
  expect picture.ledger.silent == 12ms and picture.ledger.missing == 3ms
  expect picture.ledger.displayed + picture.ledger.folded() == 19ms
}

test "a call that a silence pushed out of view comes back when it folds" {
  var picture = Picture.new(Settings { ..tiny, history: 5 }, ms(0))
  play(edit picture, "####......")
  expect picture.first() == 5
  play(edit picture, ".")
  expect picture.first() == 3 and picture.column(3) == [200, 10]
}

test "only the silence or hole at the end is unsettled" {
  expect played("").settled_end() == 0 and played("##").settled_end() == 2
  expect played("##...").settled_end() == 3 and played("##.........").settled_end() == 3
  expect played("##...  ").settled_end() == 5
}

fn columns_of(picture: Picture, from: Int, to: Int) -> List<(Strip, List<u8>)> {
  List.filled_by(to - from, i => (picture.strip(from + i), picture.column(from + i).list()))
}

test "saving the settled columns after each batch, as README.md says to, loses none" {
  settings = Settings { ..defaults, height: 4, history: 16, fold_after: 4, margin: 1, gap_width: 2 }
  var picture = Picture.new(settings, ms(0)), saved = List<(Strip, List<u8>)>()
  var whole = Picture.new(Settings { ..settings, history: 1000 }, ms(0))
  for second in 0..=18 {
    if second is 4 | 9 | 14 { continue }
    var levels = List.filled(10 * 4, u8(0))
    if second % 2 == 0 { levels[3 * 4 + 1] = 200 }
    start = Moment.from_seconds(second)
    picture.push(start, start + 1s, levels)
    whole.push(start, start + 1s, levels)

    expect saved.size >= picture.first()
    saved.append(columns_of(picture, saved.size, picture.settled_end()))
  }

  expect picture.end() == 60 and picture.first() == 44
  expect saved == columns_of(whole, 0, 57)
}

fn expect_layout(picture: Picture, pieces: [Piece], settings: Settings) {
  across = spread(pieces, settings)
  expect picture.end() == across.size and picture.first() == max(across.size - settings.history, 0)
  for position in picture.first()..picture.end() {
    piece = across[position]
    strip = picture.strip(position)
    expect (strip.kind, strip.start.micros(), strip.end.micros())
      == (piece.kind, piece.start, piece.end)
    expect picture.column(position) == pixels_of(piece)
  }

  totals = Kind.all.map(kind => pieces.sum(piece => if piece.kind == kind {
    piece.end - piece.start
  } else {
    0
  }))

  ledger = picture.ledger
  expect [ledger.displayed, ledger.silent, ledger.missing].map(total => total.micros()) == totals
}

type Few = Int where 0 <= it <= 4

// Random batches of up to 40 columns. Some have no calls, and some have little else.
fn random_levels(edit rng: random.Rng, threshold: u8) -> List<u8> {
  count = 1 + rng.below(if rng.chance(0.5) { 3 } else { 40 })
  call_chance = [0.0, 0.0, 0.05, 0.5][rng.below(4)]
  var levels = List.filled_by(count * 7, _ => u8(rng.below(1 + rng.below(threshold))))
  for column in 0..count {
    if rng.chance(call_chance) {
      levels[column * 7 + rng.below(7)] = if rng.chance(0.5) { threshold } else { 255 }
    }
  }

  levels
}

test "a picture agrees with the plain version after each batch or hole" (
  margin: Few,
  gap: Few,
  slack: Few,
  history: u8,
  seed: u32,
) {
  settings = Settings {
    band,
    threshold: 200,
    height: 3,
    history: Int(history) + 1,
    fold_after: 2 * margin + gap + 1 + slack * slack,
    margin: u32(margin),
    gap_width: gap + 1,
  }

  var picture = Picture.new(settings, Moment.epoch()), columns = List<Column>(), now = 0
  var rng = random.new(seed), settled = List<Piece>()
  for _ in 0..20 {
    if rng.chance(0.2) { now += 1 + rng.below(3) * 5000 }
    if rng.chance(0.15) {
      picture.mark_missing(us(now))
    } else {
      levels = random_levels(edit rng, settings.threshold)
      count = levels.size / 7
      length = count + rng.below(2) * rng.below(9000)
      picture.push(us(now), us(now + length), levels)
      for i in 0..count {
        columns.push(Column {
          start: now + length * i / count,
          end: now + length * (i + 1) / count,
          levels: levels[i * 7..(i + 1) * 7],
        })
      }

      now += length
    }

    pieces = lay_out(columns, now, settings)
    across = spread(pieces, settings)
    expect_layout(picture, pieces, settings)
    expect picture.ledger.elapsed().micros() == now

    // What was called settled is still there.
    expect across.starts_with(settled) and picture.settled_end() >= settled.size
    settled = across[..picture.settled_end()]
  }
}

// This looks for the harm itself, and knows nothing of margins or of when a fold is due.
test "no call is lost, and no hole is taken for silence" (seed: u32, margin: Few) {
  settings = Settings { band, threshold: 50, height: 5, fold_after: 12, margin: u32(margin) }
  var picture = Picture.new(settings, Moment.epoch()), rng = random.new(seed), now = 0
  var calls = List<(Moment, u8)>(), holes = List<Moment>()
  for _ in 0..30 {
    if rng.chance(0.2) {
      holes.push(Moment.from_ms(now))
      now += 1
    }

    levels = random_levels(edit rng, settings.threshold)
    picture.push(Moment.from_ms(now), Moment.from_ms(now + levels.size / 7), levels)
    for column in levels.chunks(7) {
      if column.max() is some(peak) and peak >= 50 { calls.push((Moment.from_ms(now), peak)) }
      now += 1
    }
  }

  var shown_calls = List<(Moment, u8)>(), shown_holes = List<Moment>()
  for position in 0..picture.end() {
    strip = picture.strip(position)
    if strip.kind is :missing { _ = shown_holes.push_unique(strip.start) }
    if picture.column(position).max() is some(peak) and peak >= 50 {
      expect strip.kind is :sound and strip.end - strip.start == 1ms
      shown_calls.push((strip.start, peak))
    }
  }

  expect shown_calls == calls and shown_holes == holes
}

test "the lowest threshold folds nothing that reaches it" {
  var picture = Picture.new(Settings { band, threshold: 1, height: 3 }, Moment.epoch())
  picture.push(Moment.epoch(), Moment.from_ms(500), List.filled(7 * 500, u8(1)))
  expect picture.end() == 500 and picture.ledger.folded() == 0s
}

fn pushed(settings: Settings, levels: [u8], edit rng: random.Rng, most: Int) -> Picture {
  var picture = Picture.new(settings, Moment.epoch()), done = 0
  while done < levels.size / 7 {
    next = min(done + 1 + rng.below(most), levels.size / 7)
    picture.push(Moment.from_ms(done), Moment.from_ms(next), levels[done * 7..next * 7])
    done = next
  }

  picture
}

// The margins here are wider than the plain version's, so that a batch often ends inside one.
test "how columns are cut into batches makes no difference" (seed: u32, margin: Few, history: u8) {
  settings = Settings {
    band,
    threshold: 200,
    height: 3,
    history: Int(history) + 1,
    fold_after: 40,
    margin: u32(4 * margin),
  }

  var rng = random.new(seed), levels = List<u8>()
  for _ in 0..30 { levels.append(random_levels(edit rng, settings.threshold)) }

  singly = pushed(settings, levels, edit rng, 1)
  for most in [3, 20, 100, 1_000_000] {
    expect_same_picture(pushed(settings, levels, edit rng, most), singly)
  }
}
