import random

import batview { Kind, Picture, Settings }

import ../helpers/basics { expect_same_picture, us }
import ../plain/column { Column }
import ../plain/layout { Piece, band, lay_out, pixels_of, spread }

fn expect_layout(picture: Picture, pieces: [Piece], settings: Settings) {
  across = spread(pieces, settings)
  expect picture.end() == across.size and picture.first() == max(across.size - settings.history, 0)
  for position in picture.first()..picture.end() {
    piece = across[position]
    strip = picture.strip(position)
    expect (strip.kind, strip.start.micros(), strip.end.micros())
      == (piece.kind, piece.start, piece.end)
    expect picture.column(position) == pixels_of(piece)
  }

  totals = Kind.all.map(kind => pieces.sum(piece => if piece.kind == kind {
    piece.end - piece.start
  } else {
    0
  }))

  ledger = picture.ledger
  expect [ledger.displayed, ledger.silent, ledger.missing].map(total => total.micros()) == totals
}

type Few = Int where 0 <= it <= 4

// Random batches of up to 40 columns. Some have no calls, and some have little else.
fn random_levels(edit rng: random.Rng, threshold: u8) -> List<u8> {
  count = 1 + rng.below(if rng.chance(0.5) { 3 } else { 40 })
  call_chance = [0.0, 0.0, 0.05, 0.5][rng.below(4)]
  var levels = List.filled_by(count * 7, _ => u8(rng.below(1 + rng.below(threshold))))
  for column in 0..count {
    if rng.chance(call_chance) {
      levels[column * 7 + rng.below(7)] = if rng.chance(0.5) { threshold } else { 255 }
    }
  }

  levels
}

test "a picture agrees with the plain version after every call" (
  margin: Few,
  gap: Few,
  slack: Few,
  history: u8,
  seed: u32,
) {
  settings = Settings {
    band,
    threshold: 200,
    height: 3,
    history: Int(history) + 1,
    fold_after: 2 * margin + gap + 1 + slack * slack,
    margin: u32(margin),
    gap_width: gap + 1,
  }

  var picture = Picture.new(settings, Moment.epoch()), columns = List<Column>(), now = 0
  var rng = random.new(seed), settled = List<Piece>()
  for _ in 0..20 {
    if rng.chance(0.2) { now += 1 + rng.below(3) * 5000 }
    if rng.chance(0.15) {
      picture.mark_missing(us(now))
    } else {
      levels = random_levels(edit rng, settings.threshold)
      count = levels.size / 7
      length = count + rng.below(2) * rng.below(9000)
      picture.push(us(now), us(now + length), levels)
      for i in 0..count {
        columns.push(Column {
          start: now + length * i / count,
          end: now + length * (i + 1) / count,
          levels: levels[i * 7..(i + 1) * 7],
        })
      }

      now += length
    }

    pieces = lay_out(columns, now, settings)
    across = spread(pieces, settings)
    expect_layout(picture, pieces, settings)
    expect picture.ledger.elapsed().micros() == now

    // What was called settled is still there.
    expect across.starts_with(settled) and picture.settled_end() >= settled.size
    settled = across[..picture.settled_end()]
  }
}

// This looks for the harm itself, and knows nothing of margins or of when a fold is due.
test "no call is lost, and no hole is taken for silence" (seed: u32, margin: Few) {
  settings = Settings { band, threshold: 50, height: 5, fold_after: 12, margin: u32(margin) }
  var picture = Picture.new(settings, Moment.epoch()), rng = random.new(seed), now = 0
  var calls = List<(Moment, u8)>(), holes = List<Moment>()
  for _ in 0..30 {
    if rng.chance(0.2) {
      holes.push(Moment.from_ms(now))
      now += 1
    }

    levels = random_levels(edit rng, settings.threshold)
    picture.push(Moment.from_ms(now), Moment.from_ms(now + levels.size / 7), levels)
    for column in levels.chunks(7) {
      if column.max() is some(peak) and peak >= 50 { calls.push((Moment.from_ms(now), peak)) }
      now += 1
    }
  }

  var shown_calls = List<(Moment, u8)>(), shown_holes = List<Moment>()
  for position in 0..picture.end() {
    strip = picture.strip(position)
    if strip.kind is :missing { _ = shown_holes.push_unique(strip.start) }
    if picture.column(position).max() is some(peak) and peak >= 50 {
      expect strip.kind is :sound and strip.end - strip.start == 1ms
      shown_calls.push((strip.start, peak))
    }
  }

  expect shown_calls == calls and shown_holes == holes
}

test "the lowest threshold folds nothing that reaches it" {
  var picture = Picture.new(Settings { band, threshold: 1, height: 3 }, Moment.epoch())
  picture.push(Moment.epoch(), Moment.from_ms(500), List.filled(7 * 500, u8(1)))
  expect picture.end() == 500 and picture.ledger.folded() == 0s
}

fn pushed(settings: Settings, levels: [u8], edit rng: random.Rng, most: Int) -> Picture {
  var picture = Picture.new(settings, Moment.epoch()), done = 0
  while done < levels.size / 7 {
    next = min(done + 1 + rng.below(most), levels.size / 7)
    picture.push(Moment.from_ms(done), Moment.from_ms(next), levels[done * 7..next * 7])
    done = next
  }

  picture
}

// The margins here are wider than the plain version's, so that a batch often ends inside one.
test "how columns are cut into batches makes no difference" (seed: u32, margin: Few, history: u8) {
  settings = Settings {
    band,
    threshold: 200,
    height: 3,
    history: Int(history) + 1,
    fold_after: 40,
    margin: u32(4 * margin),
  }

  var rng = random.new(seed), levels = List<u8>()
  for _ in 0..30 { levels.append(random_levels(edit rng, settings.threshold)) }

  singly = pushed(settings, levels, edit rng, 1)
  for most in [3, 20, 100, 1_000_000] {
    expect_same_picture(pushed(settings, levels, edit rng, most), singly)
  }
}
