// Random nights, each with its picture. Times are in microseconds, and so short that they often
// differ by exactly one pause, or by the limit.
import random

import batview { Picture, Settings }

import ../plain/column { Column }
import ../plain/passes { Night, band, threshold }
import ./basics { us }

// Gives the picture a random batch or hole, and adds it to the night.
pub fn advance(edit picture: Picture, edit night: Night, edit rng: random.Rng) {
  if rng.chance(0.25) { night.end += rng.below(12) }
  if rng.chance(0.15) {
    picture.mark_missing(us(night.end))
    return
  }

  start = night.end
  length = 1 + rng.below(2)
  loud_chance = [0.0, 0.0, 0.02, 0.2][rng.below(4)]
  loud: [u8; 4] = [100, 101, 255, 255]
  levels = List.filled_by(
    5 * (1 + rng.below(if rng.chance(0.5) { 2 } else { 20 })),
    _ => if rng.chance(loud_chance) { loud[rng.below(4)] } else { u8(99 * rng.below(2)) },
  )
  for column in levels.chunks(5) {
    night.columns.push(Column { start: night.end, end: night.end + length, levels: column })
    night.end += length
  }

  picture.push(us(start), us(night.end), levels)
}

// Runs a test once with no limit, and once with this one.
pub fn with_and_without(limit: Int) -> Int? { each(none, some(limit)) }

pub fn random_settings(pause: Int, limit: Int?, history: Int, edit rng: random.Rng) -> Settings {
  margin = rng.below(3)
  gap_width = 1 + rng.below(3)
  Settings {
    band,
    threshold,
    height: 1 + rng.below(6),
    history,
    fold_after: 2 * margin + gap_width + rng.below(6),
    margin: u32(margin),
    gap_width,
    pause: pause * 1us,
    pass_limit: limit.map(micros => micros * 1us),
  }
}

// Returns a random night, and its picture.
pub fn random_night(seed: u32, pause: Int, limit: Int?, history: Int) -> (Night, Picture) {
  var rng = random.new(seed), night = Night { start: -50, end: -50 }
  var picture = Picture.new(random_settings(pause, limit, history, edit rng), us(night.start))
  for _ in 0..rng.below(25) {
    advance(edit picture, edit night, edit rng) catch e { panic("{e}") }
  }

  (night, picture)
}
