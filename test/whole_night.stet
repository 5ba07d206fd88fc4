// Runs a twelve-hour night at 384 kHz, which is 65 million columns, and finds every call again.
import random

import batview { Band, Picture, Settings }

import ./checks { check }

const columns_per_second = 1500
const seconds = 12 * 3600
const bin_count = 236

fn has_call(second: Int) -> Bool { second % 97 == 5 }

fn is_missing(second: Int) -> Bool { second % 3600 >= 3590 }

fn call_column(second: Int) -> Int { second * 7 % columns_per_second }

fn call_bin(second: Int) -> Int { second % bin_count }

fn main() {
  settings = Settings { band: Band.of_fft(384_000, 512, 20, 255), threshold: 100, history: 20_000 }
  var picture = Picture.new(settings, Moment.epoch()), rng = random.new(1)
  var levels = List.filled_by(columns_per_second * bin_count, _ => u8(rng.below(100)))
  var calls = List<Int>()

  // Each call is as faint, brief and narrow as a call can be.
  for second in 0..seconds {
    if is_missing(second) { continue }
    at = call_column(second) * bin_count + call_bin(second)
    if has_call(second) {
      levels[at] = 100
      calls.push(second)
    }

    picture.push(Moment.from_seconds(second), Moment.from_seconds(second + 1), levels)
    levels[at] = 99
  }

  picture.mark_missing(Moment.from_seconds(seconds))
  ledger = picture.ledger
  check(ledger.displayed + ledger.folded() == 12h, "the night doesn't add up")
  check(ledger.missing == 120s and ledger.displayed < 6s, "the wrong time was folded")

  view = picture.view(0, picture.end())
  found = List.filled_by(view.width, x => x).filter(x => picture.column(x).has(100))
  check(found.size == calls.size, "a call was lost")
  check(picture.passes().map(pass => pass.first_position) == found, "a call isn't a pass")
  for i, second in calls {
    time = Moment.from_seconds(second) + 1s * call_column(second) / columns_per_second
    y = picture.row_of(750.0 * F64(20 + call_bin(second))) else panic("a bin has no row")
    spot = view.locate(found[i], y) else panic("a call can't be clicked")
    check(spot.kind is :sound and spot.start == time and spot.level == 100, "a call has moved")
  }

  Console.print("{calls.size} calls in {view.width} pixels")
}
