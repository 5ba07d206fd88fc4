// Runs a bat that never stops calling, with a survey's limit and with the shortest there can be.
import batview { Band, Picture, Settings }

import ./checks { check }

const bin_count = 236

// Each column lasts a millisecond, and each pass should last `length`.
fn feed(seconds: Int, pass_limit: Duration, length: Duration) {
  settings = Settings { band: Band.of_fft(384_000, 512, 20, 255), threshold: 100, pass_limit }
  dusk = Moment.epoch()
  var picture = Picture.new(settings, dusk)
  levels = List.filled(1000 * bin_count, u8(200))
  for second in 0..seconds {
    picture.push(dusk + second * 1s, dusk + (second + 1) * 1s, levels)
  }

  check(length * picture.passes().size == seconds * 1s, "the passes are miscounted")
  for i, pass in picture.passes() {
    start = dusk + length * i
    check(pass.start == start and pass.end == start + length, "a pass is cut in the wrong place")
    check(pass.pulse_count == 1 and not pass.is_open, "a pass is in the wrong state")
    check(picture.pass_before(pass.end) == pass, "a jump back missed")
    check(picture.pass_at(pass.last_position) == pass, "a pass isn't where it says")
    check(picture.activity(pass.start, pass.end).pass_count == 1, "a period is miscounted")
  }

  Console.print("{picture.passes().size} passes of {length} in {picture.ledger.elapsed()}")
}

fn main() {
  feed(3600, pass_limit: 5s, length: 5s)
  feed(600, pass_limit: 1us, length: 1ms)
}
