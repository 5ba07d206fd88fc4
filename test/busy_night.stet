// Runs a night of 100,000 passes and as many holes, and then counts them and jumps to each.
import batview { Band, Picture, Settings }

import ./checks { check }

const pass_count = 100_000
const bin_count = 236
const cycle = 400ms  // Each has 300 columns of a millisecond, and then a hole.

fn main() {
  settings = Settings { band: Band.of_fft(384_000, 512, 20, 255), threshold: 100, pause: 100ms }
  dusk = Moment.epoch()
  var picture = Picture.new(settings, dusk), levels = List.filled(300 * bin_count, u8(20))
  for column in [50, 51, 60] { levels[column * bin_count + 40] = 200 }
  for i in 0..pass_count {
    picture.push(dusk + cycle * i, dusk + cycle * i + 300ms, levels)
  }

  picture.mark_missing(dusk + cycle * pass_count)

  check(picture.passes().size == pass_count, "a pass was lost")
  for i, pass in picture.passes() {
    start = dusk + cycle * i
    check(pass.start == start + 50ms and pass.pulse_count == 2, "a pass has changed")
    check(pass.is_interrupted == (i > 0) and not pass.is_open, "a pass is in the wrong state")
    check(picture.pass_after(start) == pass, "a jump forward missed")
    check(picture.pass_before(start + cycle) == pass, "a jump back missed")
    check(picture.pass_at(pass.last_position) == pass, "a pass isn't where it says")

    is_in_history = pass.first_position >= picture.first()
    position = picture.position_at(pass.start)
    check(position == if is_in_history { pass.first_position } else { none }, "a time has moved")

    period = picture.activity(start, start + cycle)
    check(period.pass_count == 1 and period.recorded == 300ms, "a period is miscounted")
    check(period.missing == 100ms, "a hole was lost")
  }

  Console.print("{picture.passes().size} passes in {picture.end()} pixels")
}
