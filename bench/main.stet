// Times the package on columns of 236 bins, painted as 256 rows. A twelve-hour night has 65
// million.
import random

import batview { Band, DecibelRange, Picture, Settings }

const bin_count = 236
const batch_size = 1500

fn report(name: Str, count: Int, unit: Str, work: fn()) {
  start = Clock.monotonic()
  work()
  nanoseconds = (Clock.monotonic() - start).float_seconds() * 1e9 / F64(count)
  Console.print("{name.pad_end(32)}{nanoseconds.to_fixed(1).pad_start(10)} ns a {unit}")
}

// Pushes the same levels again and again, `size` columns at a time.
fn time_pushes(name: Str, edit picture: Picture, levels: [u8], size: Int, rounds: Int) {
  report(name, rounds * levels.size / bin_count, "column", () => {
    for _ in 0..rounds {
      for batch in levels.chunks(size * bin_count) {
        now = picture.ledger.end
        picture.push(now, now + 667us * size, batch) catch e { panic("{e}") }
      }
    }
  })
}

// Times what a surveyor does at the end of a night of so many passes, each with a hole before it.
fn time_survey(settings: Settings, pass_count: Int) {
  var picture = Picture.new(settings, Moment.epoch())
  call = List.filled(10 * bin_count, u8(200))
  for _ in 0..pass_count {
    start = picture.ledger.end + 2s
    picture.push(start, start + 10ms, call)
  }

  view = picture.latest(1920)
  var rgba = List.filled(4 * view.width * batview.ruler_height, u8(0)), found = 0
  report("ruler, {pass_count} passes", 1000, "frame", () => {
    for _ in 0..1000 { view.draw_ruler(edit rgba) }
  })

  report("clicks, {pass_count} passes", 1_000_000, "click", () => {
    for i in 0..1_000_000 {
      if view.locate(i * 7 % view.width, 0) is some(spot) and spot.pass is not none { found += 1 }
    }
  })

  report("jumps, {pass_count} passes", 1_000_000, "jump", () => {
    for i in 0..1_000_000 {
      pass = picture.pass_after(Moment.from_seconds(2 * (i * 7919 % pass_count))) else continue
      if picture.position_at(pass.start) is not none { found += 1 }
    }
  })

  // Using the answers keeps the compiler from skipping the work.
  if found == 0 { panic("no pass was found") }
}

fn main() {
  settings = Settings { band: Band.of_fft(384_000, 512, 20, 255), threshold: 100 }
  var picture = Picture.new(settings, Moment.epoch()), rng = random.new(1)
  quiet = List.filled_by(batch_size * bin_count, _ => u8(rng.below(100)))
  time_pushes("quiet, in batches", edit picture, quiet, batch_size, 10_000)
  time_pushes("quiet, too large for the cache", edit picture, quiet.repeat(1000), batch_size, 10)
  time_pushes("quiet, one at a time", edit picture, quiet, 1, 1000)
  time_pushes("all loud", edit picture, rng.bytes(quiet.size), batch_size, 1000)
  narrow = List.filled_by(quiet.size, i => if i % bin_count == 40 { u8(200) } else { quiet[i] })
  time_pushes("all loud, in one bin", edit picture, narrow, batch_size, 1000)

  range = DecibelRange { floor_db: -90.0, ceiling_db: -20.0 }
  decibels = quiet.map(level => -F32(level))
  var levels = copy quiet
  report("from decibels", 2000 * batch_size, "column", () => {
    for _ in 0..2000 {
      range.convert(decibels, edit levels) catch e { panic("{e}") }
    }
  })

  for width in [1920, 2048] {
    var rgba = List.filled(4 * width * settings.height, u8(0))
    report("drawing {width} by 256", 300, "frame", () => {
      for _ in 0..300 { picture.latest(width).draw(edit rgba) }
    })
  }

  for pass_count in [1000, 100_000] { time_survey(settings, pass_count) }
}
