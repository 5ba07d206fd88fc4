// Short nights whose passes were worked out by hand. Times are in milliseconds, and a column
// lasts 100.
import batview { Picture, Settings }

import ./basics { defaults, ms }

pub const usual = Settings {
  ..defaults,
  height: 4,
  history: 100,
  fold_after: 4,
  margin: 1,
  gap_width: 2,
}

// A column that isn't all 0.
pub data Call { at: Int, levels: [u8; 4] = [0, 0, 150, 0] }

pub fn loud(times: [Int]) -> List<Call> { times.map(at => Call { at }) }

pub fn record(edit picture: Picture, from: Int, to: Int, calls: [Call] = []) {
  var levels = List<u8>()
  for at in from..to by 100 {
    levels.extend(calls.first_where(call => call.at == at)?.levels else [0, 0, 0, 0])
  }

  picture.push(ms(from), ms(to), levels)
}

pub fn recording(to: Int, calls: [Call], settings: Settings = usual) -> Picture {
  var picture = Picture.new(settings, ms(0))
  record(edit picture, 0, to, calls)
  picture
}

// One pass, whose strongest level is in two bins.
pub fn one_pass() -> Picture {
  recording(5000, [
    Call { at: 2000, levels: [0, 99, 120, 200] },
    Call { at: 2100, levels: [0, 0, 200, 0] },
    Call { at: 2800, levels: [0, 100, 0, 0] },
  ])
}

// Three passes and two holes.
pub fn broken_night(history: Int = 100, is_singly: Bool = false) -> Picture {
  var picture = Picture.new(Settings { ..usual, history }, ms(0))
  for (from, to) in [(0, 2100), (2400, 6000), (8000, 11_000)] {
    step = if is_singly { 100 } else { to - from }
    for at in from..to by step {
      record(edit picture, at, at + step, loud([2000, 2400, 4900, 8900]))
    }
  }

  picture
}

pub const limited = Settings { ..usual, pass_limit: 2s }

// Every column before a time is loud.
pub fn loud_until(end: Int) -> List<Call> { List.filled_by(end / 100, i => Call { at: 100 * i }) }

// A bat feeds for the first five seconds of seven.
pub fn feeding(settings: Settings = limited, is_singly: Bool = false) -> Picture {
  var picture = Picture.new(settings, ms(0))
  step = if is_singly { 100 } else { 7000 }
  for at in 0..7000 by step { record(edit picture, at, at + step, loud_until(5000)) }
  picture
}
