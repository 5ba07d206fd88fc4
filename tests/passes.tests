// Compares a picture's passes with a plain version, which keeps the whole recording and works them
// out afresh. Times are in microseconds, and so short that they often differ by exactly one pause,
// or by the limit.
import random

import batview { Activity, Band, Pass, Picture, Settings }

import ../helpers/basics { UpTo30, expect_same_picture, us }

const band = Band { low_hz: 1000.0, high_hz: 6000.0, bin_count: 5 }
const threshold = u8(100)

data Column { start: Int, end: Int, levels: List<u8> }

fn Column.is_loud(self) -> Bool { @levels.any(level => level >= threshold) }

// All that a picture was given. A time is missing if no column covers it.
data Night { start: Int, end: Int, columns: List<Column> = [] }

fn Night.missing_times(self) -> List<Int> {
  var is_missing = List.filled(@end - @start, true)
  for column in @columns {
    is_missing[column.start - @start..column.end - @start].fill(false)
  }

  List.filled_by(is_missing.size, i => @start + i).filter(time => is_missing[time - @start])
}

// The positions are left at 0, since this knows nothing of the layout.
fn Night.passes(self, pause: Int, limit: Int?) -> List<Pass> {
  longest = limit else @end - @start + 1  // This is longer than the night.
  var groups = List<List<Column>>(), latest_start = 0, latest_end = 0
  for column in @columns.filter(column => column.is_loud()) {
    if groups.is_empty()
        or column.start - latest_end >= pause
        or column.start - latest_start >= longest {
      groups.push([])
      latest_start = column.start
    }

    groups[groups.size - 1].push(column)
    latest_end = column.end
  }

  missing = @missing_times()
  groups.map(group => {
    start = group[0].start
    end = group[group.size - 1].end
    peak_level = group.flat_map(column => column.levels).max() else 0
    bins = [0, 1, 2, 3, 4].filter(bin => group.any(column => column.levels[bin] >= threshold))
    peak_bins = bins.filter(bin => group.any(column => column.levels[bin] == peak_level))
    closing_time = min(end + pause, start + longest)  // Nothing from then on may change it.
    Pass {
      start: us(start),
      end: us(end),
      first_position: 0,
      last_position: 0,
      pulse_count: group.count(column => not group.any(other => other.end == column.start)),
      low_hz: F64(1000 + 1000 * bins[0]),
      high_hz: F64(2000 + 1000 * bins[bins.size - 1]),
      peak_level,
      peak_hz: F64(1500 + 1000 * peak_bins[0]),
      is_interrupted: missing.any(time => start - pause <= time < closing_time),
      is_open: @end < closing_time,
    }
  })
}

// Gives the picture a random batch or hole, and adds it to the night.
fn advance(edit picture: Picture, edit night: Night, edit rng: random.Rng) {
  if rng.chance(0.25) { night.end += rng.below(12) }
  if rng.chance(0.15) {
    picture.mark_missing(us(night.end))
    return
  }

  start = night.end
  length = 1 + rng.below(2)
  loud_chance = [0.0, 0.0, 0.02, 0.2][rng.below(4)]
  loud: [u8; 4] = [100, 101, 255, 255]
  levels = List.filled_by(
    5 * (1 + rng.below(if rng.chance(0.5) { 2 } else { 20 })),
    _ => if rng.chance(loud_chance) { loud[rng.below(4)] } else { u8(99 * rng.below(2)) },
  )
  for column in levels.chunks(5) {
    night.columns.push(Column { start: night.end, end: night.end + length, levels: column })
    night.end += length
  }

  picture.push(us(start), us(night.end), levels)
}

// Runs a test once with no limit, and once with this one.
fn with_and_without(limit: Int) -> Int? { each(none, some(limit)) }

fn random_settings(pause: Int, limit: Int?, history: Int, edit rng: random.Rng) -> Settings {
  margin = rng.below(3)
  gap_width = 1 + rng.below(3)
  Settings {
    band,
    threshold,
    height: 1 + rng.below(6),
    history,
    fold_after: 2 * margin + gap_width + rng.below(6),
    margin: u32(margin),
    gap_width,
    pause: pause * 1us,
    pass_limit: limit.map(micros => micros * 1us),
  }
}

test "passes agree with the plain version after every call" (
  seed: u32,
  pause: UpTo30,
  some_limit: UpTo30,
  history: UpTo30,
) {
  limit = with_and_without(some_limit)
  var rng = random.new(seed), night = Night { start: -50, end: -50 }
  var picture = Picture.new(random_settings(pause, limit, history, edit rng), us(night.start))
  for _ in 0..25 {
    closed = picture.passes().filter(pass => not pass.is_open)
    advance(edit picture, edit night, edit rng)
    expect picture.passes().starts_with(closed)
    expect picture.passes().map(pass => Pass { ..pass, first_position: 0, last_position: 0 })
      == night.passes(pause, limit)
  }
}

// Returns a random night, and its picture.
fn random_night(seed: u32, pause: Int, limit: Int?, history: Int) -> (Night, Picture) {
  var rng = random.new(seed), night = Night { start: -50, end: -50 }
  var picture = Picture.new(random_settings(pause, limit, history, edit rng), us(night.start))
  for _ in 0..rng.below(25) {
    advance(edit picture, edit night, edit rng) catch e { panic("{e}") }
  }

  (night, picture)
}

// This looks for the harm itself, and knows nothing of the pause.
test "each call in the picture is counted once, in a pass that begins and ends with one" (
  seed: u32,
  pause: UpTo30,
  limit: UpTo30,
) {
  (_, picture) = random_night(seed, pause, with_and_without(limit), 2000)
  calls = List
    .filled_by(picture.end(), position => position)
    .filter(position => picture.column(position).any(level => level >= threshold))
  for call in calls {
    expect picture.passes().count(pass => pass.first_position <= call <= pass.last_position) == 1
  }

  for pass in picture.passes() {
    expect calls.has(pass.first_position) and picture.strip(pass.first_position).start == pass.start
    expect calls.has(pass.last_position) and picture.strip(pass.last_position).end == pass.end
  }
}

test "no call is counted in a pass that began the limit or more before it" (
  seed: u32,
  pause: UpTo30,
  limit: UpTo30,
) {
  (night, picture) = random_night(seed, pause, limit, 1)
  for call in night.columns.filter(column => column.is_loud()) {
    pass = try picture.passes().first_where(pass => pass.start <= us(call.start) < pass.end)
    expect us(call.start) - pass.start < limit * 1us and us(call.end) <= pass.end
  }
}

test "the limit changes no pixel, and no total of time" (
  seed: u32,
  pause: UpTo30,
  limit: UpTo30,
  history: u8,
) {
  (_, limited) = random_night(seed, pause, limit, Int(history) + 1)
  (_, unlimited) = random_night(seed, pause, none, Int(history) + 1)
  expect_same_picture(limited, unlimited)
}

test "the periods of a night agree with the plain version, and add up to the ledger" (
  seed: u32,
  pause: UpTo30,
  some_limit: UpTo30,
  history: UpTo30,
  longest: UpTo30,
) {
  limit = with_and_without(some_limit)
  (night, picture) = random_night(seed, pause, limit, history)
  passes = night.passes(pause, limit)
  missing = night.missing_times()
  var rng = random.new(seed), periods = List<Activity>(), start = night.start - 20
  while start < night.end + 20 {
    end = start + rng.below(longest + 1)
    period = picture.activity(us(start), us(end))
    expect period == Activity {
      pass_count: passes.count(pass => us(start) <= pass.start < us(end)),
      recorded: night.columns.sum(column => max(min(column.end, end) - max(column.start, start), 0))
        * 1us,
      missing: missing.count(time => start <= time < end) * 1us,
    }

    periods.push(period)
    start = end
  }

  ledger = picture.ledger
  expect periods.sum(period => period.pass_count) == picture.passes().size
  expect periods.sum(period => period.recorded.micros()) * 1us == ledger.displayed + ledger.silent
  expect periods.sum(period => period.missing.micros()) * 1us == ledger.missing
}

test "jumps and positions agree with a plain search, at every time" (
  seed: u32,
  pause: UpTo30,
  limit: UpTo30,
  history: UpTo30,
) {
  (night, picture) = random_night(seed, pause, with_and_without(limit), history)
  positions = List.filled_by(picture.end() - picture.first(), i => picture.first() + i)
  for micros in night.start - 2..night.end + 2 {
    time = us(micros)
    expect picture.pass_after(time) == picture.passes().first_where(pass => pass.start > time)
    expect picture.pass_before(time) == picture.passes().last_where(pass => pass.start < time)
    expect picture.position_at(time)
      == positions.first_where(at => picture.strip(at).start <= time < picture.strip(at).end)
  }
}

test "a click gives the pass whose time it's in" (
  seed: u32,
  pause: UpTo30,
  limit: UpTo30,
  history: u8,
) {
  (_, picture) = random_night(seed, pause, with_and_without(limit), Int(history) + 1)
  view = picture.latest(260)
  for x in 0..view.width {
    spot = view.locate(x, 0) else continue
    expect spot.pass
      == picture.passes().first_where(pass => pass.start < spot.end and spot.start < pass.end)
  }
}

test "a window has the passes that a click in it can find, wherever it is" (
  seed: u32,
  pause: UpTo30,
  limit: UpTo30,
  history: UpTo30,
  back: UpTo30,
  width: UpTo30,
) {
  (_, picture) = random_night(seed, pause, with_and_without(limit), history)
  for left in [picture.end() - back, picture.end(), Int.min_value(), Int.max_value()] {
    view = picture.view(left, width)
    var clicked = List<Pass>()
    for x in 0..width {
      if view.locate(x, 0) is some(spot) and spot.pass is some(pass) {
        _ = clicked.push_unique(pass)
      }
    }

    expect view.passes() == clicked
  }
}
