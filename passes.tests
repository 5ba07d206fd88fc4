import random

import ./batview { Picture, Settings }
import ./helpers/basics { UpTo30, expect_same_picture, latest, ms, us }
import ./helpers/random_nights { advance, random_night, random_settings, with_and_without }
import ./helpers/worked_nights {
  Call, broken_night, feeding, limited, loud, loud_until, one_pass, record, recording, usual,
}
import ./plain/passes as plain { Night, threshold }

// Returns each pass's start, end and number of pulses.
fn outline(picture: Picture) -> List<(Int, Int, Int)> {
  picture.passes().map(pass => (pass.start.ms(), pass.end.ms(), pass.pulse_count))
}

// Returns whether each pass is open, and whether it's interrupted.
fn states(picture: Picture) -> List<(Bool, Bool)> {
  picture.passes().map(pass => (pass.is_open, pass.is_interrupted))
}

test "a pass gives its times, positions, pulses, range and strongest level" {
  expect one_pass().passes() == [
    Pass {
      start: ms(2000),
      end: ms(2900),
      first_position: 4,
      last_position: 10,
      pulse_count: 2,
      low_hz: 30e3,
      high_hz: 60e3,
      peak_level: 200,
      peak_hz: 45e3,
      is_interrupted: false,
      is_open: false,
    },
  ]
}

test "a whole pause begins a new pass, and a microsecond less doesn't" {
  calls = loud([0, 1000, 2100])
  picture = recording(5000, calls)
  expect outline(picture) == [(0, 1100, 2), (2100, 2200, 1)]
  expect states(picture) == [(false, false), (false, false)]
  expect outline(recording(5000, calls, Settings { ..usual, pause: 1s + 1us })) == [(0, 2200, 3)]
}

test "a pass is open until a pause has gone by, whether that's quiet or missing" {
  var quiet = recording(1000, loud([0])), stopped = copy quiet
  expect states(quiet) == [(true, false)]
  record(edit quiet, 1000, 1100)
  expect states(quiet) == [(false, false)]
  stopped.mark_missing(ms(1100))
  expect states(stopped) == [(false, true)]
}

test "missing time in or near a pass interrupts it, whatever the history and the batches" {
  picture = broken_night(each(100, 2), each(false, true))
  expect outline(picture) == [(2000, 2500, 2), (4900, 5000, 1), (8900, 9000, 1)]
  expect states(picture) == [(false, true), (false, false), (false, true)]
  expect picture.passes().map(pass => (pass.first_position, pass.last_position))
    == [(4, 7), (12, 12), (23, 23)]
  expect picture.passes() == broken_night().passes()
}

test "a late first batch interrupts a pass, unless that starts a whole pause later" {
  at = each(1400, 1500)
  var picture = Picture.new(usual, ms(0))
  record(edit picture, 500, 3000, loud([at]))
  expect states(picture) == [(false, at == 1400)]
}

test "a pass that reaches the last bin ends exactly where the band does" {
  band = Band { low_hz: 0.1, high_hz: 0.9, bin_count: 11 }
  var picture = Picture.new(Settings { ..usual, band, threshold: 1 }, ms(0))
  picture.push(ms(0), ms(1), List.filled(11, u8(1)))
  expect picture.passes().map(pass => (pass.low_hz, pass.high_hz)) == [(0.1, 0.9)]
}

test "a pass at the latest possible time is open, however long the pause" {
  var picture = Picture.new(Settings { ..usual, pause: each(1us, 1us * (1 << 60)) }, latest - 2us)
  picture.push(latest - 2us, latest, List.filled(8, u8(200)))
  expect states(picture) == [(true, false)]
}

test "the limit cuts steady calling into passes, whatever the history and the batches" {
  picture = feeding(Settings { ..limited, history: each(100, 2) }, each(false, true))
  expect outline(picture) == [(0, 2000, 1), (2000, 4000, 1), (4000, 5000, 1)]
  expect states(picture) == [(false, false), (false, false), (false, false)]
  expect picture.passes().map(pass => (pass.first_position, pass.last_position))
    == [(0, 19), (20, 39), (40, 49)]
  expect picture.passes() == feeding().passes()
}

test "with no limit, steady calling is one pass" {
  expect outline(feeding(usual)) == [(0, 5000, 1)]
}

test "each pass that the limit makes has its own pulses, range and strongest level" {
  calls = loud([1000, 1800, 2600, 4200, 5000]) + [Call { at: 3400, levels: [0, 0, 0, 200] }]
  picture = recording(7000, calls, limited)
  expect outline(picture) == [(1000, 2700, 3), (3400, 5100, 3)]
  expect picture.passes().map(pass => (pass.low_hz, pass.high_hz, pass.peak_level, pass.peak_hz))
    == [(40e3, 50e3, 150, 45e3), (40e3, 60e3, 200, 55e3)]
}

test "a column that starts at the limit begins a new pass, and one a microsecond under doesn't" {
  calls = loud([0, 900, 1800, 2000])
  expect outline(recording(4000, calls, limited)) == [(0, 1900, 3), (2000, 2100, 1)]
  expect outline(recording(4000, calls, Settings { ..usual, pass_limit: 2s + 1us }))
    == [(0, 2100, 4)]
}

test "a limit that's shorter than a column makes a pass of each, which is closed at once" {
  settings = Settings { ..usual, pass_limit: 50ms }
  expect outline(recording(4000, loud([0, 900, 1800, 2000]), settings))
    == [(0, 100, 1), (900, 1000, 1), (1800, 1900, 1), (2000, 2100, 1)]
  expect states(recording(100, loud([0]), settings)) == [(false, false)]
}

test "a pass closes as soon as the picture reaches the limit, in a quiet column or a loud one" {
  var quiet = recording(1900, loud_until(1900), limited), busy = copy quiet
  expect states(quiet) == [(true, false)]
  record(edit quiet, 1900, 2000)
  expect outline(quiet) == [(0, 1900, 1)] and states(quiet) == [(false, false)]

  record(edit busy, 1900, 2000, loud([1900]))
  expect outline(busy) == [(0, 2000, 1)] and states(busy) == [(false, false)]
  record(edit busy, 2000, 2100, loud([2000]))
  expect outline(busy) == [(0, 2000, 1), (2000, 2100, 1)]
  expect states(busy) == [(false, false), (true, false)]
}

test "a hole interrupts the pass that it's in, and one that the limit begins soon after" {
  var picture = recording(1400, loud_until(5000), limited)
  record(edit picture, 1500, 7000, loud_until(5000))
  expect outline(picture) == [(0, 2000, 2), (2000, 4000, 1), (4000, 5000, 1)]
  expect states(picture) == [(false, true), (false, true), (false, false)]
}

test "a hole that reaches the limit interrupts the pass, and closes it" {
  var picture = recording(1900, loud_until(1900), limited)
  picture.mark_missing(ms(2000))
  expect states(picture) == [(false, true)]
}

// A closed pass never changes, so the hole shows only in the next pass and in `activity`.
test "a hole doesn't change a pass that the limit has closed, even less than a pause after it" {
  var picture = recording(2000, loud_until(each(1900, 2000)), limited)
  reported = picture.passes()[0]
  record(edit picture, 2500, 2600, loud([2500]))
  expect picture.passes()[0] == reported
  expect states(picture) == [(false, false), (true, true)]
}

test "the longest limit doesn't close a pass at the latest possible time" {
  var picture = Picture.new(Settings { ..usual, pass_limit: 1us * (1 << 60) }, latest - 2us)
  picture.push(latest - 2us, latest, List.filled(8, u8(200)))
  expect states(picture) == [(true, false)]
}

test "passes agree with the plain version after each batch or hole" (
  seed: u32,
  pause: UpTo30,
  some_limit: UpTo30,
  history: UpTo30,
) {
  limit = with_and_without(some_limit)
  var rng = random.new(seed), night = Night { start: -50, end: -50 }
  var picture = Picture.new(random_settings(pause, limit, history, edit rng), us(night.start))
  for _ in 0..25 {
    closed = picture.passes().filter(pass => not pass.is_open)
    advance(edit picture, edit night, edit rng)
    expect picture.passes().starts_with(closed)
    expect picture.passes().map(pass => Pass { ..pass, first_position: 0, last_position: 0 })
      == night.passes(pause, limit)
  }
}

// This looks for the harm itself, and knows nothing of the pause.
test "each call in the picture is counted once, in a pass that begins and ends with one" (
  seed: u32,
  pause: UpTo30,
  limit: UpTo30,
) {
  (_, picture) = random_night(seed, pause, with_and_without(limit), 2000)
  calls = List
    .filled_by(picture.end(), position => position)
    .filter(position => picture.column(position).any(level => level >= threshold))
  for call in calls {
    expect picture.passes().count(pass => pass.first_position <= call <= pass.last_position) == 1
  }

  for pass in picture.passes() {
    expect calls.has(pass.first_position) and picture.strip(pass.first_position).start == pass.start
    expect calls.has(pass.last_position) and picture.strip(pass.last_position).end == pass.end
  }
}

test "no call is counted in a pass that began the limit or more before it" (
  seed: u32,
  pause: UpTo30,
  limit: UpTo30,
) {
  (night, picture) = random_night(seed, pause, limit, 1)
  for call in night.columns.filter(column => column.is_loud(threshold)) {
    pass = try picture.passes().first_where(pass => pass.start <= us(call.start) < pass.end)
    expect us(call.start) - pass.start < limit * 1us and us(call.end) <= pass.end
  }
}

test "the limit changes no pixel, and no total of time" (
  seed: u32,
  pause: UpTo30,
  limit: UpTo30,
  history: u8,
) {
  (_, with_limit) = random_night(seed, pause, limit, Int(history) + 1)
  (_, without_limit) = random_night(seed, pause, none, Int(history) + 1)
  expect_same_picture(with_limit, without_limit)
}
