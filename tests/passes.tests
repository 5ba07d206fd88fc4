import random

import batview { Activity, Pass, Picture }

import ../helpers/basics { UpTo30, expect_same_picture, us }
import ../helpers/random_nights { advance, random_night, random_settings, with_and_without }
import ../plain/passes { Night, threshold }

test "passes agree with the plain version after every call" (
  seed: u32,
  pause: UpTo30,
  some_limit: UpTo30,
  history: UpTo30,
) {
  limit = with_and_without(some_limit)
  var rng = random.new(seed), night = Night { start: -50, end: -50 }
  var picture = Picture.new(random_settings(pause, limit, history, edit rng), us(night.start))
  for _ in 0..25 {
    closed = picture.passes().filter(pass => not pass.is_open)
    advance(edit picture, edit night, edit rng)
    expect picture.passes().starts_with(closed)
    expect picture.passes().map(pass => Pass { ..pass, first_position: 0, last_position: 0 })
      == night.passes(pause, limit)
  }
}

// This looks for the harm itself, and knows nothing of the pause.
test "each call in the picture is counted once, in a pass that begins and ends with one" (
  seed: u32,
  pause: UpTo30,
  limit: UpTo30,
) {
  (_, picture) = random_night(seed, pause, with_and_without(limit), 2000)
  calls = List
    .filled_by(picture.end(), position => position)
    .filter(position => picture.column(position).any(level => level >= threshold))
  for call in calls {
    expect picture.passes().count(pass => pass.first_position <= call <= pass.last_position) == 1
  }

  for pass in picture.passes() {
    expect calls.has(pass.first_position) and picture.strip(pass.first_position).start == pass.start
    expect calls.has(pass.last_position) and picture.strip(pass.last_position).end == pass.end
  }
}

test "no call is counted in a pass that began the limit or more before it" (
  seed: u32,
  pause: UpTo30,
  limit: UpTo30,
) {
  (night, picture) = random_night(seed, pause, limit, 1)
  for call in night.columns.filter(column => column.is_loud(threshold)) {
    pass = try picture.passes().first_where(pass => pass.start <= us(call.start) < pass.end)
    expect us(call.start) - pass.start < limit * 1us and us(call.end) <= pass.end
  }
}

test "the limit changes no pixel, and no total of time" (
  seed: u32,
  pause: UpTo30,
  limit: UpTo30,
  history: u8,
) {
  (_, limited) = random_night(seed, pause, limit, Int(history) + 1)
  (_, unlimited) = random_night(seed, pause, none, Int(history) + 1)
  expect_same_picture(limited, unlimited)
}

test "the periods of a night agree with the plain version, and add up to the ledger" (
  seed: u32,
  pause: UpTo30,
  some_limit: UpTo30,
  history: UpTo30,
  longest: UpTo30,
) {
  limit = with_and_without(some_limit)
  (night, picture) = random_night(seed, pause, limit, history)
  passes = night.passes(pause, limit)
  missing = night.missing_times()
  var rng = random.new(seed), periods = List<Activity>(), start = night.start - 20
  while start < night.end + 20 {
    end = start + rng.below(longest + 1)
    period = picture.activity(us(start), us(end))
    expect period == Activity {
      pass_count: passes.count(pass => us(start) <= pass.start < us(end)),
      recorded: night.columns.sum(column => max(min(column.end, end) - max(column.start, start), 0))
        * 1us,
      missing: missing.count(time => start <= time < end) * 1us,
    }

    periods.push(period)
    start = end
  }

  ledger = picture.ledger
  expect periods.sum(period => period.pass_count) == picture.passes().size
  expect periods.sum(period => period.recorded.micros()) * 1us == ledger.displayed + ledger.silent
  expect periods.sum(period => period.missing.micros()) * 1us == ledger.missing
}

test "jumps and positions agree with a plain search, at every time" (
  seed: u32,
  pause: UpTo30,
  limit: UpTo30,
  history: UpTo30,
) {
  (night, picture) = random_night(seed, pause, with_and_without(limit), history)
  positions = List.filled_by(picture.end() - picture.first(), i => picture.first() + i)
  for micros in night.start - 2..night.end + 2 {
    time = us(micros)
    expect picture.pass_after(time) == picture.passes().first_where(pass => pass.start > time)
    expect picture.pass_before(time) == picture.passes().last_where(pass => pass.start < time)
    expect picture.position_at(time)
      == positions.first_where(at => picture.strip(at).start <= time < picture.strip(at).end)
  }
}
