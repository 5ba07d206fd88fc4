import random

import ./helpers/basics { UpTo30, earliest, latest, ms, us }
import ./helpers/random_nights { random_night, with_and_without }
import ./helpers/worked_nights { broken_night, feeding, usual }

fn activity(pass_count: Int, recorded: Duration, missing: Duration) -> Activity {
  Activity { pass_count, recorded, missing }
}

test "a period has its passes, recorded time and missing time, whatever the history" {
  picture = broken_night(each(100, 2))
  expect picture.activity(ms(0), ms(2000)) == activity(0, 2s, 0s)
  expect picture.activity(ms(2000), ms(2200)) == activity(1, 100ms, 100ms)
  expect picture.activity(ms(2200), ms(7000)) == activity(1, 3600ms, 1200ms)
  expect picture.activity(ms(7000), ms(20_000)) == activity(1, 3s, 1s)
  expect picture.activity(ms(0), ms(20_000)) == activity(3, 8700ms, 2300ms)
  expect picture.activity(ms(3000), ms(3000)) == activity(0, 0s, 0s)
  expect picture.activity(ms(3000), ms(2000)) fails BackwardPeriod {}
}

test "a period can run from the earliest time to the latest" {
  expect broken_night().activity(earliest, latest) == activity(3, 8700ms, 2300ms)

  var picture = Picture.new(usual, earliest)
  picture.push(latest - 1us, latest, [0, 0, 150, 0])
  expect picture.activity(earliest, latest) == activity(1, 1us, latest - earliest - 1us)
}

test "a jump goes to a pass that starts strictly after or before a time" {
  picture = broken_night(each(100, 2))
  expect picture.pass_after(ms(2000))?.start == ms(4900)
  expect picture.pass_before(ms(4900))?.start == ms(2000)
  expect picture.pass_before(ms(2000)) is none and picture.pass_after(ms(8900)) is none
}

test "a time has a position until it scrolls away" {
  picture = broken_night()
  expect [1000, 2000, 2200, 7000, 8900].map(time => picture.position_at(ms(time)))
    == [1, 4, 5, 17, 23]
  expect picture.position_at(ms(each(-1, 11_000))) is none

  short = broken_night(history: 2)
  expect short.position_at(ms(10_000)) == 26 and short.position_at(ms(8900)) is none
}

test "activity and jumps tell passes apart when they touch" {
  picture = feeding()
  expect picture.activity(ms(0), ms(2000)).pass_count == 1
  expect picture.activity(ms(2000), ms(7000)).pass_count == 2
  expect picture.pass_after(ms(0))?.start == ms(2000)
  expect picture.pass_before(ms(4000))?.start == ms(2000)
}

test "the periods of a night agree with the plain version, and add up to the ledger" (
  seed: u32,
  pause: UpTo30,
  some_limit: UpTo30,
  history: UpTo30,
  longest: UpTo30,
) {
  limit = with_and_without(some_limit)
  (night, picture) = random_night(seed, pause, limit, history)
  passes = night.passes(pause, limit)
  missing = night.missing_times()
  var rng = random.new(seed), periods = List<Activity>(), start = night.start - 20
  while start < night.end + 20 {
    end = start + rng.below(longest + 1)
    period = picture.activity(us(start), us(end))
    expect period == Activity {
      pass_count: passes.count(pass => us(start) <= pass.start < us(end)),
      recorded: night.columns.sum(column => max(min(column.end, end) - max(column.start, start), 0))
        * 1us,
      missing: missing.count(time => start <= time < end) * 1us,
    }

    periods.push(period)
    start = end
  }

  ledger = picture.ledger
  expect periods.sum(period => period.pass_count) == picture.passes().size
  expect periods.sum(period => period.recorded.micros()) * 1us == ledger.displayed + ledger.silent
  expect periods.sum(period => period.missing.micros()) * 1us == ledger.missing
}

test "jumps and positions agree with a plain search, at every time" (
  seed: u32,
  pause: UpTo30,
  limit: UpTo30,
  history: UpTo30,
) {
  (night, picture) = random_night(seed, pause, with_and_without(limit), history)
  positions = List.filled_by(picture.end() - picture.first(), i => picture.first() + i)
  for micros in night.start - 2..night.end + 2 {
    time = us(micros)
    expect picture.pass_after(time) == picture.passes().first_where(pass => pass.start > time)
    expect picture.pass_before(time) == picture.passes().last_where(pass => pass.start < time)
    expect picture.position_at(time)
      == positions.first_where(at => picture.strip(at).start <= time < picture.strip(at).end)
  }
}
