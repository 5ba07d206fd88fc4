import ./batview { Settings }
import ./helpers/basics { Note, UpTo50, earliest, ms, play, played, score_of, tiny, whole_of_time }
import ./helpers/worked_nights { broken_night, feeding }
import ./plain/ticks { plain_ticks }

test round_step_over {
  1us  => 1ms
  20ms => 20ms
  56ms => 100ms
  11s  => 30s
  31m  => 1h
  61m  => 2h
}

test "each step is a round time, and none is more than three times the one before" {
  for i, step in round_steps {
    expect [1s, 1m, 1h].first_where(unit => step < unit) is some(unit) and unit % step == 0s
    expect step < 1s or step % (if step < 1m { 1s } else { 1m }) == 0s
    if i > 0 { expect round_steps[i - 1] < step <= 3 * round_steps[i - 1] }
  }
}

fn ticks_of(view: View, spacing: Count) -> List<(Int, Int)> {
  view.ticks(spacing).map(tick => (tick.x, tick.time.ms()))
}

test "ticks fall on round times" {
  picture = played("#".repeat(38))
  expect ticks_of(picture.view(0, 38), 8) == [(0, 0), (10, 10), (20, 20), (30, 30)]
  expect ticks_of(picture.view(13, 20), 4) == [(2, 15), (7, 20), (12, 25), (17, 30)]
}

test "a round time inside a column is ticked there, before 1970 too" {
  start = ms(each(-1000, 1000)) + 300us
  var picture = Picture.new(tiny, start)
  picture.push(start, start + 21ms, List.filled(3 * 7, u8(200)))
  expect picture.latest(7).ticks(3).map(tick => (tick.x, tick.time - start))
    == [(0, 0s), (3, 9700us), (6, 19_700us)]
}

test "the time after a gap is marked, and a round time that would crowd it isn't" {
  picture = played("#".repeat(10) + ".".repeat(94) + "#".repeat(14))
  expect ticks_of(picture.view(0, 28), 5) == [(0, 0), (5, 5), (13, 103), (20, 110), (25, 115)]
  expect picture.view(0, 28).ticks(5).map(tick => tick.is_resumption)
    == [true, false, true, false, false]
}

test "of two gaps that are close together, the longer gets the tick" {
  picture = played("#" + ".".repeat(9) + "#" + ".".repeat(500) + "#")
  expect ticks_of(picture.view(1, 10), 10) == [(8, 510)]

  // The start of the pass comes before either, once it's in view.
  expect ticks_of(picture.view(0, 11), 10) == [(0, 0)]
}

test "a silence and a hole that touch count as one jump, in either order" {
  var picture = Picture.new(Settings { ..tiny, margin: 0 }, ms(0))
  jump = each(".".repeat(500) + " ", " ".repeat(494) + ".".repeat(7))
  play(edit picture, "#" + jump + "#" + ".".repeat(9) + "#")
  expect ticks_of(picture.view(1, 8), 10) == [(4, 502)]
}

test "time resumes at a tick for as long as any of the gap is in the history" {
  var picture = Picture.new(Settings { ..tiny, history: 4 }, ms(0))
  play(edit picture, "#  ###")
  expect picture.first() == 2
  expect picture.latest(4).ticks(50) == [Tick { x: 1, time: ms(3), is_resumption: true }]

  play(edit picture, "#")
  expect picture.latest(4).ticks(50).is_empty()
}

test "ticks go first to the starts of passes, earliest first" {
  picture = broken_night()
  view = picture.view(0, 28)
  expect view.ticks(8).map(tick => (tick.x, tick.time.ms(), tick.starts_pass))
    == [(4, 2000, true), (12, 4900, true), (23, 8900, true)]
  expect view.ticks(10).map(tick => tick.x) == [4, 23]
}

test "passes that touch each have a tick" {
  picture = feeding()
  expect picture.view(0, 54).ticks(20).map(tick => (tick.x, tick.starts_pass))
    == [(0, true), (20, true), (40, true)]
}

test "a window with nothing at full width has no ticks" {
  picture = played(each("", "   "))
  expect picture.latest(10).ticks(1).is_empty()
}

test "a column that lasts from the earliest time to the latest has a tick" {
  picture = whole_of_time()
  expect picture.view(0, 80).ticks(each(1, 90))
    == [Tick { x: 0, time: earliest, is_resumption: true, starts_pass: true }]
}

test "ticks are apart, in order, and agree with a click" (
  notes: List<Note>,
  back: UpTo50,
  width: UpTo50,
  spacing: UpTo50,
) {
  picture = played(score_of(notes))
  view = picture.view(picture.end() - back, width)
  ticks = view.ticks(spacing)
  for i, tick in ticks {
    spot = try view.locate(tick.x, 0)
    expect spot.kind is :sound and spot.start <= tick.time < spot.end
    if i > 0 {
      expect tick.x - ticks[i - 1].x >= spacing and tick.time > ticks[i - 1].time
    }
  }

  // Wherever time jumps, there's a tick, or one too near to leave room for it.
  for x in 1..width {
    if view.locate(x, 0)?.kind == :sound
        and view.locate(x - 1, 0) is some(before)
        and before.kind is not :sound {
      expect ticks.any(
        tick => (tick.is_resumption or tick.starts_pass) and (tick.x - x).abs() < spacing
      )
    }
  }
}

type Margin = Int where 0 <= it <= 2

test "ticks agree with the plain version as the picture scrolls" (
  notes: List<Note>,
  history: UpTo50,
  margin: Margin,
  back: UpTo50,
  width: UpTo50,
  spacing: UpTo50,
  pause: UpTo50,
  limit: UpTo50,
) {
  pass_limit = each(none, some(limit * 1ms))
  settings = Settings { ..tiny, history, margin: u32(margin), pause: pause * 1ms, pass_limit }
  var picture = Picture.new(settings, ms(0))
  for note in notes {
    play(edit picture, note.score())
    for left in [picture.end() - back, picture.first()] {
      view = picture.view(left, width)
      expect view.ticks(spacing) == plain_ticks(view, spacing)
    }
  }
}

// This looks for the harm itself, and knows only the times of the columns at full width.
test "no tick is lost to one where less time was skipped, unless a pass starts there" (
  notes: List<Note>,
  margin: Margin,
  spacing: UpTo50,
) {
  score = score_of(notes)
  width = tiny.gap_width * score.size + 1  // Nothing scrolls away.
  var picture = Picture.new(Settings { ..tiny, history: width, margin: u32(margin) }, ms(0))
  play(edit picture, score)
  view = picture.view(0, width)

  var skipped = List.filled(view.width, 0s), reached = ms(0)
  for x in 0..picture.end() {
    strip = picture.strip(x)
    if strip.kind is not :sound { continue }
    skipped[x] = strip.start - reached
    reached = strip.end
  }

  ticks = view.ticks(spacing)
  for x, time in skipped {
    if time > 0s {
      expect ticks.any(
        tick => (tick.x - x).abs() < spacing and (tick.starts_pass or skipped[tick.x] >= time)
      )
    }
  }
}

test "a pass loses its tick only to an earlier pass" (
  notes: List<Note>,
  pause: UpTo50,
  spacing: UpTo50,
) {
  var picture = Picture.new(Settings { ..tiny, history: 8192, pause: pause * 1ms }, ms(0))
  play(edit picture, score_of(notes))
  starts = picture.view(0, picture.end() + 1).ticks(spacing).filter(tick => tick.starts_pass)
  for pass in picture.passes().filter(pass => pass.first_position >= picture.first()) {
    expect starts.any(tick => 0 <= pass.first_position - tick.x < spacing)
  }
}
