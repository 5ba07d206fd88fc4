import batview { Picture, Settings, Tick }

import ../helpers/basics { Note, UpTo50, earliest, latest, ms, play, score_of, tiny }
import ../plain/ticks { plain_ticks }

type Margin = Int where 0 <= it <= 2

test "ticks agree with the plain version as the picture scrolls" (
  notes: List<Note>,
  history: UpTo50,
  margin: Margin,
  back: UpTo50,
  width: UpTo50,
  spacing: UpTo50,
  pause: UpTo50,
  limit: UpTo50,
) {
  pass_limit = each(none, some(limit * 1ms))
  settings = Settings { ..tiny, history, margin: u32(margin), pause: pause * 1ms, pass_limit }
  var picture = Picture.new(settings, ms(0))
  for note in notes {
    play(edit picture, note.score())
    for left in [picture.end() - back, picture.first()] {
      view = picture.view(left, width)
      expect view.ticks(spacing) == plain_ticks(view, spacing)
    }
  }
}

// This looks for the harm itself, and knows only the times of the columns at full width.
test "no tick is lost to one where less time was skipped, unless a pass starts there" (
  notes: List<Note>,
  margin: Margin,
  spacing: UpTo50,
) {
  score = score_of(notes)
  width = tiny.gap_width * score.size + 1  // Nothing scrolls away.
  var picture = Picture.new(Settings { ..tiny, history: width, margin: u32(margin) }, ms(0))
  play(edit picture, score)
  view = picture.view(0, width)

  var skipped = List.filled(view.width, 0s), reached = ms(0)
  for x in 0..picture.end() {
    strip = picture.strip(x)
    if strip.kind is not :sound { continue }
    skipped[x] = strip.start - reached
    reached = strip.end
  }

  ticks = view.ticks(spacing)
  for x, time in skipped {
    if time > 0s {
      expect ticks.any(
        tick => (tick.x - x).abs() < spacing and (tick.starts_pass or skipped[tick.x] >= time)
      )
    }
  }
}

test "a pass loses its tick only to an earlier pass" (
  notes: List<Note>,
  pause: UpTo50,
  spacing: UpTo50,
) {
  var picture = Picture.new(Settings { ..tiny, history: 8192, pause: pause * 1ms }, ms(0))
  play(edit picture, score_of(notes))
  starts = picture.view(0, picture.end() + 1).ticks(spacing).filter(tick => tick.starts_pass)
  for pass in picture.passes().filter(pass => pass.first_position >= picture.first()) {
    expect starts.any(tick => 0 <= pass.first_position - tick.x < spacing)
  }
}

test "time resumes at a tick for as long as any of the gap is in the history" {
  var picture = Picture.new(Settings { ..tiny, history: 4 }, ms(0))
  play(edit picture, "#  ###")
  expect picture.first() == 2
  expect picture.latest(4).ticks(50) == [Tick { x: 1, time: ms(3), is_resumption: true }]

  play(edit picture, "#")
  expect picture.latest(4).ticks(50).is_empty()
}

test "a round time inside a column is ticked there, before 1970 too" {
  start = ms(each(-1000, 1000)) + 300us
  var picture = Picture.new(tiny, start)
  picture.push(start, start + 21ms, List.filled(3 * 7, u8(200)))
  expect picture.latest(7).ticks(3).map(tick => (tick.x, tick.time - start))
    == [(0, 0s), (3, 9700us), (6, 19_700us)]
}

test "a column that lasts from the earliest time to the latest has a tick and a ruler" {
  var picture = Picture.new(tiny, earliest)
  picture.push(earliest, latest - 1us, [200, 0, 0])
  picture.push(latest - 1us, latest, [200, 0, 0])
  view = picture.view(0, 80)
  expect view.ticks(each(1, 90))
    == [Tick { x: 0, time: earliest, is_resumption: true, starts_pass: true }]

  var rgba = List.filled(4 * 80 * batview.ruler_height, u8(0))
  view.draw_ruler(edit rgba, each(-14h, 14h))
}
