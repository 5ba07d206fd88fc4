import ./batview { Settings }
import ./helpers/basics { Note, UpTo50, ms, play, played, score_of, tiny }

test "a click gives the time and frequency of a call, a silence or a hole" {
  picture = played("#..........#   #")
  view = picture.latest(9)
  [pass] = picture.passes() else panic("the calls are less than a pause apart")
  expect view.locate(0, 0) == Spot {
    kind: :sound,
    start: ms(0),
    end: ms(1),
    low_hz: 2000.0,
    high_hz: 4000.0,
    level: 200,
    pass,
  }

  expect view.locate(each(2, 3), 1) == Spot {
    kind: :silence,
    start: ms(2),
    end: ms(10),
    low_hz: 1000.0,
    high_hz: 2000.0,
    level: 10,
    pass,
  }

  expect view.locate(7, 0) == Spot {
    kind: :missing,
    start: ms(12),
    end: ms(15),
    low_hz: 2000.0,
    high_hz: 4000.0,
    level: none,
    pass,
  }

  expect view.locate(8, 0)?.start == ms(15)
}

test "the newest column is at the right edge, with blank space before the first" {
  picture = played("###")
  view = picture.latest(5)
  expect view.locate(1, 0) is none
  expect view.locate(2, 0)?.start == ms(0) and view.locate(4, 0)?.start == ms(2)
}

test "a click is right after the buffer has wrapped, and finds nothing that scrolled away" {
  var picture = Picture.new(Settings { ..tiny, history: 8 }, ms(0))
  play(edit picture, "#..........".repeat(50) + "#")
  view = picture.view(picture.end() - 10, 12)
  expect view.locate(each(0, 1, 10, 11), 0) is none
  expect view.locate(4, 0)?.start == ms(539) and view.locate(9, 0)?.start == ms(550)
}

test "only a click inside the picture finds anything" (left: Int, x: Int, y: Int) {
  picture = played("######")
  is_inside = 0 <= x < 4 and -x <= left < 6 - x and 0 <= y < 2
  expect (picture.view(left, 4).locate(x, y) is not none) == is_inside
}

test "a frequency leads to the row that shows it" {
  picture = played("#")
  expect picture.row_of(3000.0) == 0 and picture.row_of(1500.0) == 1
}

test round_step_over {
  1us  => 1ms
  20ms => 20ms
  56ms => 100ms
  11s  => 30s
  31m  => 1h
  61m  => 2h
}

test "each step is a round time, and none is more than three times the one before" {
  for i, step in round_steps {
    expect [1s, 1m, 1h].first_where(unit => step < unit) is some(unit) and unit % step == 0s
    expect step < 1s or step % (if step < 1m { 1s } else { 1m }) == 0s
    if i > 0 { expect round_steps[i - 1] < step <= 3 * round_steps[i - 1] }
  }
}

fn ticks_of(view: View, spacing: Count) -> List<(Int, Int)> {
  view.ticks(spacing).map(tick => (tick.x, tick.time.ms()))
}

test "ticks fall on round times" {
  picture = played("#".repeat(38))
  expect ticks_of(picture.view(0, 38), 8) == [(0, 0), (10, 10), (20, 20), (30, 30)]
  expect ticks_of(picture.view(13, 20), 4) == [(2, 15), (7, 20), (12, 25), (17, 30)]
}

test "the time after a gap is marked, and a round time that would crowd it isn't" {
  picture = played("#".repeat(10) + ".".repeat(94) + "#".repeat(14))
  expect ticks_of(picture.view(0, 28), 5) == [(0, 0), (5, 5), (13, 103), (20, 110), (25, 115)]
  expect picture.view(0, 28).ticks(5).map(tick => tick.is_resumption)
    == [true, false, true, false, false]
}

test "of two gaps that are close together, the longer gets the tick" {
  picture = played("#" + ".".repeat(9) + "#" + ".".repeat(500) + "#")
  expect ticks_of(picture.view(1, 10), 10) == [(8, 510)]

  // The start of the pass comes before either, once it's in view.
  expect ticks_of(picture.view(0, 11), 10) == [(0, 0)]
}

test "a silence and a hole that touch count as one jump, in either order" {
  var picture = Picture.new(Settings { ..tiny, margin: 0 }, ms(0))
  jump = each(".".repeat(500) + " ", " ".repeat(494) + ".".repeat(7))
  play(edit picture, "#" + jump + "#" + ".".repeat(9) + "#")
  expect ticks_of(picture.view(1, 8), 10) == [(4, 502)]
}

test "a window with nothing at full width has no ticks" {
  picture = played(each("", "   "))
  expect picture.latest(10).ticks(1).is_empty()
}

test "ticks are apart, in order, and agree with a click" (
  notes: List<Note>,
  back: UpTo50,
  width: UpTo50,
  spacing: UpTo50,
) {
  picture = played(score_of(notes))
  view = picture.view(picture.end() - back, width)
  ticks = view.ticks(spacing)
  for i, tick in ticks {
    spot = try view.locate(tick.x, 0)
    expect spot.kind is :sound and spot.start <= tick.time < spot.end
    if i > 0 {
      expect tick.x - ticks[i - 1].x >= spacing and tick.time > ticks[i - 1].time
    }
  }

  // Wherever time jumps, there's a tick, or one too near to leave room for it.
  for x in 1..width {
    if view.locate(x, 0)?.kind == :sound
        and view.locate(x - 1, 0) is some(before)
        and before.kind is not :sound {
      expect ticks.any(
        tick => (tick.is_resumption or tick.starts_pass) and (tick.x - x).abs() < spacing
      )
    }
  }
}

test "every pixel has the color of what a click finds there" (
  notes: List<Note>,
  back: UpTo50,
  width: UpTo50,
  height: UpTo50,
) {
  var picture = Picture.new(Settings { ..tiny, height }, ms(0))
  play(edit picture, score_of(notes))
  view = picture.view(picture.end() - back, width)
  var rgba = List.filled(4 * width * height, u8(1))
  view.draw(edit rgba)
  for y in 0..height {
    for x in 0..width {
      expected = match view.locate(x, y) {
        none => colors.background
        some(Spot { kind: :sound, level: some(level), .. }) => colors.sound[level]
        some(Spot { kind: :silence, level: some(level), .. }) => colors.silence[level]
        else => colors.missing(view.left + x, y)
      }

      expect rgba.load_le32(4 * (y * width + x)) == expected
    }
  }
}

expect label_of(ms(83_107_250)) == "23:05:07.250"
expect label_of(ms(0) - 1us) == "23:59:59.999"

// Returns # for ink, = for a pass, ~ for a color of silence and ? for one of missing data.
fn mark_of(color: u32) -> Str {
  if color == colors.ink { return "#" }
  if color == colors.pass { return "=" }
  if color == colors.background { return " " }
  if colors.silence.has(color) { return "~" }
  if color == colors.missing(0, 0) or color == colors.missing(0, 4) { return "?" }
  panic("the ruler has a color that means nothing")
}

// Returns a ruler's rows, with a mark for each pixel.
fn ruler_sketch(view: View, utc_offset: Duration) -> List<Text> {
  var rgba = List.filled(4 * view.width * ruler_height, u8(1))
  view.draw_ruler(edit rgba, utc_offset)
  rgba.chunks(4 * view.width)
    .map(row => row.chunks(4).map(pixel => mark_of(pixel.load_le32(0))).join(""))
}

test "the ruler marks a gap, and labels the time after it in the local zone" {
  picture = played(" ".repeat(567) + "#")
  rows = ruler_sketch(picture.view(0, 77), 12h + 34m + 8s).map(row => Text(row.trim_end()))
  expect rows[0] == "??#" and rows[3] == "??#" and rows[4] == "  #" and rows[16] == ""
  expect rows[9..16] == [
    "  #    #    ###         ###     #         ###   ###        #####  ###  #####",
    "  #   ##   #   #       #   #   ##        #   # #   #       #     #   #     #",
    "  #    #       #   #       #  # #    #   #   # #   #       ####  #        #",
    "  #    #     ##          ##  #  #        #   #  ###            # ####    #",
    "  #    #    #              # #####       #   # #   #           # #   #   #",
    "  #    #   #       #   #   #    #    #   #   # #   #       #   # #   #   #",
    "  #   ###  #####        ###     #         ###   ###    #    ###   ###    #",
  ]
}

// Together with the test above, this draws every digit.
test "the ruler writes a 9 as a 9" {
  picture = played("#")
  rows = ruler_sketch(picture.view(0, 75), 19h + 9m + 59s + 989ms).map(row => Text(row.trim_end()))
  expect rows[9..16] == [
    "#    #    ###         ###   ###        #####  ###         ###   ###   ###",
    "#   ##   #   #       #   # #   #       #     #   #       #   # #   # #   #",
    "#    #   #   #   #   #   # #   #   #   ####  #   #       #   # #   # #   #",
    "#    #    ####       #   #  ####           #  ####        ####  ###   ####",
    "#    #       #       #   #     #           #     #           # #   #     #",
    "#    #   #   #   #   #   # #   #   #   #   # #   #       #   # #   # #   #",
    "#   ###   ###         ###   ###         ###   ###    #    ###   ###   ###",
  ]
}

test "the ruler's bar tells missing data from silence" {
  picture = played("#..........#   #")
  rows = ruler_sketch(picture.view(-1, 11), 0s)
  expect rows[..4].all(row => row == " # ~~  ??  ") and rows[4] == " #         "
}

test "the ruler's bar is under the gaps that a click finds, and its ticks are the view's" (
  notes: List<Note>,
  history: UpTo50,
  back: UpTo50,
  width: UpTo50,
) {
  var picture = Picture.new(Settings { ..tiny, history }, ms(0))
  play(edit picture, score_of(notes))
  view = picture.view(picture.end() - back, width)
  var rgba = List.filled(4 * width * ruler_height, u8(1))
  view.draw_ruler(edit rgba)
  ticks = view.ticks(label_spacing)
  for y in 0..bar_height {
    for x in 0..width {
      color = rgba.load_le32(4 * (y * width + x))
      match view.locate(x, 0)?.kind {
        some(:missing) => expect color == colors.missing(view.left + x, y)
        some(:silence) => expect mark_of(color) == "~"
        else => expect mark_of(color) == if ticks.any(tick => tick.x == x) { "#" } else { " " }
      }
    }
  }
}

test "a pass's line is three high, under just the columns where a click finds it, and hides nothing" (
  notes: List<Note>,
  history: UpTo50,
  pause: UpTo50,
  back: UpTo50,
  width: u8,
) {
  var picture = Picture.new(Settings { ..tiny, history, pause: pause * 1ms }, ms(0))
  play(edit picture, score_of(notes))
  view = picture.view(picture.end() - back, Int(width) + 1)
  rows = ruler_sketch(view, 0s)
  for x in 0..view.width {
    is_in_pass = view.locate(x, 0) is some(spot) and spot.pass is not none
    expect rows[pass_line_top..].map(row => row[x..x + 1]).join("")
      == if is_in_pass { "=== " } else { "    " }
  }

  expect pass_line_top >= label_top + glyph_height
  expect rows[..pass_line_top].all(row => not row.has('='))
}

test "a label ends before the next tick, however often time resumes" {
  var picture = Picture.new(Settings { ..tiny, history: 300 }, ms(0))
  play(edit picture, "# ".repeat(100))
  view = picture.latest(300)
  rows = ruler_sketch(view, 0s)
  lines = List.filled_by(300, x => x).filter(x => rows[bar_height][x] == '#')
  expect lines == [0, 90, 180, 270]
  for x in lines[1..] {
    expect rows[label_top..pass_line_top].all(row => row[x - 6..x].is_blank())
  }
}

test "a label that doesn't fit is left out, and its tick isn't" {
  picture = played("#")
  rows = ruler_sketch(picture.view(0, each(1, 40, 74)), 0s)
  expect rows[..16].all(row => row.trim_end() == "#")
}
