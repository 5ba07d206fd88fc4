import ./batview { Settings }
import ./helpers/basics { Note, UpTo50, defaults, ms, play, played, score_of, tiny, whole_of_time }
import ./helpers/worked_nights { feeding, one_pass }

fn ruler_bytes(view: View, utc_offset: Duration = 0s) -> List<u8> {
  var rgba = List.filled(4 * view.width * ruler_height, u8(1))
  view.draw_ruler(edit rgba, utc_offset)
  rgba
}

// Returns # for ink, = for a pass, ~ for a color of silence and ? for one of missing data.
fn mark_of(color: u32) -> Str {
  if color == colors.ink { return "#" }
  if color == colors.pass { return "=" }
  if color == colors.background { return " " }
  if colors.silence.has(color) { return "~" }
  if color == colors.missing(0, 0) or color == colors.missing(0, 4) { return "?" }
  panic("the ruler has a color that means nothing")
}

// Returns a ruler's rows, with a mark for each pixel.
fn ruler_sketch(view: View, utc_offset: Duration = 0s) -> List<Text> {
  ruler_bytes(view, utc_offset)
    .chunks(4 * view.width)
    .map(row => row.chunks(4).map(pixel => mark_of(pixel.load_le32(0))).join(""))
}

expect label_of(ms(83_107_250)) == "23:05:07.250"
expect label_of(ms(0) - 1us) == "23:59:59.999"

test "the ruler marks a gap, and labels the time after it in the local zone" {
  picture = played(" ".repeat(567) + "#")
  rows = ruler_sketch(picture.view(0, 77), 12h + 34m + 8s).map(row => Text(row.trim_end()))
  expect rows[0] == "??#" and rows[3] == "??#" and rows[4] == "  #" and rows[16] == ""
  expect rows[9..16] == [
    "  #    #    ###         ###     #         ###   ###        #####  ###  #####",
    "  #   ##   #   #       #   #   ##        #   # #   #       #     #   #     #",
    "  #    #       #   #       #  # #    #   #   # #   #       ####  #        #",
    "  #    #     ##          ##  #  #        #   #  ###            # ####    #",
    "  #    #    #              # #####       #   # #   #           # #   #   #",
    "  #    #   #       #   #   #    #    #   #   # #   #       #   # #   #   #",
    "  #   ###  #####        ###     #         ###   ###    #    ###   ###    #",
  ]
}

// Together with the test above, this draws every digit.
test "the ruler writes a 9 as a 9" {
  picture = played("#")
  rows = ruler_sketch(picture.view(0, 75), 19h + 9m + 59s + 989ms).map(row => Text(row.trim_end()))
  expect rows[9..16] == [
    "#    #    ###         ###   ###        #####  ###         ###   ###   ###",
    "#   ##   #   #       #   # #   #       #     #   #       #   # #   # #   #",
    "#    #   #   #   #   #   # #   #   #   ####  #   #       #   # #   # #   #",
    "#    #    ####       #   #  ####           #  ####        ####  ###   ####",
    "#    #       #       #   #     #           #     #           # #   #     #",
    "#    #   #   #   #   #   # #   #   #   #   # #   #       #   # #   # #   #",
    "#   ###   ###         ###   ###         ###   ###    #    ###   ###   ###",
  ]
}

fn ruler_of_call(start: Moment, utc_offset: Duration) -> List<u8> {
  var picture = Picture.new(defaults, start)
  picture.push(start, start + 1ms, [0, 200, 0, 0])
  ruler_bytes(picture.view(0, 80), utc_offset)
}

test "a zone that's behind UTC can put a label in the day before" {
  early = ruler_of_call(ms(0) + 2h + 250ms, -(3h + 30m))
  late = ruler_of_call(ms(0) + 22h + 30m + 250ms, 0s)
  expect early == late and ruler_of_call(ms(0) + 2h + 250ms, 0s) != late
}

test "a label ends before the next tick, however often time resumes" {
  var picture = Picture.new(Settings { ..tiny, history: 300 }, ms(0))
  play(edit picture, "# ".repeat(100))
  view = picture.latest(300)
  rows = ruler_sketch(view)
  lines = List.filled_by(300, x => x).filter(x => rows[bar_height][x] == '#')
  expect lines == [0, 90, 180, 270]
  for x in lines[1..] {
    expect rows[label_top..pass_line_top].all(row => row[x - 6..x].is_blank())
  }
}

test "a label that doesn't fit is left out, and its tick isn't" {
  picture = played("#")
  rows = ruler_sketch(picture.view(0, each(1, 40, 74)))
  expect rows[..16].all(row => row.trim_end() == "#")
}

test "a column that lasts from the earliest time to the latest has a ruler" {
  picture = whole_of_time()
  expect ruler_sketch(picture.view(0, 80), each(-14h, 14h))[0].trim_end() == "#"
}

test "the ruler's bar tells missing data from silence" {
  picture = played("#..........#   #")
  rows = ruler_sketch(picture.view(-1, 11))
  expect rows[..4].all(row => row == " # ~~  ??  ") and rows[4] == " #         "
}

test "the ruler's bar is under the gaps that a click finds, and its ticks are the view's" (
  notes: List<Note>,
  history: UpTo50,
  back: UpTo50,
  width: UpTo50,
) {
  var picture = Picture.new(Settings { ..tiny, history }, ms(0))
  play(edit picture, score_of(notes))
  view = picture.view(picture.end() - back, width)
  rgba = ruler_bytes(view)
  ticks = view.ticks(label_spacing)
  for y in 0..bar_height {
    for x in 0..width {
      color = rgba.load_le32(4 * (y * width + x))
      match view.locate(x, 0)?.kind {
        some(:missing) => expect color == colors.missing(view.left + x, y)
        some(:silence) => expect mark_of(color) == "~"
        else => expect mark_of(color) == if ticks.any(tick => tick.x == x) { "#" } else { " " }
      }
    }
  }
}

// Returns the positions that the ruler draws a pass's line under, and expects it to be three high.
fn underlined(view: View) -> List<Int> {
  rows = ruler_sketch(view).filter(row => row.has('='))
  expect rows == List.filled(3, rows[0])
  List.filled_by(view.width, x => view.left + x).filter(at => rows[0][at - view.left] == '=')
}

test "the ruler draws a line under a pass, even when its start is out of view" {
  picture = one_pass()
  expect underlined(picture.view(0, 100)) == [4, 5, 6, 7, 8, 9, 10]
  expect underlined(picture.view(6, 100)) == [6, 7, 8, 9, 10]
  expect underlined(picture.view(6, 2)) == [6, 7]
}

test "the lines of passes that touch are unbroken" {
  picture = feeding()
  expect underlined(picture.view(0, 54)) == List.filled_by(50, position => position)
}

test "a pass's line is three high, under just the columns where a click finds it, and hides nothing" (
  notes: List<Note>,
  history: UpTo50,
  pause: UpTo50,
  back: UpTo50,
  width: u8,
) {
  var picture = Picture.new(Settings { ..tiny, history, pause: pause * 1ms }, ms(0))
  play(edit picture, score_of(notes))
  view = picture.view(picture.end() - back, Int(width) + 1)
  rows = ruler_sketch(view)
  for x in 0..view.width {
    is_in_pass = view.locate(x, 0) is some(spot) and spot.pass is not none
    expect rows[pass_line_top..].map(row => row[x..x + 1]).join("")
      == if is_in_pass { "=== " } else { "    " }
  }

  expect pass_line_top >= label_top + glyph_height
  expect rows[..pass_line_top].all(row => not row.has('='))
}
