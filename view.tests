import ./batview { Settings }
import ./helpers { ms, play, played, tiny }

test "a click gives the time and frequency of a call, a silence or a hole" {
  picture = played("#..........#   #")
  view = picture.latest(9)
  expect view.locate(0, 0)
    == Spot { kind: :sound, start: ms(0), end: ms(1), low_hz: 2000.0, high_hz: 4000.0, level: 200 }
  expect view.locate(each(2, 3), 1) == Spot {
    kind: :silence,
    start: ms(2),
    end: ms(10),
    low_hz: 1000.0,
    high_hz: 2000.0,
    level: 10,
  }

  expect view.locate(7, 0) == Spot {
    kind: :missing,
    start: ms(12),
    end: ms(15),
    low_hz: 2000.0,
    high_hz: 4000.0,
    level: none,
  }

  expect view.locate(8, 0)?.start == ms(15)
}

test "the newest column is at the right edge, with blank space before the first" {
  picture = played("###")
  view = picture.latest(5)
  expect view.locate(1, 0) is none
  expect view.locate(2, 0)?.start == ms(0) and view.locate(4, 0)?.start == ms(2)
}

test "a click is right after the buffer has wrapped, and finds nothing that scrolled away" {
  var picture = Picture.new(Settings { ..tiny, history: 8 }, ms(0))
  play(edit picture, "#..........".repeat(50) + "#")
  view = picture.view(picture.end() - 10, 12)
  expect view.locate(each(0, 1, 10, 11), 0) is none
  expect view.locate(4, 0)?.start == ms(539) and view.locate(9, 0)?.start == ms(550)
}

test "only a click inside the picture finds anything" (left: Int, x: Int, y: Int) {
  picture = played("######")
  is_inside = 0 <= x < 4 and -x <= left < 6 - x and 0 <= y < 2
  expect (picture.view(left, 4).locate(x, y) is not none) == is_inside
}

test "a frequency leads to the row that shows it" {
  picture = played("#")
  expect picture.row_of(3000.0) == 0 and picture.row_of(1500.0) == 1
}
