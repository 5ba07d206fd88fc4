import ./batview { Settings }
import ./helpers/basics { UpTo30, ms, play, played, tiny }
import ./helpers/random_nights { random_night, with_and_without }
import ./helpers/worked_nights { feeding, one_pass }

test "a click gives the time and frequency of a call, a silence or a hole" {
  picture = played("#..........#   #")
  view = picture.latest(9)
  [pass] = picture.passes() else panic("the calls are less than a pause apart")
  expect view.locate(0, 0) == Spot {
    kind: :sound,
    start: ms(0),
    end: ms(1),
    low_hz: 2000.0,
    high_hz: 4000.0,
    level: 200,
    pass,
  }

  expect view.locate(each(2, 3), 1) == Spot {
    kind: :silence,
    start: ms(2),
    end: ms(10),
    low_hz: 1000.0,
    high_hz: 2000.0,
    level: 10,
    pass,
  }

  expect view.locate(7, 0) == Spot {
    kind: :missing,
    start: ms(12),
    end: ms(15),
    low_hz: 2000.0,
    high_hz: 4000.0,
    level: none,
    pass,
  }

  expect view.locate(8, 0)?.start == ms(15)
}

test "the newest column is at the right edge, with blank space before the first" {
  picture = played("###")
  view = picture.latest(5)
  expect view.locate(1, 0) is none
  expect view.locate(2, 0)?.start == ms(0) and view.locate(4, 0)?.start == ms(2)
}

test "a click is right after the buffer has wrapped, and finds nothing that scrolled away" {
  var picture = Picture.new(Settings { ..tiny, history: 8 }, ms(0))
  play(edit picture, "#..........".repeat(50) + "#")
  view = picture.view(picture.end() - 10, 12)
  expect view.locate(each(0, 1, 10, 11), 0) is none
  expect view.locate(4, 0)?.start == ms(539) and view.locate(9, 0)?.start == ms(550)
}

test "only a click inside the picture finds anything" (left: Int, x: Int, y: Int) {
  picture = played("######")
  is_inside = 0 <= x < 4 and -x <= left < 6 - x and 0 <= y < 2
  expect (picture.view(left, 4).locate(x, y) is not none) == is_inside
}

test "a click gives the pass that it's in, on a folded silence too" {
  picture = one_pass()
  view = picture.view(0, 20)
  expect view.locate(7, 0)?.kind == :silence
  expect (try view.locate(each(4, 7, 10), 0)).pass == picture.passes()[0]
  expect (try view.locate(each(3, 11), 0)).pass is none
}

test "a click tells passes apart when they touch" {
  picture = feeding()
  view = picture.view(0, 54)
  expect (try view.locate(19, 0)).pass == picture.passes()[0]
  expect (try view.locate(20, 0)).pass == picture.passes()[1]
}

test "a click gives the pass whose time it's in" (
  seed: u32,
  pause: UpTo30,
  limit: UpTo30,
  history: u8,
) {
  (_, picture) = random_night(seed, pause, with_and_without(limit), Int(history) + 1)
  view = picture.latest(260)
  for x in 0..view.width {
    spot = view.locate(x, 0) else continue
    expect spot.pass
      == picture.passes().first_where(pass => pass.start < spot.end and spot.start < pass.end)
  }
}

test "a window has the passes that a click in it can find, wherever it is" (
  seed: u32,
  pause: UpTo30,
  limit: UpTo30,
  history: UpTo30,
  back: UpTo30,
  width: UpTo30,
) {
  (_, picture) = random_night(seed, pause, with_and_without(limit), history)
  for left in [picture.end() - back, picture.end(), Int.min_value(), Int.max_value()] {
    view = picture.view(left, width)
    var clicked = List<Pass>()
    for x in 0..width {
      if view.locate(x, 0) is some(spot) and spot.pass is some(pass) {
        _ = clicked.push_unique(pass)
      }
    }

    expect view.passes() == clicked
  }
}
