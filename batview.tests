import ./helpers/basics { defaults, earliest, latest, ms, play, played, sketch, tiny }

test "each column is painted with its highest frequencies at the top" {
  var picture = Picture.new(tiny, ms(0))
  picture.push(ms(0), ms(2), [101, 102, 103, 200, 150, 110])
  expect picture.column(0) == [103, 101] and picture.column(1) == [150, 200]
  expect picture.strip(1) == Strip { kind: :sound, start: ms(1), end: ms(2) }
}

test "columns that aren't whole microseconds still fill their batch" {
  var picture = Picture.new(tiny, ms(0))
  picture.push(ms(0), ms(2), List.filled(9, u8(200)))
  expect [0, 1, 2].map(position => picture.strip(position).end.micros()) == [666, 1333, 2000]
  expect picture.ledger.displayed == 2ms
}

test "old columns scroll away, and stay in the totals" {
  var picture = Picture.new(Settings { ..tiny, history: 3 }, ms(0))
  for i in 0..100 { picture.push(ms(i), ms(i + 1), [u8(100 + i), 0, 0]) }
  expect picture.first() == 97 and picture.end() == 100
  expect picture.column(97) == [0, 197] and picture.column(99) == [0, 199]
  expect picture.ledger.displayed == 100ms
}

test "time with no data is marked, before, between and after columns" {
  var picture = Picture.new(tiny, ms(0))
  picture.push(ms(5), ms(6), [200, 0, 0])
  picture.push(ms(6) + 1us, ms(7), [200, 0, 0])
  picture.mark_missing(ms(7))
  expect sketch(picture) == "??|??|"

  picture.mark_missing(ms(10))
  picture.push(ms(20), ms(21), [200, 0, 0])
  expect sketch(picture) == "??|??|??|"
  expect picture.strip(7) == Strip { kind: :missing, start: ms(7), end: ms(20) }
  expect picture.column(7) == [0, 0]
  expect picture.ledger.missing == 18_001us and picture.ledger.silent == 0s
  expect picture.ledger.displayed == 2999us and picture.ledger.elapsed() == 21ms
}

test "holes that follow each other make one gap, even if it's the only pixel column" {
  gap_width = each(1, 2)
  var picture = Picture.new(Settings { ..tiny, gap_width }, ms(0))
  play(edit picture, "   ")
  expect picture.end() == gap_width
  expect picture.strip(0) == Strip { kind: :missing, start: ms(0), end: ms(3) }
}

test "the earliest and latest possible times add up" {
  var picture = Picture.new(tiny, earliest)
  picture.push(earliest, latest, List.filled(3 * 32, u8(200)))
  expect picture.strip(16).start == ms(0) and picture.strip(31).end == latest
  expect picture.ledger.displayed.micros() == 1 << 60
}

test "input that's refused changes nothing" {
  var picture = Picture.new(tiny, ms(0))
  picture.push(ms(0), ms(5), [200, 0, 0])
  before = copy picture
  expect picture.push(ms(9), ms(10), []) fails :partial_column
  expect picture.push(ms(9), ms(10), [1, 2, 3, 4]) fails :partial_column
  expect picture.push(ms(9), ms(9), [1, 2, 3]) fails :too_brief
  expect picture.push(ms(9), ms(8), [1, 2, 3]) fails :too_brief
  expect picture.push(ms(9), ms(9) + 1us, [1, 2, 3, 4, 5, 6]) fails :too_brief
  expect picture.push(ms(4), ms(10), [1, 2, 3]) fails :overlaps(end) and end == ms(5)
  expect picture.mark_missing(ms(4)) fails :overlaps(end) and end == ms(5)

  // A Picture has no ==, since its ring has a field for proofs.
  expect (picture.settings, picture.ledger, picture.scale, picture.silence)
    == (before.settings, before.ledger, before.scale, before.silence)
  expect picture.passes() == before.passes() and picture.holes == before.holes
  expect picture.canvas == before.canvas and picture.bin_peaks == before.bin_peaks
  expect picture.ring.first == 0 and picture.end() == 1
  expect picture.strip(0) == before.strip(0) and picture.column(0) == before.column(0)
}

test "a batch with several faults is refused for its levels, then its length, then its start" {
  var picture = Picture.new(defaults, ms(0))
  picture.push(ms(0), ms(1000), [0, 0, 0, 0])
  expect picture.push(ms(500), ms(500), [0, 0, 0, 0, 0]) fails :partial_column
  expect picture.push(ms(500), ms(500), [0, 0, 0, 0]) fails :too_brief
  expect picture.push(ms(500), ms(600), [0, 0, 0, 0]) fails :overlaps(end) and end == ms(1000)
}

test "a batch that's dated a day late is believed, and can't be taken back" {
  var picture = Picture.new(tiny, ms(0))
  picture.push(ms(0), ms(1000), [200, 0, 0])

  // This is how README.md has a caller check first.
  start = ms(86_401_000)
  skipped = start - picture.ledger.end
  picture.push(start, start + 1s, [200, 0, 0])
  expect skipped == 86_400s and picture.ledger.missing == skipped

  before = copy picture
  expect picture.push(ms(2000), ms(3000), [200, 0, 0]) fails :overlaps(end)
    and end == ms(86_402_000)
  expect picture.ledger == before.ledger and picture.passes() == before.passes()
  expect sketch(picture) == "|??|"
}

test "a band that starts at 0 Hz is refused" {
  expect Picture.new(
    Settings { ..tiny, band: Band { ..tiny.band, low_hz: 0.0 } },
    ms(0),
  ) fails :bad_band
}

test "a pause has to be above zero" {
  expect Picture.new(Settings { ..tiny, pause: each(0s, -1us) }, ms(0)) fails :bad_pause
  expect Picture.new(Settings { ..tiny, pause: 1us }, ms(0)) succeeds
}

test "a limit has to be above zero" {
  expect Picture.new(Settings { ..tiny, pass_limit: each(0s, -1us) }, ms(0)) fails :bad_pass_limit
  expect Picture.new(Settings { ..tiny, pass_limit: 1us }, ms(0)) succeeds
}

test "a threshold of level 0 is refused" {
  expect Picture.new(Settings { ..tiny, threshold: 0 }, ms(0)) fails :bad_threshold
  expect Picture.new(Settings { ..tiny, threshold: each(1, 255) }, ms(0)) succeeds
}

test "a silence is folded once it's longer than fold_after" {
  expect sketch(played("#......#")) == "||||||||"
  expect sketch(played("#.......#")) == "||~~||"
  expect sketch(played("....................")) == "|~~|"

  picture = played("#..........#")
  expect picture.strip(2) == Strip { kind: :silence, start: ms(2), end: ms(10) }
  expect picture.ledger.displayed == 4ms and picture.ledger.silent == 8ms
}

test "one level at the threshold keeps its column, and one below it shows in the gap" {
  var levels = List.filled(3 * 1000, u8(5))
  levels[3 * 200] = 99
  levels[3 * 500 + 2] = 100
  var picture = Picture.new(tiny, ms(0))
  picture.push(ms(0), ms(1000), levels)
  expect sketch(picture) == "|~~|||~~|"
  expect picture.column(1) == [5, 99] and picture.column(6) == [5, 5]
  expect picture.column(4) == [100, 5] and picture.strip(4).start == ms(500)
}

test "a fold never reaches across missing data" {
  expect sketch(played("..... .....")) == "|||||??|||||"

  picture = played("........   ........")
  expect sketch(picture) == "|~~|??|~~|"
  expect picture.ledger.silent == 12ms and picture.ledger.missing == 3ms
  expect picture.ledger.displayed + picture.ledger.folded() == 19ms
}

test "a call that a silence pushed out of view comes back when it folds" {
  var picture = Picture.new(Settings { ..tiny, history: 5 }, ms(0))
  play(edit picture, "####......")
  expect picture.first() == 5
  play(edit picture, ".")
  expect picture.first() == 3 and picture.column(3) == [200, 10]
}

test "only the silence or hole at the end is unsettled" {
  expect played("").settled_end() == 0 and played("##").settled_end() == 2
  expect played("##...").settled_end() == 3 and played("##.........").settled_end() == 3
  expect played("##...  ").settled_end() == 5
}

fn columns_of(picture: Picture, from: Int, to: Int) -> List<(Strip, List<u8>)> {
  List.filled_by(to - from, i => (picture.strip(from + i), picture.column(from + i).list()))
}

test "saving the settled columns after each batch, as README.md says to, loses none" {
  settings = Settings { ..defaults, height: 4, history: 16, fold_after: 4, margin: 1, gap_width: 2 }
  var picture = Picture.new(settings, ms(0)), saved = List<(Strip, List<u8>)>()
  var whole = Picture.new(Settings { ..settings, history: 1000 }, ms(0))
  for second in 0..=18 {
    if second is 4 | 9 | 14 { continue }
    var levels = List.filled(10 * 4, u8(0))
    if second % 2 == 0 { levels[3 * 4 + 1] = 200 }
    start = Moment.from_seconds(second)
    picture.push(start, start + 1s, levels)
    whole.push(start, start + 1s, levels)

    expect saved.size >= picture.first()
    saved.append(columns_of(picture, saved.size, picture.settled_end()))
  }

  expect picture.end() == 60 and picture.first() == 44
  expect saved == columns_of(whole, 0, 57)
}

test "a fold that wouldn't save room is refused" {
  expect Picture.new(Settings { ..tiny, fold_after: 3 }, ms(0)) fails :folds_too_soon
  expect Picture.new(Settings { ..tiny, fold_after: 4 }, ms(0)) succeeds
}

fn refusal_of(settings: Settings) -> Text {
  _ = Picture.new(settings, ms(0)) catch e { return "{e}" }
  "accepted"
}

test "of several bad settings, the band is refused first, then the fold, pause, limit and threshold" {
  var settings = Settings {
    band: Band { ..defaults.band, low_hz: 0.0 },
    threshold: 0,
    fold_after: 19,
    pause: 0s,
    pass_limit: 0s,
  }

  expect refusal_of(settings) == "the band has to rise from above 0 Hz to a finite frequency"
  settings.band = defaults.band
  expect refusal_of(settings) == "{BadSettings.folds_too_soon}"
  settings.fold_after = 20
  expect refusal_of(settings) == "{BadSettings.bad_pause}"
  settings.pause = 1s
  expect refusal_of(settings) == "{BadSettings.bad_pass_limit}"
  settings.pass_limit = 5s
  expect refusal_of(settings) == "{BadSettings.bad_threshold}"
  settings.threshold = 100
  expect refusal_of(settings) == "accepted"
}

test "a refusal says what's wrong" {
  expect "{BadInput.partial_column}" == "the levels aren't one or more whole columns"
  expect "{BadInput.too_brief}" == "each column has to last at least a microsecond"
  expect "{BadInput.overlaps(ms(5))}" == "the picture already reaches 1970-01-01T00:00:00.005Z"
  expect "{BadSettings.folds_too_soon}"
    == "fold_after has to be at least gap_width plus two margins"
  expect "{BadSettings.bad_pause}" == "the pause has to be above zero"
  expect "{BadSettings.bad_pass_limit}" == "the pass limit has to be above zero"
  expect "{BadSettings.bad_threshold}"
    == "the threshold has to be above level 0, which every column reaches"
  expect "{BadThreshold.too_low}"
    == "the threshold has to be at least one level above the range's floor"
  expect "{BadThreshold.too_high}" == "the threshold is above the range's ceiling"
  expect "{BadThreshold.not_a_number}" == "the threshold isn't a number"
  expect "{BackwardPeriod {}}" == "the period ends before it starts"
}

test "the default settings are those in the README" {
  expect defaults
    == Settings { ..defaults, height: 256, history: 8192, fold_after: 200, margin: 8, gap_width: 4 }
  expect defaults.pause == 1s and defaults.pass_limit is none
}
