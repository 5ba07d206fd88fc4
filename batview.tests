import ./helpers/basics { defaults, ms, tiny }

test "a band that starts at 0 Hz is refused" {
  expect Picture.new(
    Settings { ..tiny, band: Band { ..tiny.band, low_hz: 0.0 } },
    ms(0),
  ) fails :bad_band
}

test "a pause has to be above zero" {
  expect Picture.new(Settings { ..tiny, pause: each(0s, -1us) }, ms(0)) fails :bad_pause
  expect Picture.new(Settings { ..tiny, pause: 1us }, ms(0)) succeeds
}

test "a limit has to be above zero" {
  expect Picture.new(Settings { ..tiny, pass_limit: each(0s, -1us) }, ms(0)) fails :bad_pass_limit
  expect Picture.new(Settings { ..tiny, pass_limit: 1us }, ms(0)) succeeds
}

test "a threshold of level 0 is refused" {
  expect Picture.new(Settings { ..tiny, threshold: 0 }, ms(0)) fails :bad_threshold
  expect Picture.new(Settings { ..tiny, threshold: each(1, 255) }, ms(0)) succeeds
}

test "a fold that wouldn't save room is refused" {
  expect Picture.new(Settings { ..tiny, fold_after: 3 }, ms(0)) fails :folds_too_soon
  expect Picture.new(Settings { ..tiny, fold_after: 4 }, ms(0)) succeeds
}

fn refusal_of(settings: Settings) -> Text {
  _ = Picture.new(settings, ms(0)) catch e { return "{e}" }
  "accepted"
}

test "of several bad settings, the band is refused first, then the fold, pause, limit and threshold" {
  var settings = Settings {
    band: Band { ..defaults.band, low_hz: 0.0 },
    threshold: 0,
    fold_after: 19,
    pause: 0s,
    pass_limit: 0s,
  }

  expect refusal_of(settings) == "the band has to rise from above 0 Hz to a finite frequency"
  settings.band = defaults.band
  expect refusal_of(settings) == "{BadSettings.folds_too_soon}"
  settings.fold_after = 20
  expect refusal_of(settings) == "{BadSettings.bad_pause}"
  settings.pause = 1s
  expect refusal_of(settings) == "{BadSettings.bad_pass_limit}"
  settings.pass_limit = 5s
  expect refusal_of(settings) == "{BadSettings.bad_threshold}"
  settings.threshold = 100
  expect refusal_of(settings) == "accepted"
}

test "a refusal says what's wrong" {
  expect "{BadInput.partial_column}" == "the levels aren't one or more whole columns"
  expect "{BadInput.too_brief}" == "each column has to last at least a microsecond"
  expect "{BadInput.overlaps(ms(5))}" == "the picture already reaches 1970-01-01T00:00:00.005Z"
  expect "{BadSettings.folds_too_soon}"
    == "fold_after has to be at least gap_width plus two margins"
  expect "{BadSettings.bad_pause}" == "the pause has to be above zero"
  expect "{BadSettings.bad_pass_limit}" == "the pass limit has to be above zero"
  expect "{BadSettings.bad_threshold}"
    == "the threshold has to be above level 0, which every column reaches"
  expect "{BadThreshold.too_low}"
    == "the threshold has to be at least one level above the range's floor"
  expect "{BadThreshold.too_high}" == "the threshold is above the range's ceiling"
  expect "{BadThreshold.not_a_number}" == "the threshold isn't a number"
  expect "{BackwardPeriod {}}" == "the period ends before it starts"
}

test "the default settings are those in the README" {
  expect defaults
    == Settings { ..defaults, height: 256, history: 8192, fold_after: 200, margin: 8, gap_width: 4 }
  expect defaults.pause == 1s and defaults.pass_limit is none
}
