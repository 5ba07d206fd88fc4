// Paints a scrolling sound picture into a circular pixel buffer, and folds the silences between bat
// calls into narrow gaps.

pub module

part adding, promises, proofs/adding, survey

import ./band
import ./batch { Batch }
import ./count
import ./decibels
import ./holes { Holes }
import ./ledger
import ./painter { Painter }
import ./passes { PassList }
import ./peaks
import ./recording { Entry, Scene, is_below, missing_micros, recorded_micros }
import ./ring { Drawn, Ring, spliced }
import ./rows
import ./timeline
import ./view

pub type BadThreshold = decibels.BadThreshold
pub type Band = band.Band
pub type Count = count.Count
pub type DecibelRange = decibels.DecibelRange
pub type Kind = ring.Kind
pub type Ledger = ledger.Ledger
pub type NotANumber = decibels.NotANumber
pub type Pass = passes.Pass
pub type Row = rows.Row
pub type Spot = view.Spot
pub type Strip = ring.Strip
pub type Tick = view.Tick
pub type View = view.View

pub const ruler_height = view.ruler_height

pub data Settings {
  band: Band,
  threshold: u8,  // A column is quiet if all its levels are below this, which can't be 0.
  height: Count = 256,  // rows of pixels
  history: Count = 8192,  // how many of the newest pixel columns can be viewed
  fold_after: Count = 200,  // the most quiet columns in a row that are left at full width
  margin: u32 = 8,  // quiet columns that stay at full width on each side of a folded silence
  gap_width: Count = 4,  // pixel columns for each gap
  pause: Duration = 1s,  // This much time with no loud column ends a pass.
  pass_limit: Duration? = none,  // A pass takes no column that starts this long after it does.
}

pub type BadSettings = bad_band | folds_too_soon | bad_pause | bad_pass_limit | bad_threshold

BadSettings is Shown {
  fn text(self) -> Text {
    match self {
      :bad_band => "the band has to rise from above 0 Hz to a finite frequency"
      :folds_too_soon => "fold_after has to be at least gap_width plus two margins"
      :bad_pause => "the pause has to be above zero"
      :bad_pass_limit => "the pass limit has to be above zero"
      :bad_threshold => "the threshold has to be above level 0, which every column reaches"
    }
  }
}

// Why some input was refused.
pub type BadInput =
  | partial_column    // The levels aren't one or more whole columns.
  | too_brief         // The columns would last less than a microsecond each.
  | overlaps(Moment)  // The picture already reaches this later time.

BadInput is Shown {
  fn text(self) -> Text {
    match self {
      :partial_column => "the levels aren't one or more whole columns"
      :too_brief => "each column has to last at least a microsecond"
      :overlaps(end) => "the picture already reaches {end}"
    }
  }
}

// A pixel column is named by its position, which counts from 0 and doesn't change as the picture
// scrolls.
pub type Picture {
  pub readonly settings: Settings,
  pub readonly ledger: Ledger,
  painter: Painter,
  ring: Ring,
  silence: Silence,
  pass_list: PassList,
  holes: Holes,
  canvas: List<u8>,     // the pixel column that's being painted
  bin_peaks: List<u8>,  // the strongest level of each bin, in the columns that are being folded

  // Every column and hole that the picture has been given. This is only kept in proofs.
  recorded: ProofOnly<List<Entry>> = proof_only([]),
}
  claim @settings.threshold > 0
  claim @settings.fold_after >= @settings.gap_width + 2 * Int(@settings.margin)
  claim @painter.rows.size == @settings.height and @ring.height == @settings.height
  claim @painter.bin_count == @settings.band.bin_count and @bin_peaks.size == @painter.bin_count
  claim @canvas.size == @settings.height

  // The ring holds all of the history, and will still do so if the silence at the end is folded.
  claim @ring.first <= @first()
  claim @ring.first <= max(@silence.position - @settings.history, 0)
  claim @ring.capacity() == @settings.history + @settings.fold_after
  claim 0 <= @ring.end - @silence.position <= min(@silence.size, @settings.fold_after)

  // Each pixel column shows all that was recorded in its time, and nothing else.
  claim @scene().is_faithful()

  // The pixel columns run from the ledger's start to its end without a break.
  claim timeline.is_seamless(@ring.drawn, @ledger.start, @ledger.end)

  // The ledger's totals are those of the pixel columns, including any that have scrolled away.
  claim timeline.adds_up(@ring.drawn, @ledger, @settings.gap_width)

  // Holes that follow each other make one gap.
  claim every position in 1..@ring.end {
    if @ring.drawn[position - 1].strip.kind is :missing
        and @ring.drawn[position].strip.kind is :missing {
      timeline.continues_gap(@ring.drawn, position)
    }
  }

  // A picture ends in a call, a hole or a silence, which is at full width except for any one gap.
  claim if @ring.end > 0 and @ring.drawn[@ring.end - 1].strip.kind is :missing {
    timeline.is_gap(@ring.drawn, @ring.end - @settings.gap_width, @settings.gap_width, :missing)
  }
  claim @silence.position == 0 or @ring.drawn[@silence.position - 1].strip.kind is not :silence
  claim if @is_folded() {
    timeline.is_gap(@ring.drawn, @gap_from(), @settings.gap_width, :silence)
  } else {
    @ring.end == @silence.position + @silence.size
  }
  claim every position in @silence.position..@ring.end {
    @ring.drawn[position].strip.kind is :sound
      or (@is_folded() and @gap_from() <= position < @gap_from() + @settings.gap_width)
  }

  // Nothing loud is in a folded silence, or among the columns that may yet be folded.
  claim every position in @ring.first..@ring.end {
    if @ring.drawn[position].strip.kind is :silence or position >= @silence.position {
      is_below(@ring.drawn[position].pixels, @settings.threshold)
    }
  }

  // The passes are up to date, and no fold or hole can move them.
  claim @pass_list.end == @ledger.end and @pass_list.pause == @settings.pause
  claim @pass_list.limit == @settings.pass_limit
  claim passes.are_placed(@pass_list.all, @ring.drawn, @silence.position)

  // Every loud column is in a pass, within its limit, and every pass begins and ends with one.
  claim passes.are_of(@pass_list.all, @recorded, @settings.threshold, @settings.pass_limit)

  // The holes are those of the recording, and add up to the ledger's missing time.
  claim @holes.are_of(@recorded) and @holes.end_by(@ledger.end)
  claim every time: Moment {
    if time >= @ledger.end {
      missing_micros(@holes.entries(), time) == @ledger.missing.micros()
    }
  }

  // The settings and the rows never change, and nor does a column that has settled.
  claim every method {
    identical(@settings, old @settings) and identical(@painter.rows, old @painter.rows)
  }
  claim every method {
    (old self).settled_end() <= @settled_end() and every position in 0..(old self).settled_end() {
      @ring.drawn[position] == (old @ring.drawn)[position]
    }
  }

  // A pass that's no longer open never changes or disappears.
  claim every method { @pass_list.keeps_closed_of((old self).pass_list) }

// Returns where the gap of the silence at the end is, or would be.
spec fn Picture.gap_from(self) -> Int { @silence.position + @settings.margin }

spec fn Picture.is_folded(self) -> Bool {
  @gap_from() < @ring.drawn.size and @ring.drawn[@gap_from()].strip.kind is :silence
}

spec fn Picture.scene(self) -> Scene {
  Scene {
    start: @ledger.start,
    end: @ledger.end,
    drawn: @ring.drawn,
    entries: @recorded,
    rows: @painter.rows,
    threshold: @settings.threshold,
  }
}

// The run of quiet columns that the picture ends in, which may be empty.
data Silence { position: Size, size: Int = 0 }

// Makes an empty picture of a recording that begins at start.
pub fn Picture.new(settings: Settings, start: Moment) -> Picture fails BadSettings {
  claim succeeds
    == (settings.band.is_valid()
      and settings.fold_after >= settings.gap_width + 2 * settings.margin
      and settings.pause > 0s
      and not (settings.pass_limit is some(limit) and limit <= 0s)
      and settings.threshold > 0)
  claim if succeeds {
    identical(result.settings, settings)
      and result.recorded.size == 0
      and result.ledger.start == start
      and result.ledger.end == start
  }

  if not settings.band.is_valid() { fail :bad_band }

  // Otherwise a fold could make a silence wider.
  if settings.fold_after < settings.gap_width + 2 * Int(settings.margin) { fail :folds_too_soon }
  if settings.pause <= 0s { fail :bad_pause }
  if settings.pass_limit is some(limit) and limit <= 0s { fail :bad_pass_limit }
  if settings.threshold == 0 { fail :bad_threshold }

  // A silence is shown at full width until it's long enough to fold, and then the picture shrinks.
  // The spare columns keep the history that comes back into view.
  capacity = settings.history + settings.fold_after
  Picture {
    settings,
    ledger: Ledger.new(start),
    painter: Painter.new(settings.band, settings.height),
    ring: Ring.new(capacity, settings.height),
    silence: Silence { position: 0 },
    pass_list: PassList.new(settings.pause, settings.pass_limit, start),
    holes: Holes.new(),
    canvas: List.filled(settings.height, u8(0)),
    bin_peaks: List.filled(settings.band.bin_count, u8(0)),
  }
}

// Returns the position of the oldest pixel column that can be viewed.
pub fn Picture.first(self) -> Int {
  claim result >= 0 and @end() - result == min(@settings.history, @end())

  max(@ring.end - @settings.history, 0)
}

// Returns the position after the newest pixel column.
pub fn Picture.end(self) -> Int { @ring.end }

// Returns the position before which no pixel column will change. The later ones belong to a silence
// or a hole that may still grow.
pub fn Picture.settled_end(self) -> Int {
  claim never panics
  claim 0 <= result <= @end() and @end() - result <= @settings.fold_after

  if @ends_in_hole() { return @ring.end - @settings.gap_width }
  @silence.position + min(@silence.size, @settings.margin)
}

// Returns the kind and time of a pixel column. All the columns of one gap have the same strip.
pub fn Picture.strip(self, position: Int) -> Strip {
  require @first() <= position < @end()
  claim never panics
  claim result == @ring.drawn[position].strip and result.start < result.end

  @ring.strip(position)
}

// Returns a pixel column's levels from the top down, straight from the buffer.
pub fn Picture.column(self, position: Int) -> [u8] {
  require @first() <= position < @end()
  claim never panics
  claim result == @ring.drawn[position].pixels and result.size == @settings.height

  @ring.column(position)
}

// Returns the position of the pixel column that covers a time, which for a gap is its first that's
// still in the history. It returns none if the time is outside the recording, or has scrolled away.
pub fn Picture.position_at(self, time: Moment) -> Int? {
  claim (result is not none)
    == any position in @first()..@end() { @strip(position).start <= time < @strip(position).end }
  claim if result is some(position) {
    @first() <= position < @end()
      and @strip(position).start <= time < @strip(position).end
      and every earlier in @first()..position { @strip(earlier).end <= time }
  }

  proof timeline.is_in_order(@ring.drawn, @ledger.start, @ledger.end)
  var low = @first(), high = @end()
  while low < high {
    invariant every position in 0..@end() {
      (position < @first() or position >= low or @ring.drawn[position].strip.end <= time)
        and (position < high or time < @ring.drawn[position].strip.end)
    }

    middle = low + (high - low) / 2
    if @strip(middle).end <= time { low = middle + 1 } else { high = middle }
  }

  if low < @end() and @strip(low).start <= time { low } else { none }
}

// Returns the frequencies of each row of pixels, from the top down.
pub fn Picture.rows(self) -> [Row] { @painter.rows }

// Returns the y at which a frequency is shown, or none if it's outside the band.
pub fn Picture.row_of(self, hz: F64) -> Int? { rows.row_of(@painter.rows, hz) }

// Returns a window whose left edge is at the given position.
pub fn Picture.view(self, left: Int, width: Count) -> View { View { picture: self, left, width } }

// Returns a window with the newest pixel column at its right edge.
pub fn Picture.latest(self, width: Count) -> View { @view(@end() - width, width) }
