// Paints a scrolling sound picture into a circular pixel buffer, and folds the silences between bat
// calls into narrow gaps.

pub module

part promises, survey

import ./batch { Batch }
import ./decibels
import ./holes { Holes }
import ./ledger
import ./passes { PassList }
import ./peaks
import ./recording { Entry, Scene, is_below, missing_before, recorded_before }
import ./ring { Drawn, Ring }
import ./scale { Scale }
import ./timeline
import ./view

pub type BadThreshold = decibels.BadThreshold
pub type Band = scale.Band
pub type Count = scale.Count
pub type DecibelRange = decibels.DecibelRange
pub type Kind = ring.Kind
pub type Ledger = ledger.Ledger
pub type NotANumber = decibels.NotANumber
pub type Pass = passes.Pass
pub type Row = scale.Row
pub type Spot = view.Spot
pub type Strip = ring.Strip
pub type Tick = view.Tick
pub type View = view.View

pub const ruler_height = view.ruler_height

pub data Settings {
  band: Band,
  threshold: u8,  // A column is quiet if all its levels are below this, which can't be 0.
  height: Count = 256,  // rows of pixels
  history: Count = 8192,  // how many of the newest pixel columns can be viewed
  fold_after: Count = 200,  // the most quiet columns in a row that are left at full width
  margin: u32 = 8,  // quiet columns that stay at full width on each side of a folded silence
  gap_width: Count = 4,  // pixel columns for each gap
  pause: Duration = 1s,  // This much time with no loud column ends a pass.
  pass_limit: Duration? = none,  // A pass takes no column that starts this long after it does.
}

pub type BadSettings = bad_band | folds_too_soon | bad_pause | bad_pass_limit | bad_threshold

BadSettings is Shown {
  fn text(self) -> Text {
    match self {
      :bad_band => "the band has to rise from above 0 Hz to a finite frequency"
      :folds_too_soon => "fold_after has to be at least gap_width plus two margins"
      :bad_pause => "the pause has to be above zero"
      :bad_pass_limit => "the pass limit has to be above zero"
      :bad_threshold => "the threshold has to be above level 0, which every column reaches"
    }
  }
}

// Why some input was refused.
pub type BadInput =
  | partial_column    // The levels aren't one or more whole columns.
  | too_brief         // The columns would last less than a microsecond each.
  | overlaps(Moment)  // The picture already reaches this later time.

BadInput is Shown {
  fn text(self) -> Text {
    match self {
      :partial_column => "the levels aren't one or more whole columns"
      :too_brief => "each column has to last at least a microsecond"
      :overlaps(end) => "the picture already reaches {end}"
    }
  }
}

// A pixel column is named by its position, which counts from 0 and doesn't change as the picture
// scrolls.
pub type Picture {
  pub readonly settings: Settings,
  pub readonly ledger: Ledger,
  scale: Scale,
  ring: Ring,
  silence: Silence,
  pass_list: PassList,
  holes: Holes,
  canvas: List<u8>,     // the pixel column that's being painted
  bin_peaks: List<u8>,  // the strongest level of each bin, in the columns that are being folded

  // Every column and hole that the picture has been given. This is only kept in proofs.
  recorded: ProofOnly<List<Entry>> = proof_only([]),
}
  claim @settings.threshold > 0
  claim @settings.fold_after >= @settings.gap_width + 2 * Int(@settings.margin)
  claim @scale.rows.size == @settings.height and @ring.height == @settings.height
  claim @scale.bin_count == @settings.band.bin_count and @bin_peaks.size == @scale.bin_count
  claim @canvas.size == @settings.height

  // The ring holds all of the history, and will still do so if the silence at the end is folded.
  claim @ring.first <= @first()
  claim @ring.first <= max(@silence.position - @settings.history, 0)
  claim @ring.capacity() == @settings.history + @settings.fold_after
  claim 0 <= @ring.end - @silence.position <= min(@silence.size, @settings.fold_after)

  // Each pixel column shows all that was recorded in its time, and nothing else.
  claim @scene().is_faithful()

  // The pixel columns run from the ledger's start to its end without a break.
  claim timeline.is_seamless(@ring.drawn, @ledger.start, @ledger.end)

  // The ledger's totals are those of the pixel columns, including any that have scrolled away.
  claim timeline.adds_up(@ring.drawn, @ledger, @settings.gap_width)

  // Holes that follow each other make one gap.
  claim every position in 1..@ring.end {
    if @ring.drawn[position - 1].strip.kind is :missing
        and @ring.drawn[position].strip.kind is :missing {
      timeline.continues_gap(@ring.drawn, position)
    }
  }

  // A picture ends in a call, a hole or a silence, which is at full width except for any one gap.
  claim if @ring.end > 0 and @ring.drawn[@ring.end - 1].strip.kind is :missing {
    timeline.is_gap(@ring.drawn, @ring.end - @settings.gap_width, @settings.gap_width, :missing)
  }
  claim @silence.position == 0 or @ring.drawn[@silence.position - 1].strip.kind is not :silence
  claim if @is_folded() {
    timeline.is_gap(@ring.drawn, @gap_from(), @settings.gap_width, :silence)
  } else {
    @ring.end == @silence.position + @silence.size
  }
  claim every position in @silence.position..@ring.end {
    @ring.drawn[position].strip.kind is :sound
      or (@is_folded() and @gap_from() <= position < @gap_from() + @settings.gap_width)
  }

  // Nothing loud is in a folded silence, or among the columns that may yet be folded.
  claim every position in @ring.first..@ring.end {
    if @ring.strip(position).kind is :silence or position >= @silence.position {
      is_below(@ring.column(position), @settings.threshold)
    }
  }

  // The passes are up to date, and no fold or hole can move them.
  claim @pass_list.end == @ledger.end and @pass_list.pause == @settings.pause
  claim @pass_list.limit == @settings.pass_limit
  claim passes.are_placed(@pass_list.all, @ring.drawn, @silence.position)

  // Every loud column is in a pass, within its limit, and every pass begins and ends with one.
  claim passes.are_of(@pass_list.all, @recorded, @settings.threshold, @settings.pass_limit)

  // The holes are those of the recording, and add up to the ledger's missing time.
  claim @holes.are_of(@recorded) and @holes.end_by(@ledger.end)
  claim every time: Moment {
    if time >= @ledger.end { @holes.total_before(time) == @ledger.missing.micros() }
  }

  // The settings and the rows never change, and nor does a column that has settled.
  claim every method {
    identical(@settings, old @settings) and identical(@scale.rows, old @scale.rows)
  }
  claim every method { @keeps_settled_of(old self) }

  // A pass that's no longer open never changes or disappears.
  claim every method { @pass_list.keeps_closed_of((old self).pass_list) }

spec fn Picture.keeps_settled_of(self, before: Picture) -> Bool {
  before.settled_end() <= @settled_end() and every position in 0..before.settled_end() {
    @ring.drawn[position] == before.ring.drawn[position]
  }
}

// Returns where the gap of the silence at the end is, or would be.
spec fn Picture.gap_from(self) -> Int { @silence.position + @settings.margin }

spec fn Picture.is_folded(self) -> Bool {
  @gap_from() < @ring.drawn.size and @ring.drawn[@gap_from()].strip.kind is :silence
}

spec fn Picture.scene(self) -> Scene {
  Scene {
    start: @ledger.start,
    end: @ledger.end,
    drawn: @ring.drawn,
    entries: @recorded,
    rows: @scale.rows,
    threshold: @settings.threshold,
  }
}

// The run of quiet columns that the picture ends in, which may be empty.
data Silence { position: Size, size: Int = 0 }

// Makes an empty picture of a recording that begins at start.
pub fn Picture.new(settings: Settings, start: Moment) -> Picture fails BadSettings {
  claim succeeds
    == (settings.band.is_valid()
      and settings.fold_after >= settings.gap_width + 2 * settings.margin
      and settings.pause > 0s
      and not (settings.pass_limit is some(limit) and limit <= 0s)
      and settings.threshold > 0)
  claim if succeeds {
    identical(result.settings, settings)
      and result.recorded.size == 0
      and result.ledger.start == start
      and result.ledger.end == start
  }

  if not settings.band.is_valid() { fail :bad_band }

  // Otherwise a fold could make a silence wider.
  if settings.fold_after < settings.gap_width + 2 * Int(settings.margin) { fail :folds_too_soon }
  if settings.pause <= 0s { fail :bad_pause }
  if settings.pass_limit is some(limit) and limit <= 0s { fail :bad_pass_limit }
  if settings.threshold == 0 { fail :bad_threshold }

  // A silence is shown at full width until it's long enough to fold, and then the picture shrinks.
  // The spare columns keep the history that comes back into view.
  capacity = settings.history + settings.fold_after
  Picture {
    settings,
    ledger: Ledger.new(start),
    scale: Scale.new(settings.band, settings.height),
    ring: Ring.new(capacity, settings.height),
    silence: Silence { position: 0 },
    pass_list: PassList.new(settings.pause, settings.pass_limit, start),
    holes: Holes.new(),
    canvas: List.filled(settings.height, u8(0)),
    bin_peaks: List.filled(settings.band.bin_count, u8(0)),
  }
}

// Returns the position of the oldest pixel column that can be viewed.
pub fn Picture.first(self) -> Int {
  claim result >= 0 and @end() - result == min(@settings.history, @end())

  max(@ring.end - @settings.history, 0)
}

// Returns the position after the newest pixel column.
pub fn Picture.end(self) -> Int { @ring.end }

// Returns the position before which no pixel column will change. The later ones belong to a silence
// or a hole that may still grow.
pub fn Picture.settled_end(self) -> Int {
  claim never panics
  claim 0 <= result <= @end() and @end() - result <= @settings.fold_after

  if @ends_in_hole() { return @ring.end - @settings.gap_width }
  @silence.position + min(@silence.size, @settings.margin)
}

// Returns the kind and time of a pixel column. All the columns of one gap have the same strip.
pub fn Picture.strip(self, position: Int) -> Strip {
  require @first() <= position < @end()
  claim never panics
  claim result == @ring.drawn[position].strip and result.start < result.end

  @ring.strip(position)
}

// Returns a pixel column's levels from the top down, straight from the buffer.
pub fn Picture.column(self, position: Int) -> [u8] {
  require @first() <= position < @end()
  claim never panics
  claim result == @ring.drawn[position].pixels and result.size == @settings.height

  @ring.column(position)
}

// Returns the position of the pixel column that covers a time, which for a gap is its first that's
// still in the history. It returns none if the time is outside the recording, or has scrolled away.
pub fn Picture.position_at(self, time: Moment) -> Int? {
  claim (result is not none)
    == any position in @first()..@end() { @strip(position).start <= time < @strip(position).end }
  claim if result is some(position) {
    @first() <= position < @end()
      and @strip(position).start <= time < @strip(position).end
      and every earlier in @first()..position { @strip(earlier).end <= time }
  }

  proof timeline.is_in_order(@ring.drawn, @ledger.start, @ledger.end)
  var low = @first(), high = @end()
  while low < high {
    invariant every position in 0..@end() {
      (position < @first() or position >= low or @ring.drawn[position].strip.end <= time)
        and (position < high or time < @ring.drawn[position].strip.end)
    }

    middle = low + (high - low) / 2
    if @strip(middle).end <= time { low = middle + 1 } else { high = middle }
  }

  if low < @end() and @strip(low).start <= time { low } else { none }
}

// Returns the frequencies of each row of pixels, from the top down.
pub fn Picture.rows(self) -> [Row] { @scale.rows }

// Returns the y at which a frequency is shown, or none if it's outside the band.
pub fn Picture.row_of(self, hz: F64) -> Int? { @scale.row_of(hz) }

// Returns a window whose left edge is at the given position.
pub fn Picture.view(self, left: Int, width: Count) -> View { View { picture: self, left, width } }

// Returns a window with the newest pixel column at its right edge.
pub fn Picture.latest(self, width: Count) -> View { @view(@end() - width, width) }

// Adds one or more columns of the recording, which share the time from start to end equally. Each
// has a level for every bin of the band, lowest first. Any time between the picture's end and start
// is marked as missing, however long it is, and that can't be taken back.
pub fn Picture.push(edit self, start: Moment, end: Moment, levels: [u8]) fails BadInput {
  spec count = levels.size / (old @settings).band.bin_count
  claim succeeds
    == (count >= 1
      and levels.size == count * @settings.band.bin_count
      and start >= old @ledger.end
      and (end - start).micros() >= count)

  claim if fails { identical(self, old self) }
  claim if fails :overlaps(reached) { reached == @ledger.end }

  claim if succeeds {
    @recorded
      == old @recorded
        + recording.hole(old @ledger.end, start)
        + recording.columns(start, end, levels, @settings.band.bin_count)
  }

  // The hole before the columns is all counted as missing, and none of their own time is.
  claim if succeeds { @ledger.end == end and @ledger.start == old @ledger.start }
  claim if succeeds {
    @ledger.missing == old @ledger.missing + (start - old @ledger.end)
  }

  bin_count = @settings.band.bin_count
  if levels.is_empty() or levels.size % bin_count != 0 { fail :partial_column }
  size = levels.size / bin_count
  if (end - start).micros() < size { fail :too_brief }
  @mark_missing(start)

  batch = Batch { start, end, levels, bin_count, size }
  spec recorded = @recorded
  var index = 0
  while index < batch.size {
    invariant @ledger.end == batch.time_of(index)
    invariant @recorded == recorded + batch.entries()[..index]
    decreases batch.size - index

    quiet_count =
      peaks.quiet_prefix(batch.columns(index, batch.size), @settings.threshold) / bin_count
    if quiet_count > 0 { @add_quiet(batch, index, index + quiet_count) }
    index += quiet_count
    if index == batch.size { break }

    @display_column(batch, index, is_call: true)
    index += 1
  }
}

// Records that there's no data from the picture's end until the given time, as when a recorder has
// stopped before dawn.
pub fn Picture.mark_missing(edit self, until: Moment) fails BadInput {
  claim fails == (until < old @ledger.end)
  claim if fails { identical(self, old self) }
  claim if fails :overlaps(reached) { reached == @ledger.end }
  claim if succeeds {
    @recorded == old @recorded + recording.hole(old @ledger.end, until)
  }

  claim if succeeds { @ledger.end == until and @ledger.start == old @ledger.start }
  claim @ledger.displayed == old @ledger.displayed and @ledger.silent == old @ledger.silent

  if until < @ledger.end { fail :overlaps(@ledger.end) }
  if until == @ledger.end { return }

  // A hole that follows another only lengthens it.
  position = @ring.end - if @ends_in_hole() { @settings.gap_width } else { 0 }
  strip = Strip { kind: :missing, start: @time_at(position), end: until }
  @canvas.fill(0)
  @ring.splice(position, @ring.end, strip, @canvas, @settings.gap_width)
  @holes.add(@ledger.end, until)
  @ledger.advance(:missing, until)
  @pass_list.add_hole(until)
  @silence = Silence { position: @ring.end }

  @recorded = proof_only(@recorded + recording.hole(old @ledger.end, until))
  proof {
    spec gap = Drawn { strip, pixels: @canvas }
    recording.add_hole((old self).scene(), gap, position, @settings.gap_width)
    timeline.add_hole(old @ring.drawn, old @ledger, @ledger, gap, position, @settings.gap_width)
    @holes.add_missing(old @holes, old @recorded, old @ledger.end, until)
    spec later = recording.hole(old @ledger.end, until)
    passes.add_quiet(
      @pass_list.all,
      old @pass_list.all,
      old @recorded,
      later,
      @settings.threshold,
      @settings.pass_limit,
    )
  }
}

fn Picture.ends_in_hole(self) -> Bool {
  @ring.end > 0 and @ring.strip(@ring.end - 1).kind is :missing
}

// Adds one of the batch's columns at full width. If it's a call, no silence can start until after
// it.
fn Picture.display_column(edit self, batch: Batch, index: Int, is_call: Bool = false) {
  require 0 <= index < batch.size
  proved require @is_up_to(batch, index)
  proved require is_call != batch.is_quiet(index, index + 1, @settings.threshold)
  proved require is_call or @has_room_for(1)
  claim @ledger.end == batch.time_of(index + 1) and @ring.end == old @ring.end + 1
  claim @recorded == old @recorded + [batch.entries()[index]]
  claim @ledger.missing == old @ledger.missing and @ledger.start == old @ledger.start

  end = batch.time_of(index + 1)
  levels = batch.columns(index, index + 1)
  threshold = @settings.threshold
  @scale.paint(levels, edit @canvas)
  strip = Strip { kind: :sound, start: @ledger.end, end }
  @ring.push(strip, @canvas)
  @ledger.advance(:sound, end)
  if is_call {
    @silence = Silence { position: @ring.end }
    @pass_list.add_loud(passes.of_column(strip, @ring.end - 1, levels, @settings.band, threshold))
  } else {
    @silence.size += 1
    @pass_list.add_quiet(end)
  }

  @recorded = proof_only(@recorded + [batch.entries()[index]])
  proof {
    spec column = Drawn { strip, pixels: @canvas }
    spec entry = batch.entries()[index]
    batch.entry_at(index)
    recording.paints(@canvas, levels, @scale.rows)  // Each pixel is its row's strongest level.
    recording.add_column((old self).scene(), column, entry)
    timeline.add_column(old @ring.drawn, old @ledger, @ledger, column, @settings.gap_width)
    @holes.add_recorded(old @recorded, [entry])
    spec before = old @pass_list.all
    spec limit = @settings.pass_limit
    if is_call {
      passes.add_loud(@pass_list.all, before, old @recorded, entry, old @ring.end, threshold, limit)
    } else {
      passes.add_quiet(@pass_list.all, before, old @recorded, [entry], threshold, limit)
    }
  }
}

// Whether the batch is for this picture, and its column at index is the next to be added.
spec fn Picture.is_up_to(self, batch: Batch, index: Int) -> Bool {
  batch.bin_count == @scale.bin_count
    and 0 <= index <= batch.size
    and @ledger.end == batch.time_of(index)
}

// Whether the silence can take more pixel columns without overwriting any of the history.
spec fn Picture.has_room_for(self, count: Int) -> Bool {
  @ring.end + count <= @silence.position + @settings.fold_after
}

// Adds the batch's quiet columns in from..to at full width.
fn Picture.display(edit self, batch: Batch, from: Int, to: Int) {
  require 0 <= from <= to <= batch.size
  proved require batch.is_quiet(from, to, @settings.threshold) and @has_room_for(to - from)
  proved require @is_up_to(batch, from)
  claim @silence == Silence { ..old @silence, size: old @silence.size + to - from }
  claim @ledger.end == batch.time_of(to)
  claim @recorded == old @recorded + batch.entries()[from..to]
  claim @ledger.missing == old @ledger.missing and @ledger.start == old @ledger.start

  for index in from..to {
    // Each column takes one more place in the same silence.
    invariant @ring.end == old @ring.end + index - from
      and @silence.position == old @silence.position
    invariant @recorded == old @recorded + batch.entries()[from..index]
    invariant @silence.size == old @silence.size + index - from

    @display_column(batch, index)
  }
}

// Adds the batch's columns in from..to to the silence that the picture ends in. Those that go
// straight into a gap are never painted singly, which is what makes a quiet night fast.
fn Picture.add_quiet(edit self, batch: Batch, from: Int, to: Int) {
  require 0 <= from < to <= batch.size
  proved require batch.is_quiet(from, to, @settings.threshold)
  proved require @is_up_to(batch, from)
  claim @ledger.end == batch.time_of(to)
  claim @recorded == old @recorded + batch.entries()[from..to]
  claim @ledger.missing == old @ledger.missing and @ledger.start == old @ledger.start

  if @silence.size + (to - from) <= @settings.fold_after {
    @display(batch, from, to)
    return
  }

  // Either margin may be partly in the ring already.
  margin = Int(@settings.margin)
  fold_from = from + max(margin - @silence.size, 0)
  fold_to = max(to - margin, fold_from)
  @display(batch, from, fold_from)
  @fold(batch, fold_from, fold_to, kept: margin - (to - fold_to))
  @display(batch, fold_to, to)
}

// Makes one gap of the silence after its first margin, except for the ring's last `kept` columns.
// If none are kept, the gap may also take in the batch's columns in from..to.
fn Picture.fold(edit self, batch: Batch, from: Int, to: Int, kept: Int = 0) {
  require 0 <= from <= to <= batch.size, kept == 0 or from == to
  proved require batch.is_quiet(from, to, @settings.threshold)
  proved require 0 <= kept <= @settings.margin
  proved require @silence.size + (to - from) - @settings.margin - kept > @settings.gap_width
  proved require @is_up_to(batch, from)
  claim @ring.end == @silence.position + @settings.margin + @settings.gap_width + kept
  claim @ledger.end == batch.time_of(to)
  claim @recorded == old @recorded + batch.entries()[from..to]
  claim @ledger.missing == old @ledger.missing and @ledger.start == old @ledger.start

  gap_from = @silence.position + @settings.margin
  gap_to = @ring.end - kept
  start = @time_at(gap_from)
  end = if from < to { batch.time_of(to) } else { @time_at(gap_to) }

  @paint_peaks(batch, from, to)
  if from < to {
    @ledger.advance(:silence, end)
    @pass_list.add_quiet(end)
  }

  proof batch.is_in_order(from, to)
  proof batch.has_no_break(from, to)

  spec base = @canvas
  spec later = batch.entries()[from..to]
  for position in gap_from..gap_to {
    invariant is_below(@canvas, @settings.threshold)
    invariant @ledger.displayed.micros()
      == (old @ledger).displayed.micros() - timeline.total(@ring.drawn[gap_from..position], :sound)

    // The canvas has the peaks of the batch's columns, and of the ring's so far.
    invariant recording.is_merged(@canvas, base, @ring.drawn, gap_from, position)

    spec before = @canvas
    peaks.hold(edit @canvas, @ring.column(position))
    proof recording.merge_next(before, @canvas, base, @ring.drawn, gap_from, position)
    strip = @ring.strip(position)
    if strip.kind is :sound { @ledger.fold(strip.end - strip.start) }
  }

  strip = Strip { kind: :silence, start, end }
  @ring.splice(gap_from, gap_to, strip, @canvas, @settings.gap_width)
  @silence.size += to - from

  @recorded = proof_only(@recorded + later)
  proof {
    spec gap = Drawn { strip, pixels: @canvas }
    spec width = @settings.gap_width
    recording.add_fold((old self).scene(), gap, gap_from, gap_to, width, later, base)
    timeline.add_fold(old @ring.drawn, old @ledger, @ledger, gap, gap_from, gap_to, width)
    @holes.add_recorded(old @recorded, later)
    passes.add_quiet(
      @pass_list.all,
      old @pass_list.all,
      old @recorded,
      later,
      @settings.threshold,
      @settings.pass_limit,
    )
  }
}

// Paints the canvas with the strongest levels of the batch's columns in from..to, or if there are
// none, clears it.
fn Picture.paint_peaks(edit self, batch: Batch, from: Int, to: Int) {
  require 0 <= from <= to <= batch.size
  proved require batch.is_quiet(from, to, @settings.threshold) and @is_up_to(batch, from)
  spec later = batch.entries()[from..to]
  claim recording.is_summary(@canvas, later, @scale.rows, @settings.threshold)
  claim recording.is_within(later, batch.time_of(from), batch.time_of(to))
  claim is_below(@canvas, @settings.threshold)

  if from == to {
    @canvas.fill(0)
    return
  }

  @bin_peaks.fill(0)
  peaks.hold(edit @bin_peaks, batch.columns(from, to))
  @scale.paint(@bin_peaks, edit @canvas)
  proof batch.summarize(from, to, @bin_peaks, @canvas, @scale.rows, @settings.threshold)
}

// Returns the time at which a pixel column begins, or for the ring's end, the picture's.
fn Picture.time_at(self, position: Int) -> Moment {
  if position == @ring.end { @ledger.end } else { @ring.strip(position).start }
}
