// Adds columns and holes to a picture, and decides what's displayed, folded or missing.

part of batview

// Adds one or more columns of the recording, which share the time from start to end equally. Each
// has a level for every bin of the band, lowest first. Any time between the picture's end and start
// is marked as missing, however long it is, and that can't be taken back.
pub fn Picture.push(edit self, start: Moment, end: Moment, levels: [u8]) fails BadInput {
  spec count = levels.size / (old @settings).band.bin_count
  claim succeeds
    == (count >= 1
      and levels.size == count * @settings.band.bin_count
      and start >= old @ledger.end
      and (end - start).micros() >= count)

  claim if fails { identical(self, old self) }
  claim if fails :overlaps(reached) { reached == @ledger.end }

  claim if succeeds {
    @recorded
      == old @recorded
        + recording.hole(old @ledger.end, start)
        + recording.columns(start, end, levels, @settings.band.bin_count)
  }

  // The hole before the columns is all counted as missing, and none of their own time is.
  claim if succeeds { @ledger.end == end and @ledger.start == old @ledger.start }
  claim if succeeds {
    @ledger.missing == old @ledger.missing + (start - old @ledger.end)
  }

  bin_count = @settings.band.bin_count
  if levels.is_empty() or levels.size % bin_count != 0 { fail :partial_column }
  size = levels.size / bin_count
  if (end - start).micros() < size { fail :too_brief }
  @mark_missing(start)

  batch = Batch { start, end, levels, bin_count, size }
  spec recorded = @recorded
  var index = 0
  while index < batch.size {
    invariant @ledger.end == batch.time_of(index)
    invariant @recorded == recorded + batch.entries()[..index]
    decreases batch.size - index

    quiet_count =
      peaks.quiet_prefix(batch.columns(index, batch.size), @settings.threshold) / bin_count
    if quiet_count > 0 { @add_quiet(batch, index, index + quiet_count) }
    index += quiet_count
    if index == batch.size { break }

    @display_column(batch, index, is_call: true)
    index += 1
  }
}

// Records that there's no data from the picture's end until the given time, as when a recorder has
// stopped before dawn.
pub fn Picture.mark_missing(edit self, until: Moment) fails BadInput {
  claim fails == (until < old @ledger.end)
  claim if fails { identical(self, old self) }
  claim if fails :overlaps(reached) { reached == @ledger.end }
  claim if succeeds {
    @recorded == old @recorded + recording.hole(old @ledger.end, until)
  }

  claim if succeeds { @ledger.end == until and @ledger.start == old @ledger.start }
  claim @ledger.displayed == old @ledger.displayed and @ledger.silent == old @ledger.silent

  if until < @ledger.end { fail :overlaps(@ledger.end) }
  if until == @ledger.end { return }

  // A hole that follows another only lengthens it.
  position = @ring.end - if @ends_in_hole() { @settings.gap_width } else { 0 }
  strip = Strip { kind: :missing, start: @time_at(position), end: until }
  @canvas.fill(0)
  @ring.splice(position, @ring.end, strip, @canvas, @settings.gap_width)
  @holes.add(@ledger.end, until)
  @ledger.advance(:missing, until)
  @pass_list.add_hole(until)
  @silence = Silence { position: @ring.end }

  @recorded = proof_only(@recorded + recording.hole(old @ledger.end, until))
  proof {
    spec gap = Drawn { strip, pixels: @canvas }
    recording.add_hole((old self).scene(), gap, position, @settings.gap_width)
    timeline.add_hole(old @ring.drawn, old @ledger, @ledger, gap, position, @settings.gap_width)
    @holes.add_missing(old @holes, old @recorded, old @ledger.end, until)
    spec later = recording.hole(old @ledger.end, until)
    passes.stay_true_without_calls(
      @pass_list.all,
      old @pass_list.all,
      old @recorded,
      later,
      @settings.threshold,
      @settings.pass_limit,
    )
  }
}

fn Picture.ends_in_hole(self) -> Bool {
  @ring.end > 0 and @ring.strip(@ring.end - 1).kind is :missing
}

// Adds one of the batch's columns at full width. If it's a call, no silence can start until after
// it.
fn Picture.display_column(edit self, batch: Batch, index: Int, is_call: Bool = false) {
  require 0 <= index < batch.size
  proved require @is_up_to(batch, index)
  proved require is_call != batch.is_quiet(index, index + 1, @settings.threshold)
  proved require is_call or @has_room_for(1)
  claim @ledger.end == batch.time_of(index + 1) and @ring.end == old @ring.end + 1
  claim @recorded == old @recorded + [batch.entries()[index]]
  claim @ledger.missing == old @ledger.missing and @ledger.start == old @ledger.start

  end = batch.time_of(index + 1)
  levels = batch.columns(index, index + 1)
  threshold = @settings.threshold
  @scale.paint(levels, edit @canvas)
  strip = Strip { kind: :sound, start: @ledger.end, end }
  @ring.push(strip, @canvas)
  @ledger.advance(:sound, end)
  if is_call {
    @silence = Silence { position: @ring.end }
    @pass_list.add_loud(passes.of_column(strip, @ring.end - 1, levels, @settings.band, threshold))
  } else {
    @silence.size += 1
    @pass_list.advance_to(end)
  }

  @recorded = proof_only(@recorded + [batch.entries()[index]])
  proof {
    spec column = Drawn { strip, pixels: @canvas }
    spec entry = batch.entries()[index]
    batch.entry_at(index)
    recording.paints(@canvas, levels, @scale.rows)  // Each pixel is its row's strongest level.
    recording.add_column((old self).scene(), column, entry)
    timeline.add_column(old @ring.drawn, old @ledger, @ledger, column, @settings.gap_width)
    @holes.add_recorded(old @recorded, [entry])
    spec before = old @pass_list.all
    spec limit = @settings.pass_limit
    if is_call {
      passes.stay_true_with_call(
        @pass_list.all,
        before,
        old @recorded,
        entry,
        old @ring.end,
        threshold,
        limit,
      )
    } else {
      passes.stay_true_without_calls(
        @pass_list.all,
        before,
        old @recorded,
        [entry],
        threshold,
        limit,
      )
    }
  }
}

// Whether the batch is for this picture, and its column at index is the next to be added.
spec fn Picture.is_up_to(self, batch: Batch, index: Int) -> Bool {
  batch.bin_count == @scale.bin_count
    and 0 <= index <= batch.size
    and @ledger.end == batch.time_of(index)
}

// Whether the silence can take more pixel columns without overwriting any of the history.
spec fn Picture.has_room_for(self, count: Int) -> Bool {
  @ring.end + count <= @silence.position + @settings.fold_after
}

// Adds the batch's quiet columns in from..to at full width.
fn Picture.display(edit self, batch: Batch, from: Int, to: Int) {
  require 0 <= from <= to <= batch.size
  proved require batch.is_quiet(from, to, @settings.threshold) and @has_room_for(to - from)
  proved require @is_up_to(batch, from)
  claim @silence == Silence { ..old @silence, size: old @silence.size + to - from }
  claim @ledger.end == batch.time_of(to)
  claim @recorded == old @recorded + batch.entries()[from..to]
  claim @ledger.missing == old @ledger.missing and @ledger.start == old @ledger.start

  for index in from..to {
    // Each column takes one more place in the same silence.
    invariant @ring.end == old @ring.end + index - from
      and @silence.position == old @silence.position
    invariant @recorded == old @recorded + batch.entries()[from..index]
    invariant @silence.size == old @silence.size + index - from

    @display_column(batch, index)
  }
}

// Adds the batch's columns in from..to to the silence that the picture ends in. Those that go
// straight into a gap are never painted singly, which is what makes a quiet night fast.
fn Picture.add_quiet(edit self, batch: Batch, from: Int, to: Int) {
  require 0 <= from < to <= batch.size
  proved require batch.is_quiet(from, to, @settings.threshold)
  proved require @is_up_to(batch, from)
  claim @ledger.end == batch.time_of(to)
  claim @recorded == old @recorded + batch.entries()[from..to]
  claim @ledger.missing == old @ledger.missing and @ledger.start == old @ledger.start

  if @silence.size + (to - from) <= @settings.fold_after {
    @display(batch, from, to)
    return
  }

  // Either margin may be partly in the ring already.
  margin = Int(@settings.margin)
  fold_from = from + max(margin - @silence.size, 0)
  fold_to = max(to - margin, fold_from)
  @display(batch, from, fold_from)
  @fold(batch, fold_from, fold_to, kept: margin - (to - fold_to))
  @display(batch, fold_to, to)
}

// Makes one gap of the silence after its first margin, except for the ring's last `kept` columns.
// If none are kept, the gap may also take in the batch's columns in from..to.
fn Picture.fold(edit self, batch: Batch, from: Int, to: Int, kept: Int = 0) {
  require 0 <= from <= to <= batch.size, kept == 0 or from == to
  proved require batch.is_quiet(from, to, @settings.threshold)
  proved require 0 <= kept <= @settings.margin
  proved require @silence.size + (to - from) - @settings.margin - kept > @settings.gap_width
  proved require @is_up_to(batch, from)
  claim @ring.end == @silence.position + @settings.margin + @settings.gap_width + kept
  claim @ledger.end == batch.time_of(to)
  claim @recorded == old @recorded + batch.entries()[from..to]
  claim @ledger.missing == old @ledger.missing and @ledger.start == old @ledger.start

  gap_from = @silence.position + @settings.margin
  gap_to = @ring.end - kept
  start = @time_at(gap_from)
  end = if from < to { batch.time_of(to) } else { @time_at(gap_to) }

  @paint_peaks(batch, from, to)
  if from < to {
    @ledger.advance(:silence, end)
    @pass_list.advance_to(end)
  }

  proof batch.is_in_order(from, to)
  proof batch.has_no_break(from, to)

  spec base = @canvas
  spec later = batch.entries()[from..to]
  for position in gap_from..gap_to {
    invariant is_below(@canvas, @settings.threshold)
    invariant @ledger.displayed.micros()
      == (old @ledger).displayed.micros() - timeline.total(@ring.drawn[gap_from..position], :sound)

    // The canvas has the peaks of the batch's columns, and of the ring's so far.
    invariant recording.is_merged(@canvas, base, @ring.drawn, gap_from, position)

    spec before = @canvas
    peaks.hold(edit @canvas, @ring.column(position))
    proof recording.merge_next(before, @canvas, base, @ring.drawn, gap_from, position)
    strip = @ring.strip(position)
    if strip.kind is :sound { @ledger.fold(strip.end - strip.start) }
  }

  strip = Strip { kind: :silence, start, end }
  @ring.splice(gap_from, gap_to, strip, @canvas, @settings.gap_width)
  @silence.size += to - from

  @recorded = proof_only(@recorded + later)
  proof {
    spec gap = Drawn { strip, pixels: @canvas }
    spec width = @settings.gap_width
    recording.add_fold((old self).scene(), gap, gap_from, gap_to, width, later, base)
    timeline.add_fold(old @ring.drawn, old @ledger, @ledger, gap, gap_from, gap_to, width)
    @holes.add_recorded(old @recorded, later)
    passes.stay_true_without_calls(
      @pass_list.all,
      old @pass_list.all,
      old @recorded,
      later,
      @settings.threshold,
      @settings.pass_limit,
    )
  }
}

// Paints the canvas with the strongest levels of the batch's columns in from..to, or if there are
// none, clears it.
fn Picture.paint_peaks(edit self, batch: Batch, from: Int, to: Int) {
  require 0 <= from <= to <= batch.size
  proved require batch.is_quiet(from, to, @settings.threshold) and @is_up_to(batch, from)
  spec later = batch.entries()[from..to]
  claim recording.is_summary(@canvas, later, @scale.rows, @settings.threshold)
  claim recording.is_within(later, batch.time_of(from), batch.time_of(to))
  claim is_below(@canvas, @settings.threshold)

  if from == to {
    @canvas.fill(0)
    return
  }

  @bin_peaks.fill(0)
  peaks.hold(edit @bin_peaks, batch.columns(from, to))
  @scale.paint(@bin_peaks, edit @canvas)
  proof batch.summarize(from, to, @bin_peaks, @canvas, @scale.rows, @settings.threshold)
}

// Returns the time at which a pixel column begins, or for the ring's end, the picture's.
fn Picture.time_at(self, position: Int) -> Moment {
  if position == @ring.end { @ledger.end } else { @ring.strip(position).start }
}
