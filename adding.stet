// Adds columns and holes to a picture, and decides what's displayed, folded or missing.

part of batview

// Adds one or more columns of the recording, which share the time from start to end equally. Each
// has a level for every bin of the band, lowest first. Any time between the picture's end and start
// is marked as missing, however long it is, and that can't be taken back.
pub fn Picture.push(edit self, start: Moment, end: Moment, levels: [u8]) fails BadInput {
  spec count = levels.size / (old @settings).band.bin_count
  claim succeeds
    == (count >= 1
      and levels.size == count * @settings.band.bin_count
      and start >= old @ledger.end
      and (end - start).micros() >= count)

  claim if fails { identical(self, old self) }
  claim if fails :overlaps(reached) { reached == @ledger.end }

  claim if succeeds {
    @recorded
      == old @recorded
        + recording.hole(old @ledger.end, start)
        + recording.columns(start, end, levels, @settings.band.bin_count)
  }

  // The hole before the columns is all counted as missing, and none of their own time is.
  claim if succeeds { @ledger.end == end and @ledger.start == old @ledger.start }
  claim if succeeds {
    @ledger.missing == old @ledger.missing + (start - old @ledger.end)
  }

  bin_count = @settings.band.bin_count
  if levels.is_empty() or levels.size % bin_count != 0 { fail :partial_column }
  size = levels.size / bin_count
  if (end - start).micros() < size { fail :too_brief }
  @mark_missing(start)

  batch = Batch { start, end, levels, bin_count, size }
  spec recorded = @recorded
  var index = 0
  while index < batch.size {
    invariant @ledger.end == batch.time_of(index)
    invariant @recorded == recorded + batch.entries()[..index]
    decreases batch.size - index

    quiet_count =
      peaks.quiet_prefix(batch.columns(index, batch.size), @settings.threshold) / bin_count
    if quiet_count > 0 { @add_silence(batch, index, index + quiet_count) }
    index += quiet_count
    if index == batch.size { break }

    @add_call(batch, index)
    index += 1
  }
}

// Records that there's no data from the picture's end until the given time, as when a recorder has
// stopped before dawn.
pub fn Picture.mark_missing(edit self, until: Moment) fails BadInput {
  claim fails == (until < old @ledger.end)
  claim if fails { identical(self, old self) }
  claim if fails :overlaps(reached) { reached == @ledger.end }
  claim if succeeds {
    @recorded == old @recorded + recording.hole(old @ledger.end, until)
  }

  claim if succeeds { @ledger.end == until and @ledger.start == old @ledger.start }
  claim @ledger.displayed == old @ledger.displayed and @ledger.silent == old @ledger.silent

  if until < @ledger.end { fail :overlaps(@ledger.end) }
  if until == @ledger.end { return }

  // A hole that follows another only lengthens it.
  position = @ring.end - if @ends_in_hole() { @settings.gap_width } else { 0 }
  strip = Strip { kind: :missing, start: @time_at(position), end: until }
  @canvas.fill(0)
  @ring.splice(position, @ring.end, strip, @canvas, @settings.gap_width)
  @holes.add(@ledger.end, until)
  @ledger.advance(:missing, until)
  @pass_list.add_hole(until)
  @silence = Silence { position: @ring.end }

  @recorded = proof_only(@recorded + recording.hole(old @ledger.end, until))
  spec gap = Drawn { strip, pixels: @canvas }
  proof hole_agrees(old self, gap, position, @ledger, @pass_list.all, @holes)
}

fn Picture.ends_in_hole(self) -> Bool {
  @ring.end > 0 and @ring.strip(@ring.end - 1).kind is :missing
}

// Adds the batch's loud column at index. No silence can start until after it.
fn Picture.add_call(edit self, batch: Batch, index: Int) {
  require 0 <= index < batch.size
  proved require @is_up_to(batch, index)
  proved require not batch.is_quiet(index, index + 1, @settings.threshold)
  claim @has_added(old self, batch, index, index + 1) and @ring.end == old @ring.end + 1

  levels = batch.columns(index, index + 1)
  strip = Strip { kind: :sound, start: @ledger.end, end: batch.time_of(index + 1) }
  @painter.paint(levels, edit @canvas)
  @ring.push(strip, @canvas)
  @ledger.advance(:sound, strip.end)
  @silence = Silence { position: @ring.end }
  call = passes.of_column(strip, @ring.end - 1, levels, @settings.band, @settings.threshold)
  @pass_list.add_loud(call)

  @recorded = proof_only(@recorded + [batch.entries()[index]])
  spec column = Drawn { strip, pixels: @canvas }
  proof column_agrees(old self, column, batch, index, @ledger, @pass_list.all)
}

// Adds the batch's quiet columns in from..to to the silence that the picture ends in. Once that's
// long enough to fold, it's a margin at full width, a gap and another margin.
fn Picture.add_silence(edit self, batch: Batch, from: Int, to: Int) {
  require 0 <= from < to <= batch.size
  proved require @is_up_to(batch, from) and batch.is_quiet(from, to, @settings.threshold)
  claim @has_added(old self, batch, from, to)

  count = to - from
  margin = Int(@settings.margin)
  if @silence.size + count <= @settings.fold_after {
    @display_quiet(batch, from, to)
  } else if count <= margin {
    // The new columns all go in the last margin, and the ring has the rest of it.
    @fold_displayed(kept: margin - count)
    @display_quiet(batch, from, to)
  } else {
    // The ring may have some or all of the first margin.
    fold_from = from + max(margin - @silence.size, 0)
    @display_quiet(batch, from, fold_from)
    @fold_with_batch(batch, fold_from, to - margin)
    @display_quiet(batch, to - margin, to)
  }
}

// Adds the batch's quiet columns in from..to at full width.
fn Picture.display_quiet(edit self, batch: Batch, from: Int, to: Int) {
  require 0 <= from <= to <= batch.size
  proved require @is_up_to(batch, from) and batch.is_quiet(from, to, @settings.threshold)
  proved require @has_room_for(to - from)
  claim @has_added(old self, batch, from, to)
  claim @silence == Silence { ..old @silence, size: old @silence.size + to - from }

  for index in from..to {
    // Each column takes one more place in the same silence.
    invariant @ring.end == old @ring.end + index - from
    invariant @has_added(old self, batch, from, index)

    levels = batch.columns(index, index + 1)
    spec before = self
    strip = Strip { kind: :sound, start: @ledger.end, end: batch.time_of(index + 1) }
    @painter.paint(levels, edit @canvas)
    @ring.push(strip, @canvas)
    @ledger.advance(:sound, strip.end)
    @silence.size += 1
    @pass_list.advance_to(strip.end)

    @recorded = proof_only(@recorded + [batch.entries()[index]])
    spec column = Drawn { strip, pixels: @canvas }
    proof column_agrees(before, column, batch, index, @ledger, @pass_list.all)
  }
}

// Makes one gap of the silence after its first margin, except for its last `kept` columns.
fn Picture.fold_displayed(edit self, kept: Int) {
  proved require 0 <= kept <= @settings.margin
  proved require @silence.size - @settings.margin - kept > @settings.gap_width
  claim @ring.end == @silence.position + @settings.margin + @settings.gap_width + kept
  claim @recorded == old @recorded and @ledger.end == old @ledger.end
  claim @ledger.missing == old @ledger.missing and @ledger.start == old @ledger.start

  gap_from = @silence.position + @settings.margin
  gap_to = @ring.end - kept
  strip = Strip { kind: :silence, start: @time_at(gap_from), end: @time_at(gap_to) }
  @canvas.fill(0)
  spec base = @canvas
  merge_into_gap(@ring, gap_from, gap_to, edit @canvas, edit @ledger)
  @ring.splice(gap_from, gap_to, strip, @canvas, @settings.gap_width)

  spec gap = Drawn { strip, pixels: @canvas }
  proof fold_agrees(old self, gap, gap_to, [], base, @ledger, @pass_list.all)
}

// Makes one gap of all the silence after its first margin, and the batch's columns in from..to.
// Those are never painted singly, which is what makes a quiet night fast.
fn Picture.fold_with_batch(edit self, batch: Batch, from: Int, to: Int) {
  require 0 <= from < to <= batch.size
  proved require @is_up_to(batch, from) and batch.is_quiet(from, to, @settings.threshold)
  proved require @silence.size >= @settings.margin
  proved require @silence.size + (to - from) - @settings.margin > @settings.gap_width
  claim @has_added(old self, batch, from, to)
  claim @ring.end == @silence.position + @settings.margin + @settings.gap_width

  gap_from = @silence.position + @settings.margin
  strip = Strip { kind: :silence, start: @time_at(gap_from), end: batch.time_of(to) }
  @paint_peaks(batch, from, to)
  spec base = @canvas
  merge_into_gap(@ring, gap_from, @ring.end, edit @canvas, edit @ledger)
  @ring.splice(gap_from, @ring.end, strip, @canvas, @settings.gap_width)
  @ledger.advance(:silence, strip.end)
  @silence.size += to - from
  @pass_list.advance_to(strip.end)

  spec later = batch.entries()[from..to]
  spec gap = Drawn { strip, pixels: @canvas }
  @recorded = proof_only(@recorded + later)
  proof fold_agrees(old self, gap, old @ring.end, later, base, @ledger, @pass_list.all)
}

// Paints the canvas with the strongest levels of the batch's columns in from..to.
fn Picture.paint_peaks(edit self, batch: Batch, from: Int, to: Int) {
  require 0 <= from < to <= batch.size
  proved require @is_up_to(batch, from) and batch.is_quiet(from, to, @settings.threshold)
  spec later = batch.entries()[from..to]
  claim recording.is_summary(@canvas, later, @painter.rows, @settings.threshold)
  claim recording.is_within(later, batch.time_of(from), batch.time_of(to))
  claim recording.is_unbroken(later, batch.time_of(from), batch.time_of(to))
  claim is_below(@canvas, @settings.threshold)

  @bin_peaks.fill(0)
  peaks.hold(edit @bin_peaks, batch.columns(from, to))
  @painter.paint(@bin_peaks, edit @canvas)
  proof batch.summarize(from, to, @bin_peaks, @canvas, @painter.rows, @settings.threshold)
  proof batch.has_no_break(from, to)
}

// Raises a gap's pixels to those of the ring's columns in from..to, which it's about to replace,
// and counts any of them that were at full width as folded.
inline fn merge_into_gap(ring: Ring, from: Int, to: Int, edit pixels: [u8], edit totals: Ledger) {
  require ring.first <= from <= to <= ring.end, pixels.size == ring.height
  claim recording.is_merged(pixels, old pixels, ring.drawn, from, to)
  claim totals.displayed.micros()
    == (old totals).displayed.micros() - timeline.total(ring.drawn[from..to], :sound)
  claim totals.start == old totals.start and totals.end == old totals.end
  claim totals.missing == old totals.missing

  for position in from..to {
    invariant recording.is_merged(pixels, old pixels, ring.drawn, from, position)
    invariant totals.displayed.micros()
      == (old totals).displayed.micros() - timeline.total(ring.drawn[from..position], :sound)

    peaks.hold(edit pixels, ring.column(position))
    strip = ring.strip(position)
    if strip.kind is :sound { totals.fold(strip.end - strip.start) }
  }
}

// Returns the time at which a pixel column begins, or for the ring's end, the picture's.
fn Picture.time_at(self, position: Int) -> Moment {
  if position == @ring.end { @ledger.end } else { @ring.strip(position).start }
}

// Whether the batch is for this picture, and its column at index is the next to be added.
spec fn Picture.is_up_to(self, batch: Batch, index: Int) -> Bool {
  batch.bin_count == @painter.bin_count
    and 0 <= index <= batch.size
    and @ledger.end == batch.time_of(index)
}

// Whether the silence can take more pixel columns without overwriting any of the history.
spec fn Picture.has_room_for(self, count: Int) -> Bool {
  @ring.end + count <= @silence.position + @settings.fold_after
}

// Whether the picture has gained just the batch's columns in from..to, and no missing time.
spec fn Picture.has_added(self, before: Picture, batch: Batch, from: Int, to: Int) -> Bool {
  0 <= from <= to <= batch.size
    and @recorded == before.recorded + batch.entries()[from..to]
    and @ledger.end == batch.time_of(to)
    and @ledger.start == before.ledger.start
    and @ledger.missing == before.ledger.missing
}
