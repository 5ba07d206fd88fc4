// Paints a scrolling sound picture into a circular pixel buffer, and folds the silences between bat
// calls into narrow gaps.

pub module

import ./ledger
import ./ring { Ring }
import ./scale { Scale }

pub type Band = scale.Band
pub type Count = scale.Count
pub type Kind = ring.Kind
pub type Ledger = ledger.Ledger
pub type Strip = ring.Strip

pub data Settings {
  band: Band,
  height: Count = 256,    // rows of pixels
  history: Count = 8192,  // how many of the newest pixel columns can be viewed
  gap_width: Count = 4,   // pixel columns for each gap
}

pub type BadSettings = bad_band

BadSettings is Shown {
  fn text(self) -> Text {
    match self {
      :bad_band => "the band has to rise from above 0 Hz to a finite frequency"
    }
  }
}

// Why some input was refused.
pub type BadInput =
  | partial_column    // The levels aren't one or more whole columns.
  | too_brief         // The columns would last less than a microsecond each.
  | overlaps(Moment)  // The picture already reaches this later time.

BadInput is Shown {
  fn text(self) -> Text {
    match self {
      :partial_column => "the levels aren't one or more whole columns"
      :too_brief => "each column has to last at least a microsecond"
      :overlaps(end) => "the picture already reaches {end}"
    }
  }
}

// A pixel column is named by its position, which counts from 0 and doesn't change as the picture
// scrolls.
pub type Picture {
  pub readonly settings: Settings,
  pub readonly ledger: Ledger,
  scale: Scale,
  ring: Ring,
  canvas: List<u8>,  // the pixel column that's being painted
}

// Makes an empty picture of a recording that begins at start.
pub fn Picture.new(settings: Settings, start: Moment) -> Picture fails BadSettings {
  if not settings.band.is_valid() { fail :bad_band }

  Picture {
    settings,
    ledger: Ledger.new(start),
    scale: Scale.new(settings.band, settings.height),
    ring: Ring.new(settings.history + settings.gap_width, settings.height),
    canvas: List.filled(settings.height, u8(0)),
  }
}

// Returns the position of the oldest pixel column that can be viewed.
pub fn Picture.first(self) -> Int { max(@ring.end - @settings.history, 0) }

// Returns the position after the newest pixel column.
pub fn Picture.end(self) -> Int { @ring.end }

// Returns the kind and time of a pixel column. All the columns of one gap have the same strip.
pub fn Picture.strip(self, position: Int) -> Strip {
  require @first() <= position < @end()

  @ring.strip(position)
}

// Returns a pixel column's levels from the top down, straight from the buffer.
pub fn Picture.column(self, position: Int) -> [u8] {
  require @first() <= position < @end()

  @ring.column(position)
}

// Adds one or more columns of the recording, which share the time from start to end equally. Each
// has a level for every bin of the band, lowest first. Any time between the picture's end and start
// is marked as missing.
pub fn Picture.push(edit self, start: Moment, end: Moment, levels: [u8]) fails BadInput {
  bin_count = @settings.band.bin_count
  if levels.is_empty() or levels.size % bin_count != 0 { fail :partial_column }
  batch = Batch { start, end, levels, bin_count, size: levels.size / bin_count }
  if (end - start).micros() < batch.size { fail :too_brief }
  @mark_missing(start)

  for index in 0..batch.size { @display(batch, index) }
}

// Records that there's no data from the picture's end until the given time, as when a recorder has
// stopped before dawn.
pub fn Picture.mark_missing(edit self, until: Moment) fails BadInput {
  if until < @ledger.end { fail :overlaps(@ledger.end) }
  if until == @ledger.end { return }

  // A hole that follows another only lengthens it.
  position = @ring.end - if @ends_in_hole() { @settings.gap_width } else { 0 }
  start = if position < @ring.end { @ring.strip(position).start } else { @ledger.end }
  @canvas.fill(0)
  @put_gap(position, @ring.end, Strip { kind: :missing, start, end: until })
  @ledger.advance(:missing, until)
}

fn Picture.ends_in_hole(self) -> Bool {
  @ring.end > 0 and @ring.strip(@ring.end - 1).kind is :missing
}

// Replaces the pixel columns in from..to by a gap that shows the canvas.
fn Picture.put_gap(edit self, from: Int, to: Int, strip: Strip) {
  @ring.splice(from, to, strip, @canvas, @settings.gap_width)
}

// Adds one of a batch's columns at full width.
fn Picture.display(edit self, batch: Batch, index: Int) {
  end = batch.time_of(index + 1)
  @scale.paint(batch.columns(index, index + 1), edit @canvas)
  @ring.push(Strip { kind: :sound, start: @ledger.end, end }, @canvas)
  @ledger.advance(:sound, end)
}

// The columns of one call of push.
data Batch { start: Moment, end: Moment, levels: [u8], bin_count: Count, size: Size }

fn Batch.columns(self, from: Int, to: Int) -> [u8] { @levels[from * @bin_count..to * @bin_count] }

// Returns when a column begins. Each time is rounded down by itself, so errors don't add up.
fn Batch.time_of(self, index: Int) -> Moment {
  require 0 <= index <= @size, @size >= 1, @start <= @end

  @start + ((@end - @start).micros().mul_div(index, @size, :floor) else never) * 1us
}
