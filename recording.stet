// Terms for claims about what a picture was given, and how it shows that. None of this is built.

part proofs/recording

import ./painter { is_peak }
import ./ring { Drawn, Strip, spliced }
import ./rows { Row, covers_every_bin }
import ./timeline { can_replace, is_gap, is_seamless, time_at }

// A column of the recording, or if it has no levels, a hole.
pub spec data Entry { start: Moment, end: Moment, levels: List<u8> }

pub spec fn Entry.is_hole(self) -> Bool { @levels.size == 0 }

pub spec fn Entry.is_loud(self, threshold: u8) -> Bool { not is_below(@levels, threshold) }

pub spec fn Entry.overlaps(self, strip: Strip) -> Bool { @start < strip.end and strip.start < @end }

// Returns the hole between two times, if there is one.
pub spec fn hole(start: Moment, end: Moment) -> [Entry] {
  if start < end { [Entry { start, end, levels: [] }] } else { [] }
}

// Returns the columns that some levels make, which share the time from start to end equally.
pub spec fn columns(start: Moment, end: Moment, levels: [u8], bin_count: Int) -> [Entry] {
  opaque

  require bin_count >= 1
  claim result.size == levels.size / bin_count

  count = levels.size / bin_count
  range_list(0, count).map(i => Entry {
    start: partway(start, end, i, count),
    end: partway(start, end, i + 1, count),
    levels: levels[i * bin_count..(i + 1) * bin_count],
  })
}

// Returns the time that's done / count of the way from start to end, rounded down.
pub spec fn partway(start: Moment, end: Moment, done: Int, count: Int) -> Moment {
  opaque

  if start <= end and 0 <= done <= count and count >= 1 {
    start + ((end - start).micros() * done / count) * 1us
  } else {
    start
  }
}

// Returns how many of the microseconds from start to end are before a time.
pub spec fn length_before(start: Moment, end: Moment, time: Moment) -> Int {
  max(min(end, time).micros() - start.micros(), 0)
}

// Returns the microseconds of holes before a time.
pub spec fn missing_micros(entries: [Entry], time: Moment) -> Int {
  entries.sum(entry => if entry.is_hole() {
    length_before(entry.start, entry.end, time)
  } else {
    0
  })
}

// Returns the microseconds of columns before a time.
pub spec fn recorded_micros(entries: [Entry], time: Moment) -> Int {
  entries.sum(entry => if entry.is_hole() {
    0
  } else {
    length_before(entry.start, entry.end, time)
  })
}

pub spec fn is_within(entries: [Entry], start: Moment, end: Moment) -> Bool {
  every entry in entries { start <= entry.start < entry.end <= end }
}

// Whether the entries run from start to end, each from where the one before it ends.
pub spec fn is_unbroken(entries: [Entry], start: Moment, end: Moment) -> Bool {
  opaque

  if entries.size == 0 { return start == end }
  entries[0].start == start
    and entries[entries.size - 1].end == end
    and every i in 1..entries.size { entries[i].start == entries[i - 1].end }
}

pub spec fn is_below(levels: [u8], threshold: u8) -> Bool {
  every level in levels { level < threshold }
}

// A picture's columns from start to end, beside what they were drawn from.
pub spec data Scene {
  start: Moment,
  end: Moment,
  drawn: List<Drawn>,
  entries: List<Entry>,
  rows: List<Row>,
  threshold: u8,
}

// Whether each pixel column shows all that was recorded in its time, and nothing else.
pub spec fn Scene.is_faithful(self) -> Bool {
  opaque

  is_within(@entries, @start, @end)
    and is_unbroken(@entries, @start, @end)
    and every column in @drawn { is_true_to(column, @entries, @rows, @threshold) }
}

spec fn is_true_to(column: Drawn, entries: [Entry], rows: [Row], threshold: u8) -> Bool {
  opaque

  column.pixels.size == rows.size
    and (every entry in entries {
      if entry.overlaps(column.strip) { shows(column, entry, rows, threshold) }
    })
    and every y, row in rows {
      column.strip.kind is :missing or is_heard(column.pixels[y], entries, column.strip, row)
    }
}

// Whether a pixel column is right for an entry whose time it overlaps.
pub spec fn shows(column: Drawn, entry: Entry, rows: [Row], threshold: u8) -> Bool {
  strip = column.strip
  is_inside = strip.start <= entry.start and entry.end <= strip.end
  match strip.kind {
    :sound => entry.start == strip.start
      and entry.end == strip.end
      and is_painted(column.pixels, entry.levels, rows)
    :silence => is_inside
      and is_below(entry.levels, threshold)
      and is_covered_by(entry.levels, column.pixels, rows)
    :missing => is_inside and entry.is_hole()
  }
}

// Whether each pixel is exactly the strongest level in its row.
pub spec fn is_painted(pixels: [u8], levels: [u8], rows: [Row]) -> Bool {
  is_covered_by(levels, pixels, rows) and every y, row in rows { row_has(levels, row, pixels[y]) }
}

// Whether there are levels, each is in some row, and none is stronger than its row's pixel.
pub spec fn is_covered_by(levels: [u8], pixels: [u8], rows: [Row]) -> Bool {
  levels.size > 0
    and pixels.size == rows.size
    and covers_every_bin(rows, 0, levels.size)
    and every y, row in rows {
      every bin, level in levels {
        if row.first_bin <= bin <= row.last_bin { level <= pixels[y] }
      }
    }
}

// Whether a level was recorded in a strip's time and a row's bins.
pub spec fn is_heard(level: u8, entries: [Entry], strip: Strip, row: Row) -> Bool {
  any entry in entries { entry.overlaps(strip) and row_has(entry.levels, row, level) }
}

pub spec fn row_has(levels: [u8], row: Row, level: u8) -> Bool {
  any bin in 0..levels.size {
    row.first_bin <= bin <= row.last_bin and levels[bin] == level
  }
}
