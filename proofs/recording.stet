// Why adding a column, a hole or a fold keeps a picture faithful to its recording.

part of recording

spec fn Scene.is_valid(self) -> Bool { is_seamless(@drawn, @start, @end) and @is_faithful() }

pub proof fn add_column(scene: Scene, column: Drawn, entry: Entry) {
  require scene.is_valid(), scene.end == entry.start < entry.end
  require column.strip == Strip { kind: :sound, start: entry.start, end: entry.end }
  require is_painted(column.pixels, entry.levels, scene.rows)

  spec longer = scene.with_later([entry], entry.end)
  spec after = Scene { ..longer, drawn: scene.drawn + [column] }
  claim after.is_faithful()

  add_later(scene, [entry], entry.end)
}

pub proof fn add_hole(scene: Scene, gap: Drawn, from: Int, width: Int) {
  spec drawn = scene.drawn

  require scene.is_valid(), width >= 1, gap.pixels.size == scene.rows.size
  require from == drawn.size
    or (from == drawn.size - width and is_gap(drawn, from, width, :missing))
  require gap.strip.kind is :missing,
    gap.strip.start == time_at(drawn, from, scene.end),
    gap.strip.end > scene.end

  spec longer = scene.with_later(hole(scene.end, gap.strip.end), gap.strip.end)
  claim Scene { ..longer, drawn: spliced(drawn, from, drawn.size, gap, width) }.is_faithful()

  add_later(scene, hole(scene.end, gap.strip.end), gap.strip.end)
  prove is_within(scene.entries, scene.start, scene.end) by { unfold scene.is_faithful() }
}

// The gap merges the columns in from..to with any later entries, whose peaks are in `base`.
pub proof fn add_fold(
  scene: Scene,
  gap: Drawn,
  from: Int,
  to: Int,
  width: Int,
  later: [Entry],
  base: [u8],
) {
  spec drawn = scene.drawn
  spec rows = scene.rows
  spec threshold = scene.threshold
  spec end = if to == drawn.size { gap.strip.end } else { scene.end }

  require scene.is_valid(), width >= 1
  require can_replace(drawn, scene.end, from, to, gap.strip), gap.strip.kind is :silence
  require every position in from..to {
    drawn[position].strip.kind is not :missing and is_below(drawn[position].pixels, threshold)
  }

  require is_within(later, scene.end, end), later.size > 0 or from < to
  require is_unbroken(later, scene.end, end)
  require is_summary(base, later, rows, threshold), is_merged(gap.pixels, base, drawn, from, to)

  spec longer = scene.with_later(later, end)
  claim Scene { ..longer, drawn: spliced(drawn, from, to, gap, width) }.is_faithful()

  add_later(scene, later, longer.end)
  timeline.splits_at(drawn, scene.start, scene.end, from)
  timeline.splits_at(drawn, scene.start, scene.end, to)

  prove every entry in scene.entries {
    if entry.overlaps(gap.strip) { shows(gap, entry, rows, threshold) }
  } by {
    spec time = max(entry.start, gap.strip.start)
    spec position = timeline.position_of(drawn, scene.start, scene.end, from, to, time)
    shown_at(scene, position, entry)
    prove every y, pixel in gap.pixels {
      drawn[position].pixels.size == rows.size and drawn[position].pixels[y] <= pixel
    }
  }

  prove every entry in later { shows(gap, entry, rows, threshold) }

  prove every y, row in rows { is_heard(gap.pixels[y], longer.entries, gap.strip, row) } by {
    is_still_heard(scene, gap, from, to, later, base, y)
  }
}

// Whether each pixel is the strongest in its row of `base` and the columns in from..to.
pub spec fn is_merged(pixels: [u8], base: [u8], drawn: [Drawn], from: Int, to: Int) -> Bool {
  opaque

  0 <= from
    and to <= drawn.size
    and base.size == pixels.size
    and (every position in from..to { drawn[position].pixels.size == pixels.size })
    and every y, pixel in pixels {
      base[y] <= pixel
        and (every position in from..to { drawn[position].pixels[y] <= pixel })
        and (pixel == base[y] or any position in from..to { drawn[position].pixels[y] == pixel })
    }
}

// Whether the entries are quiet columns, and each pixel is their strongest level in its row.
pub spec fn is_summary(pixels: [u8], entries: [Entry], rows: [Row], threshold: u8) -> Bool {
  opaque

  pixels.size == rows.size
    and (every entry in entries {
      is_below(entry.levels, threshold) and is_covered_by(entry.levels, pixels, rows)
    })
    and every y, row in rows {
      if entries.size == 0 {
        pixels[y] == 0
      } else {
        any entry in entries { row_has(entry.levels, row, pixels[y]) }
      }
    }
}

// Each of a gap's pixels came from a merged column or a later entry, so it was really recorded.
proof fn is_still_heard(
  scene: Scene,
  gap: Drawn,
  from: Int,
  to: Int,
  later: [Entry],
  base: [u8],
  y: Int,
) {
  spec drawn = scene.drawn
  spec rows = scene.rows

  require scene.is_faithful(), 0 <= from <= to <= drawn.size
  require is_summary(base, later, rows, scene.threshold),
    is_merged(gap.pixels, base, drawn, from, to)
  require every position in from..to {
    drawn[position].strip.kind is not :missing
      and gap.strip.start <= drawn[position].strip.start
      and drawn[position].strip.end <= gap.strip.end
  }

  require every entry in later { entry.overlaps(gap.strip) }
  require later.size > 0 or from < to, 0 <= y < rows.size, gap.pixels.size == rows.size

  claim is_heard(gap.pixels[y], scene.entries + later, gap.strip, rows[y])
}

spec fn Scene.with_later(self, later: [Entry], end: Moment) -> Scene {
  Scene { ..self, end, entries: @entries + later }
}

// What's recorded after the picture's end has no bearing on its columns.
proof fn add_later(scene: Scene, later: [Entry], end: Moment) {
  require scene.is_valid(), is_within(later, scene.end, end), scene.end <= end
  require is_unbroken(later, scene.end, end)
  claim scene.with_later(later, end).is_faithful()

  timeline.splits_at(scene.drawn, scene.start, scene.end, scene.drawn.size)
  unfold scene.is_faithful()
}

pub proof fn shown_at(scene: Scene, position: Int, entry: Entry) {
  require scene.is_faithful(), 0 <= position < scene.drawn.size
  require scene.entries.has(entry), entry.overlaps(scene.drawn[position].strip)
  claim shows(scene.drawn[position], entry, scene.rows, scene.threshold)
}

// What Painter.paint claims is enough for a column to be painted.
pub proof fn paints(pixels: [u8], levels: [u8], rows: [Row]) {
  require levels.size > 0, pixels.size == rows.size, covers_every_bin(rows, 0, levels.size)
  require every y, row in rows { is_peak(pixels[y], levels, row.first_bin, row.last_bin + 1) }
  claim is_painted(pixels, levels, rows)
}

// Every time in a recording is in a column or a hole.
pub proof fn has_entry_at(entries: [Entry], start: Moment, end: Moment, time: Moment) {
  require is_unbroken(entries, start, end), start <= time < end
  decreases entries.size
  claim any entry in entries { entry.start <= time < entry.end }

  spec last = entries[entries.size - 1]
  if time < last.start {
    has_entry_at(entries[..entries.size - 1], start, last.start, time)
  }
}

// The time before any moment of a recording is either recorded or missing.
pub proof fn shares_out(entries: [Entry], start: Moment, end: Moment, time: Moment) {
  require is_unbroken(entries, start, end), every entry in entries { entry.start < entry.end }
  decreases entries.size
  claim start <= end
  claim recorded_micros(entries, time) + missing_micros(entries, time)
    == length_before(start, end, time)
  claim recorded_micros(entries, time) >= 0 and missing_micros(entries, time) >= 0

  if entries.size > 0 {
    shares_out(entries[..entries.size - 1], start, entries[entries.size - 1].start, time)
  }
}
