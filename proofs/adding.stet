// Why a picture's pixels, totals, passes and holes still agree with its recording after a column, a
// hole or a fold. A lemma can't take a Picture until they're known to, so each takes the picture as
// it was before, and the parts that changed.

part of batview

// Whether a picture would be true to its recording with some later entries and these other parts.
spec fn Picture.would_agree(
  self,
  later: [Entry],
  drawn: [Drawn],
  totals: Ledger,
  all: [Pass],
  missing: Holes,
) -> Bool {
  entries = @recorded + later
  Scene { ..@scene(), end: totals.end, drawn, entries }.is_faithful()
    and timeline.is_seamless(drawn, totals.start, totals.end)
    and timeline.adds_up(drawn, totals, @settings.gap_width)
    and passes.are_of(all, entries, @settings.threshold, @settings.pass_limit)
    and missing.are_of(entries)
}

proof fn column_agrees(
  before: Picture,
  column: Drawn,
  batch: Batch,
  index: Int,
  totals: Ledger,
  all: [Pass],
) {
  require before.is_up_to(batch, index), index < batch.size

  spec threshold = before.settings.threshold
  spec limit = before.settings.pass_limit
  spec entry = batch.entries()[index]
  spec levels = batch.columns(index, index + 1)
  spec start = before.ledger.end

  require column.strip == Strip { kind: :sound, start, end: totals.end }
  require column.pixels.size == before.rows().size
  require every y, row in before.rows() {
    painter.is_peak(column.pixels[y], levels, row.first_bin, row.last_bin + 1)
  }

  require totals.start == before.ledger.start, totals.end == batch.time_of(index + 1)
  require totals.silent == before.ledger.silent, totals.missing == before.ledger.missing
  require if batch.is_quiet(index, index + 1, threshold) {
    passes.has_same_bounds(all, before.passes())
  } else {
    passes.takes_in(all, before.passes(), start, totals.end, before.end())
      and passes.is_under_limit(start - all[all.size - 1].start, limit)
  }

  claim before.would_agree([entry], before.ring.drawn + [column], totals, all, before.holes)

  batch.entry_at(index)
  recording.paints(column.pixels, levels, before.rows())  // Each pixel is its row's peak.
  recording.add_column(before.scene(), column, entry)
  timeline.add_column(before.ring.drawn, before.ledger, totals, column, before.settings.gap_width)
  before.holes.add_recorded(before.recorded, [entry])
  if entry.is_loud(threshold) {
    passes.stay_true_with_call(
      all,
      before.passes(),
      before.recorded,
      entry,
      before.end(),
      threshold,
      limit,
    )
  } else {
    passes_agree(before, [entry], all)
  }
}

// The gap is at `from`, over any hole that the picture ended in.
proof fn hole_agrees(
  before: Picture,
  gap: Drawn,
  from: Int,
  totals: Ledger,
  all: [Pass],
  missing: Holes,
) {
  spec drawn = before.ring.drawn
  spec width = before.settings.gap_width
  spec start = before.ledger.end
  spec end = totals.end
  spec later = recording.hole(start, end)

  require start < end, from == drawn.size - if before.ends_in_hole() { width } else { 0 }
  require gap.strip == Strip { kind: :missing, start: timeline.time_at(drawn, from, start), end }
  require gap.pixels.size == before.rows().size, totals.start == before.ledger.start
  require totals.displayed == before.ledger.displayed, totals.silent == before.ledger.silent
  require passes.has_same_bounds(all, before.passes())
  require every time: Moment {
    missing_micros(missing.entries(), time)
      == missing_micros(before.holes.entries(), time) + recording.length_before(start, end, time)
  }

  claim before.would_agree(
    later,
    spliced(drawn, from, drawn.size, gap, width),
    totals,
    all,
    missing,
  )

  recording.add_hole(before.scene(), gap, from, width)
  timeline.add_hole(drawn, before.ledger, totals, gap, from, width)
  missing.add_missing(before.holes, before.recorded, start, end)
  passes_agree(before, later, all)
}

// The gap merges the silence from its first margin up to `to` with any later entries, whose peaks
// are in `base`.
proof fn fold_agrees(
  before: Picture,
  gap: Drawn,
  to: Int,
  later: [Entry],
  base: [u8],
  totals: Ledger,
  all: [Pass],
) {
  spec drawn = before.ring.drawn
  spec from = before.gap_from()
  spec width = before.settings.gap_width
  spec threshold = before.settings.threshold
  spec end = before.ledger.end

  require timeline.can_replace(drawn, end, from, to, gap.strip), gap.strip.kind is :silence
  require timeline.is_foldable(drawn, from, to, width), later.size > 0 or from < to
  require recording.is_within(later, end, totals.end), recording.is_unbroken(later, end, totals.end)
  require recording.is_summary(base, later, before.rows(), threshold)
  require recording.is_merged(gap.pixels, base, drawn, from, to), is_below(base, threshold)
  require totals.start == before.ledger.start, totals.missing == before.ledger.missing
  require totals.end == if to == drawn.size { gap.strip.end } else { end }
  require totals.displayed.micros()
    == before.ledger.displayed.micros() - timeline.total(drawn[from..to], :sound)
  require passes.has_same_bounds(all, before.passes())

  claim before.would_agree(later, spliced(drawn, from, to, gap, width), totals, all, before.holes)
  claim is_below(gap.pixels, threshold)

  recording.add_fold(before.scene(), gap, from, to, width, later, base)
  timeline.add_fold(drawn, before.ledger, totals, gap, from, to, width)
  before.holes.add_recorded(before.recorded, later)
  passes_agree(before, later, all)
}

// Entries that have no call leave every pass as true as it was.
proof fn passes_agree(before: Picture, later: [Entry], all: [Pass]) {
  spec threshold = before.settings.threshold
  spec limit = before.settings.pass_limit

  require passes.has_same_bounds(all, before.passes())
  require every entry in later { not entry.is_loud(threshold) }

  claim passes.are_of(all, before.recorded + later, threshold, limit)
}
