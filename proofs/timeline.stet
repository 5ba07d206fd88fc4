// Why adding a column, a hole or a fold keeps a picture seamless, and what it does to the totals.

part of timeline

pub proof fn add_column(drawn: [Drawn], before: Ledger, after: Ledger, column: Drawn, width: Int) {
  require is_seamless(drawn, before.start, before.end), adds_up(drawn, before, width)
  require column.strip == Strip { kind: :sound, start: before.end, end: after.end }
  require before.end < after.end, after.start == before.start
  require after.silent == before.silent, after.missing == before.missing
  claim is_seamless(drawn + [column], after.start, after.end)
  claim adds_up(drawn + [column], after, width)
}

pub proof fn add_hole(
  drawn: [Drawn],
  before: Ledger,
  after: Ledger,
  gap: Drawn,
  from: Int,
  width: Int,
) {
  require is_seamless(drawn, before.start, before.end), adds_up(drawn, before, width), width >= 1
  require from == drawn.size
    or (from == drawn.size - width and is_gap(drawn, from, width, :missing))
  require gap.strip
    == Strip { kind: :missing, start: time_at(drawn, from, before.end), end: after.end }
  require before.end < after.end, after.start == before.start
  require after.displayed == before.displayed, after.silent == before.silent

  spec marked = spliced(drawn, from, drawn.size, gap, width)
  claim is_seamless(marked, after.start, after.end) and adds_up(marked, after, width)

  stays_seamless(drawn, before.start, before.end, from, drawn.size, gap, width)
  totals_after_splice(drawn, from, drawn.size, gap, width)
  spec added = after.missing.micros() - before.missing.micros()
  if from < drawn.size {
    prove drawn[from].strip.end == before.end by {
      meets_next(drawn, before.start, before.end, drawn.size - 1)
    }

    totals_of_gap(drawn[from..], drawn[from])
    prove share(gap, :missing) == share(drawn[from], :missing) + added
  }

  prove total(marked, :missing) == total(drawn, :missing) + width * added
}

pub proof fn add_fold(
  drawn: [Drawn],
  before: Ledger,
  after: Ledger,
  gap: Drawn,
  from: Int,
  to: Int,
  width: Int,
) {
  require is_seamless(drawn, before.start, before.end), adds_up(drawn, before, width), width >= 1
  require can_replace(drawn, before.end, from, to, gap.strip), is_foldable(drawn, from, to, width)
  require gap.strip.kind is :silence, after.start == before.start, after.missing == before.missing
  require after.end == if to == drawn.size { gap.strip.end } else { before.end }
  require after.displayed.micros() == before.displayed.micros() - total(drawn[from..to], :sound)

  spec folded = spliced(drawn, from, to, gap, width)
  claim is_seamless(folded, after.start, after.end) and adds_up(folded, after, width)

  never_goes_back(drawn, before.start, before.end, to, drawn.size)
  stays_seamless(drawn, before.start, before.end, from, to, gap, width)
  totals_after_splice(drawn, from, to, gap, width)
  totals_of_run(drawn, before.start, before.end, from, to, width)
  spec added = after.silent.micros() - before.silent.micros()
  spec length = (time_at(drawn, to, before.end) - gap.strip.start).micros()
  prove share(gap, :silence) == length - total(drawn[from..to], :sound) + added
  prove total(folded, :silence) == total(drawn, :silence) + width * added
}

// Whether a gap takes over just the time of the columns in from..to. If they're the last, it may
// take later time too.
pub spec fn can_replace(drawn: [Drawn], end: Moment, from: Int, to: Int, gap: Strip) -> Bool {
  0 <= from <= to <= drawn.size
    and not continues_gap(drawn, from)
    and not continues_gap(drawn, to)
    and gap.kind is not :sound
    and gap.start == time_at(drawn, from, end)
    and ((from < to and gap.end == time_at(drawn, to, end)) or (to == drawn.size and gap.end > end))
}

// Whether the columns in from..to are at full width, after any one gap of silence.
pub spec fn is_foldable(drawn: [Drawn], from: Int, to: Int, width: Int) -> Bool {
  0 <= from <= to <= drawn.size and every position in from..to {
    drawn[position].strip.kind is :sound
      or (is_gap(drawn, from, width, :silence) and position < from + width <= to)
  }
}

proof fn stays_seamless(
  drawn: [Drawn],
  start: Moment,
  end: Moment,
  from: Int,
  to: Int,
  gap: Drawn,
  width: Int,
) {
  require is_seamless(drawn, start, end), can_replace(drawn, end, from, to, gap.strip), width >= 1

  spec after = spliced(drawn, from, to, gap, width)
  claim is_seamless(after, start, max(end, gap.strip.end))

  splits_at(drawn, start, end, to)
}

pub proof fn meets_next(drawn: [Drawn], start: Moment, end: Moment, position: Int) {
  require is_seamless(drawn, start, end), 0 <= position < drawn.size
  claim drawn[position].strip.start < drawn[position].strip.end
  claim drawn[position].strip.end == time_at(drawn, position + 1, end)
    or continues_gap(drawn, position + 1)
}

// Wherever one column or gap meets the next, all that's on the left is earlier than all that's on
// the right.
pub proof fn splits_at(drawn: [Drawn], start: Moment, end: Moment, at: Int) {
  require is_seamless(drawn, start, end), 0 <= at <= drawn.size, not continues_gap(drawn, at)
  claim every position in 0..at { drawn[position].strip.end <= time_at(drawn, at, end) }
  claim every position in at..=drawn.size {
    time_at(drawn, at, end) <= time_at(drawn, position, end)
  }
}

pub proof fn is_in_order(drawn: [Drawn], start: Moment, end: Moment) {
  require is_seamless(drawn, start, end)
  claim every j, later in drawn {
    every i in 0..j {
      drawn[i].strip.start <= later.strip.start and drawn[i].strip.end <= later.strip.end
    }
  }
}

proof fn never_goes_back(drawn: [Drawn], start: Moment, end: Moment, from: Int, to: Int) {
  require is_seamless(drawn, start, end), 0 <= from <= to <= drawn.size
  decreases to - from
  claim time_at(drawn, from, end) <= time_at(drawn, to, end)

  if from < to { never_goes_back(drawn, start, end, from + 1, to) }
}

proof fn totals_of_gap(drawn: [Drawn], gap: Drawn) {
  require every column in drawn { column == gap }
  decreases drawn.size
  claim every kind: Kind { total(drawn, kind) == drawn.size * share(gap, kind) }

  if drawn.size > 0 { totals_of_gap(drawn[..drawn.size - 1], gap) }
}

proof fn totals_after_splice(drawn: [Drawn], from: Int, to: Int, gap: Drawn, width: Int) {
  require 0 <= from <= to <= drawn.size, width >= 0
  claim every kind: Kind {
    total(spliced(drawn, from, to, gap, width), kind)
      == total(drawn, kind) - total(drawn[from..to], kind) + width * share(gap, kind)
  }
}

// The time that's about to be folded is all displayed or silent, and none of it is missing.
proof fn totals_of_run(drawn: [Drawn], start: Moment, end: Moment, from: Int, to: Int, width: Int) {
  require is_seamless(drawn, start, end), is_foldable(drawn, from, to, width)
  decreases to - from

  spec length = (time_at(drawn, to, end) - time_at(drawn, from, end)).micros()
  claim total(drawn[from..to], :missing) == 0
  claim total(drawn[from..to], :silence) == width * (length - total(drawn[from..to], :sound))

  if from < to {
    meets_next(drawn, start, end, to - 1)
    if drawn[to - 1].strip.kind is :sound {
      totals_of_run(drawn, start, end, from, to - 1, width)
    } else {
      totals_of_gap(drawn[from..to], drawn[from])
    }
  }
}

// Returns a column in from..to that covers a time.
pub spec fn position_of(
  drawn: [Drawn],
  start: Moment,
  end: Moment,
  from: Int,
  to: Int,
  time: Moment,
) -> Int {
  opaque

  require is_seamless(drawn, start, end), 0 <= from <= to <= drawn.size
  require time_at(drawn, from, end) <= time < time_at(drawn, to, end)
  decreases to - from
  claim from <= result < to and drawn[result].strip.start <= time < drawn[result].strip.end

  proof meets_next(drawn, start, end, from)

  if time < time_at(drawn, from + 1, end) {
    from
  } else {
    position_of(drawn, start, end, from + 1, to, time)
  }
}

pub proof fn is_inside(drawn: [Drawn], start: Moment, end: Moment, position: Int) {
  require is_seamless(drawn, start, end), 0 <= position < drawn.size
  claim start <= drawn[position].strip.start and drawn[position].strip.end <= end

  splits_at(drawn, start, end, drawn.size)
}
