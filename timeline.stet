// Terms for claims about how pixel columns share out the time. None of this is built.

import ./ring { Drawn, Kind, spliced }

// Whether the columns run from start to end, with no time skipped or shown twice. Each begins where
// the one before it ends, except that the columns of one gap are all alike.
pub spec fn is_seamless(drawn: [Drawn], start: Moment, end: Moment) -> Bool {
  time_at(drawn, 0, end) == start
    and (every column in drawn { column.strip.start < column.strip.end })
    and every position, column in drawn {
      column.strip.end == time_at(drawn, position + 1, end) or continues_gap(drawn, position + 1)
    }
}

// Returns when a column begins, or `end` if there's none at that position.
pub spec fn time_at(drawn: [Drawn], position: Int, end: Moment) -> Moment {
  if 0 <= position < drawn.size { drawn[position].strip.start } else { end }
}

pub spec fn continues_gap(drawn: [Drawn], position: Int) -> Bool {
  0 < position < drawn.size
    and drawn[position].strip.kind is not :sound
    and drawn[position] == drawn[position - 1]
}

// Whether the columns in from..from + width are one gap, and all of it.
pub spec fn is_gap(drawn: [Drawn], from: Int, width: Int, kind: Kind) -> Bool {
  0 <= from < from + width <= drawn.size
    and drawn[from].strip.kind == kind
    and not continues_gap(drawn, from)
    and not continues_gap(drawn, from + width)
    and every position in from..from + width { drawn[position] == drawn[from] }
}

// Wherever one column or gap meets the next, all that's on the left is earlier than all that's on
// the right.
pub proof fn splits_at(drawn: [Drawn], start: Moment, end: Moment, at: Int) {
  require is_seamless(drawn, start, end), 0 <= at <= drawn.size, not continues_gap(drawn, at)
  claim every position in 0..at { drawn[position].strip.end <= time_at(drawn, at, end) }
  claim every position in at..=drawn.size {
    time_at(drawn, at, end) <= time_at(drawn, position, end)
  }

  prove every position in 0..at { drawn[position].strip.end <= time_at(drawn, at, end) } by {
    ends_by(drawn, start, end, position, at)
  }

  prove every position in at..=drawn.size {
    time_at(drawn, at, end) <= time_at(drawn, position, end)
  } by {
    never_goes_back(drawn, start, end, at, position)
  }
}

proof fn never_goes_back(drawn: [Drawn], start: Moment, end: Moment, from: Int, to: Int) {
  require is_seamless(drawn, start, end), 0 <= from <= to <= drawn.size
  decreases to - from
  claim time_at(drawn, from, end) <= time_at(drawn, to, end)

  if from < to { never_goes_back(drawn, start, end, from + 1, to) }
}

proof fn ends_by(drawn: [Drawn], start: Moment, end: Moment, position: Int, at: Int) {
  require is_seamless(drawn, start, end),
    0 <= position < at <= drawn.size,
    not continues_gap(drawn, at)
  decreases at - position
  claim drawn[position].strip.end <= time_at(drawn, at, end)

  never_goes_back(drawn, start, end, position + 1, at)
  if position + 1 < at { ends_by(drawn, start, end, position + 1, at) }
}
