// Terms for claims about how pixel columns share out the time. None of this is built.

part proofs/timeline

import ./ledger { Ledger }
import ./ring { Drawn, Kind, Strip, spliced }

// Whether the columns run from start to end, with no time skipped or shown twice. Each begins where
// the one before it ends, except that the columns of one gap are all alike.
pub spec fn is_seamless(drawn: [Drawn], start: Moment, end: Moment) -> Bool {
  opaque

  time_at(drawn, 0, end) == start
    and (every column in drawn { column.strip.start < column.strip.end })
    and every position, column in drawn {
      column.strip.end == time_at(drawn, position + 1, end) or continues_gap(drawn, position + 1)
    }
}

// Returns when a column begins, or `end` if there's none at that position.
pub spec fn time_at(drawn: [Drawn], position: Int, end: Moment) -> Moment {
  if 0 <= position < drawn.size { drawn[position].strip.start } else { end }
}

pub spec fn continues_gap(drawn: [Drawn], position: Int) -> Bool {
  0 < position < drawn.size
    and drawn[position].strip.kind is not :sound
    and drawn[position] == drawn[position - 1]
}

// Whether each of the ledger's totals is the time that the columns of its kind cover.
pub spec fn adds_up(drawn: [Drawn], ledger: Ledger, gap_width: Int) -> Bool {
  opaque

  total(drawn, :sound) == ledger.displayed.micros()
    and total(drawn, :silence) == gap_width * ledger.silent.micros()
    and total(drawn, :missing) == gap_width * ledger.missing.micros()
}

// Returns the microseconds that the columns of one kind cover. A gap counts once for each column.
pub spec fn total(drawn: [Drawn], kind: Kind) -> Int { drawn.sum(column => share(column, kind)) }

spec fn share(column: Drawn, kind: Kind) -> Int {
  if column.strip.kind == kind { (column.strip.end - column.strip.start).micros() } else { 0 }
}

// Whether the columns in from..from + width are one gap, and all of it.
pub spec fn is_gap(drawn: [Drawn], from: Int, width: Int, kind: Kind) -> Bool {
  0 <= from < from + width <= drawn.size
    and drawn[from].strip.kind == kind
    and not continues_gap(drawn, from)
    and not continues_gap(drawn, from + width)
    and every position in from..from + width { drawn[position] == drawn[from] }
}
