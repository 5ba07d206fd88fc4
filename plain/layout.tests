// A plain version of the layout, which keeps the whole recording and lays it out afresh.
import batview { Band, Kind, Settings }

import ./column { Column }

// A call, a margin's column or a gap, with the recorded columns that it covers.
pub data Piece { kind: Kind, start: Int, end: Int, columns: List<Column> }

fn piece_of(kind: Kind, columns: [Column]) -> Piece {
  Piece { kind, start: columns[0].start, end: columns[columns.size - 1].end, columns }
}

// Lays out a recording that began at 0 and has reached `end`.
pub fn lay_out(columns: [Column], end: Int, settings: Settings) -> List<Piece> {
  var pieces = List<Piece>(), now = 0, at = 0
  while at < columns.size {
    if columns[at].start > now {
      pieces.push(Piece { kind: :missing, start: now, end: columns[at].start, columns: [] })
    }

    var next = at + 1
    while next < columns.size
        and columns[next].start == columns[next - 1].end
        and not columns[next - 1].is_loud(settings.threshold)
        and not columns[next].is_loud(settings.threshold) {
      next += 1
    }

    margin = if next - at > settings.fold_after { Int(settings.margin) } else { next - at }
    for i in at..next {
      if i < at + margin or i >= next - margin {
        pieces.push(piece_of(:sound, columns[i..i + 1]))
      } else if i == at + margin {
        pieces.push(piece_of(:silence, columns[i..next - margin]))
      }
    }

    now = columns[next - 1].end
    at = next
  }

  if end > now {
    pieces.push(Piece { kind: :missing, start: now, end, columns: [] })
  }

  pieces
}

// Seven bins of 1 kHz, shown as three octaves.
pub const band = Band { low_hz: 1000.0, high_hz: 8000.0, bin_count: 7 }
const bins_of_rows = [(3, 7), (1, 3), (0, 1)]

pub fn pixels_of(piece: Piece) -> List<u8> {
  bins_of_rows.map(((from, to)) => {
    piece.columns.flat_map(column => column.levels[from..to].list()).max() else 0
  })
}

// Returns the piece that each pixel column belongs to.
pub fn spread(pieces: [Piece], settings: Settings) -> List<Piece> {
  pieces.flat_map(
    piece => List.filled(if piece.kind is :sound { 1 } else { settings.gap_width }, piece)
  )
}
