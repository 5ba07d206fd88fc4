// A plain version of the passes, which keeps the whole recording and works them out afresh. Times
// are in microseconds.
import batview { Band, Pass }

import ../helpers/basics { us }
import ./column { Column }

pub const band = Band { low_hz: 1000.0, high_hz: 6000.0, bin_count: 5 }
pub const threshold = u8(100)

// All that a picture was given. A time is missing if no column covers it.
pub data Night { start: Int, end: Int, columns: List<Column> = [] }

pub fn Night.missing_times(self) -> List<Int> {
  var is_missing = List.filled(@end - @start, true)
  for column in @columns {
    is_missing[column.start - @start..column.end - @start].fill(false)
  }

  List.filled_by(is_missing.size, i => @start + i).filter(time => is_missing[time - @start])
}

// The positions are left at 0, since this knows nothing of the layout.
pub fn Night.passes(self, pause: Int, limit: Int?) -> List<Pass> {
  longest = limit else @end - @start + 1  // This is longer than the night.
  var groups = List<List<Column>>(), latest_start = 0, latest_end = 0
  for column in @columns.filter(column => column.is_loud(threshold)) {
    if groups.is_empty()
        or column.start - latest_end >= pause
        or column.start - latest_start >= longest {
      groups.push([])
      latest_start = column.start
    }

    groups[groups.size - 1].push(column)
    latest_end = column.end
  }

  missing = @missing_times()
  groups.map(group => {
    start = group[0].start
    end = group[group.size - 1].end
    peak_level = group.flat_map(column => column.levels).max() else 0
    bins = [0, 1, 2, 3, 4].filter(bin => group.any(column => column.levels[bin] >= threshold))
    peak_bins = bins.filter(bin => group.any(column => column.levels[bin] == peak_level))
    closing_time = min(end + pause, start + longest)  // Nothing from then on may change it.
    Pass {
      start: us(start),
      end: us(end),
      first_position: 0,
      last_position: 0,
      pulse_count: group.count(column => not group.any(other => other.end == column.start)),
      low_hz: F64(1000 + 1000 * bins[0]),
      high_hz: F64(2000 + 1000 * bins[bins.size - 1]),
      peak_level,
      peak_hz: F64(1500 + 1000 * peak_bins[0]),
      is_interrupted: missing.any(time => start - pause <= time < closing_time),
      is_open: @end < closing_time,
    }
  })
}
