// The columns of one call of push.

import ./count { Count }
import ./peaks { is_held }
import ./recording { Entry, is_painted, is_summary, is_unbroken, is_within, partway }
import ./rows { Row }

pub data Batch { start: Moment, end: Moment, levels: [u8], bin_count: Count, size: Size }
  where 1 <= size <= (end - start).micros() and levels.size == size * bin_count

pub fn Batch.columns(self, from: Int, to: Int) -> [u8] {
  @levels[from * @bin_count..to * @bin_count]
}

// Returns when a column begins. Each time is rounded down by itself, so errors don't add up.
pub fn Batch.time_of(self, index: Int) -> Moment {
  require 0 <= index <= @size
  claim result == partway(@start, @end, index, @size)

  @start + ((@end - @start).micros().mul_div(index, @size, :floor) else never) * 1us
}

pub spec fn Batch.is_quiet(self, from: Int, to: Int, threshold: u8) -> Bool {
  every i, level in @levels {
    if from * @bin_count <= i < to * @bin_count { level < threshold }
  }
}

pub spec fn Batch.entries(self) -> [Entry] {
  claim result.size == @size

  recording.columns(@start, @end, @levels, @bin_count)
}

pub proof fn Batch.entry_at(self, index: Int) {
  require 0 <= index < @size

  spec entry = @entries()[index]
  claim entry.start == @time_of(index)
    and entry.end == @time_of(index + 1)
    and entry.start < entry.end
  claim entry.levels == @columns(index, index + 1) and entry.levels.size == @bin_count

  unfold recording.columns(@start, @end, @levels, @bin_count)
  @is_in_order(index, index + 1)
}

pub proof fn Batch.is_in_order(self, from: Int, to: Int) {
  require 0 <= from <= to <= @size
  claim if from < to { @time_of(from) < @time_of(to) }
}

pub proof fn Batch.has_no_break(self, from: Int, to: Int) {
  require 0 <= from <= to <= @size

  spec later = @entries()[from..to]
  claim is_unbroken(later, @time_of(from), @time_of(to))

  prove every i, entry in later {
    entry.start == @time_of(from + i) and entry.end == @time_of(from + i + 1)
  }
}

// Painting the strongest level of each bin is as good as painting each column and merging them.
pub proof fn Batch.summarize(
  self,
  from: Int,
  to: Int,
  bin_peaks: [u8],
  pixels: [u8],
  rows: [Row],
  threshold: u8,
) {
  require 0 <= from < to <= @size, @is_quiet(from, to, threshold), bin_peaks.size == @bin_count
  require every bin, peak in bin_peaks {
    is_held(peak, 0, @columns(from, to), @bin_count, bin, to - from)
  }

  require is_painted(pixels, bin_peaks, rows)

  spec later = @entries()[from..to]
  claim is_summary(pixels, later, rows, threshold)
  claim is_within(later, @time_of(from), @time_of(to))

  prove every i, entry in later {
    @time_of(from) <= entry.start < entry.end <= @time_of(to) and entry.levels.size == @bin_count
  } by {
    @entry_at(from + i)
    @is_in_order(from, from + i)
    @is_in_order(from + i + 1, to)
  }

  prove every i, entry in later {
    every bin, level in entry.levels {
      level == @columns(from, to)[i * @bin_count + bin] and level < threshold
    }
  } by {
    @levels_at(from, to, i, threshold)
  }

  prove every bin, peak in bin_peaks {
    any entry in later { entry.levels[bin] == peak }
  } by {
    prove later[0].levels[bin] <= peak
  }
}

proof fn Batch.levels_at(self, from: Int, to: Int, i: Int, threshold: u8) {
  require 0 <= from <= from + i < to <= @size, @is_quiet(from, to, threshold)
  claim every bin, level in @entries()[from + i].levels {
    level == @columns(from, to)[i * @bin_count + bin] and level < threshold
  }

  @entry_at(from + i)
}
