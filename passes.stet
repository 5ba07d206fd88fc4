// Groups a night's loud columns into bat passes, and keeps them all.

import ./peaks
import ./ring { Strip }
import ./scale { Band }

// A series of loud columns, each of which starts less than one pause after the one before it ends.
pub data Pass {
  start: Moment,        // when its first loud column starts
  end: Moment,          // when its last loud column ends
  first_position: Int,  // where those two columns are, even if they've scrolled away
  last_position: Int,
  pulse_count: Int,      // runs of loud columns with no time between them
  low_hz: F64,           // the bottom of the lowest bin that reached the threshold
  high_hz: F64,          // the top of the highest
  peak_level: u8,        // its strongest level
  peak_hz: F64,          // the middle of the lowest bin that had that level
  is_interrupted: Bool,  // Some time is missing inside it, or less than one pause from it.
  is_open: Bool,         // The picture ends less than one pause after it, so it may still change.
}

// Returns the pass that a loud column makes by itself.
pub fn of_column(strip: Strip, position: Int, levels: [u8], band: Band, threshold: u8) -> Pass {
  (low_bin, high_bin, peak_bin) = peaks.loud_bins(levels, threshold)
  Pass {
    start: strip.start,
    end: strip.end,
    first_position: position,
    last_position: position,
    pulse_count: 1,
    low_hz: band.bin_floor(low_bin),
    high_hz: band.bin_ceiling(high_bin),
    peak_level: levels[peak_bin],
    peak_hz: band.bin_middle(peak_bin),
    is_interrupted: false,
    is_open: true,
  }
}

// Takes in a later loud column.
fn Pass.join(edit self, column: Pass) {
  if column.start > @end { @pulse_count += 1 }
  @end = column.end
  @last_position = column.last_position
  @low_hz = min(@low_hz, column.low_hz)
  @high_hz = max(@high_hz, column.high_hz)
  if column.peak_level > @peak_level
      or (column.peak_level == @peak_level and column.peak_hz < @peak_hz) {
    @peak_level = column.peak_level
    @peak_hz = column.peak_hz
  }
}

// The passes of a recording, in order. It has to be told of all the time, whether that's loud,
// quiet or missing.
pub type PassList {
  pub readonly pause: Duration,
  pub readonly all: List<Pass> = [],
  last_hole_end: Moment? = none,
}

pub fn PassList.new(pause: Duration) -> PassList { PassList { pause } }

pub fn PassList.add_loud(edit self, column: Pass) {
  if @is_latest_open() {
    @all[@all.size - 1].join(column)
  } else {
    is_interrupted = @last_hole_end is some(end) and column.start - end < @pause
    @all.push(Pass { ..column, is_interrupted })
  }
}

pub fn PassList.add_quiet(edit self, until: Moment) {
  if @is_latest_open() {
    edit latest = @all[@all.size - 1]
    latest.is_open = until - latest.end < @pause
  }
}

pub fn PassList.add_hole(edit self, until: Moment) {
  if @is_latest_open() { @all[@all.size - 1].is_interrupted = true }
  @last_hole_end = until
  @add_quiet(until)
}

fn PassList.is_latest_open(self) -> Bool { @all.last() is some(latest) and latest.is_open }

// Returns how many passes start before a time.
pub fn PassList.count_before(self, time: Moment) -> Int {
  @all.partition_point(pass => pass.start < time)
}
