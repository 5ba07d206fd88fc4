// Groups a night's loud columns into bat passes, and keeps them all.

part proofs/passes

import ./band { Band }
import ./peaks
import ./recording { Entry }
import ./ring { Drawn, Strip }

// A series of loud columns, each of which starts less than one pause after the one before it ends,
// and less than any limit after the first starts.
pub data Pass {
  start: Moment,         // when its first loud column starts
  end: Moment,           // when its last loud column ends
  first_position: Int,   // where the first is, even if it has scrolled away
  last_position: Int,    // where the last is
  pulse_count: Int,      // runs of loud columns with no time between them
  low_hz: F64,           // the bottom of the lowest bin that reached the threshold
  high_hz: F64,          // the top of the highest
  peak_level: u8,        // its strongest level
  peak_hz: F64,          // the middle of the lowest bin that had that level
  is_interrupted: Bool,  // Time is missing less than one pause before it, or while it was open.
  is_open: Bool,         // Neither a pause nor the limit has ended it, so it may still change.
}

// Returns the pass that a loud column makes by itself.
pub fn of_column(strip: Strip, position: Int, levels: [u8], band: Band, threshold: u8) -> Pass {
  (low_bin, high_bin, peak_bin) = peaks.loud_bins(levels, threshold)
  Pass {
    start: strip.start,
    end: strip.end,
    first_position: position,
    last_position: position,
    pulse_count: 1,
    low_hz: band.bin_floor(low_bin),
    high_hz: band.bin_ceiling(high_bin),
    peak_level: levels[peak_bin],
    peak_hz: band.bin_middle(peak_bin),
    is_interrupted: false,
    is_open: true,
  }
}

// Takes in a later loud column.
fn Pass.join(edit self, column: Pass) {
  if column.start > @end { @pulse_count += 1 }
  @end = column.end
  @last_position = column.last_position
  @low_hz = min(@low_hz, column.low_hz)
  @high_hz = max(@high_hz, column.high_hz)
  if column.peak_level > @peak_level
      or (column.peak_level == @peak_level and column.peak_hz < @peak_hz) {
    @peak_level = column.peak_level
    @peak_hz = column.peak_hz
  }
}

// Closes the pass if the recording has reached a whole pause after its end, or the limit after its
// start.
fn Pass.close_if_over(edit self, now: Moment, pause: Duration, limit: Duration?) {
  if now - @end >= pause or (limit is some(longest) and now - @start >= longest) {
    @is_open = false
  }
}

// The passes of a recording, in order. It has to be told of all the time, whether that's loud,
// quiet or missing.
pub type PassList {
  pub readonly pause: Duration,
  pub readonly limit: Duration?,
  pub readonly all: List<Pass> = [],
  last_hole_end: Moment? = none,

  // How far the recording has got. This is only kept in proofs.
  pub readonly end: ProofOnly<Moment>,
}
  claim @pause > 0s and is_under_limit(0s, @limit)
  claim every pass in @all {
    pass.start < pass.end <= @end and pass.first_position <= pass.last_position
  }

  // A pass is open until a pause has gone by or the limit is reached, and the next starts no
  // sooner.
  claim every pass in @all {
    pass.is_open == (@end - pass.end < @pause and is_under_limit(@end - pass.start, @limit))
  }
  claim every j, later in @all {
    every i in 0..j {
      (later.start - @all[i].end >= @pause
          or not is_under_limit(later.start - @all[i].start, @limit))
        and @all[i].end <= later.start
        and @all[i].last_position < later.first_position
    }
  }

// Whether a length of time is less than the limit, if there is one.
pub spec fn is_under_limit(length: Duration, limit: Duration?) -> Bool {
  match limit {
    some(longest) => length < longest
    none => true
  }
}

// Whether every pass that had closed is still there, and just as it was.
pub spec fn PassList.keeps_closed_of(self, before: PassList) -> Bool {
  before.all.size <= @all.size
    and every i, pass in before.all { pass.is_open or identical(@all[i], pass) }
}

pub fn PassList.new(pause: Duration, limit: Duration?, start: Moment) -> PassList {
  require pause > 0s
  proved require is_under_limit(0s, limit)

  PassList { pause, limit, end: proof_only(start) }
}

pub fn PassList.add_loud(edit self, column: Pass) {
  proved require @end == column.start < column.end and column.is_open
  proved require column.first_position == column.last_position
  proved require every pass in @all { pass.last_position < column.first_position }
  claim @end == column.end and @keeps_closed_of(old self)
  claim takes_in(@all, old @all, column.start, column.end, column.last_position)
  claim is_under_limit(column.start - @all[@all.size - 1].start, @limit)

  if @is_latest_open() {
    @all[@all.size - 1].join(column)
  } else {
    is_interrupted = @last_hole_end is some(end) and column.start - end < @pause
    @all.push(Pass { ..column, is_interrupted })
  }

  @all[@all.size - 1].close_if_over(column.end, @pause, @limit)
  @end = proof_only(column.end)
}

// Lets time go by with no loud column in it, which may close the latest pass.
pub fn PassList.advance_to(edit self, until: Moment) {
  proved require until >= @end
  claim @end == until and @keeps_closed_of(old self) and has_same_bounds(@all, old @all)

  if @is_latest_open() { @all[@all.size - 1].close_if_over(until, @pause, @limit) }
  @end = proof_only(until)
}

pub fn PassList.add_hole(edit self, until: Moment) {
  proved require until >= @end
  claim @end == until and @keeps_closed_of(old self) and has_same_bounds(@all, old @all)

  // A pass that the limit has closed may be less than a pause ago, but it must never change.
  if @is_latest_open() { @all[@all.size - 1].is_interrupted = true }
  @last_hole_end = until
  @advance_to(until)
}

fn PassList.is_latest_open(self) -> Bool { @all.last() is some(latest) and latest.is_open }

// Returns how many passes start before a time.
pub fn PassList.count_before(self, time: Moment) -> Int {
  claim result == @all.count(pass => pass.start < time)
  claim every i, pass in @all { (pass.start < time) == (i < result) }

  @all.partition_point(pass => pass.start < time)
}

// Whether each pass's positions are before end_position, and are columns at full width that have
// its start and its end.
pub spec fn are_placed(passes: [Pass], drawn: [Drawn], end_position: Int) -> Bool {
  opaque

  every pass in passes {
    0 <= pass.first_position <= pass.last_position < min(end_position, drawn.size)
      and drawn[pass.first_position].strip.kind is :sound
      and drawn[pass.first_position].strip.start == pass.start
      and drawn[pass.last_position].strip.kind is :sound
      and drawn[pass.last_position].strip.end == pass.end
  }
}

// Whether every loud column is in a pass that started less than the limit before it, and every pass
// begins and ends with a loud column.
pub spec fn are_of(passes: [Pass], entries: [Entry], threshold: u8, limit: Duration?) -> Bool {
  opaque

  (every entry in entries {
    if entry.is_loud(threshold) {
      any pass in passes {
        pass.start <= entry.start
          and entry.end <= pass.end
          and is_under_limit(entry.start - pass.start, limit)
      }
    }
  })
    and every pass in passes {
      (any entry in entries { entry.is_loud(threshold) and entry.start == pass.start })
        and any entry in entries { entry.is_loud(threshold) and entry.end == pass.end }
    }
}
