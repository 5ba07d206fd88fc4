// The account of where a picture's time has gone.

import ./ring { Kind }

// The totals are for the whole recording, including what has scrolled out of the buffer.
pub type Ledger {
  pub readonly start: Moment,
  pub readonly end: Moment,
  pub readonly displayed: Duration = 0s,  // shown at full width
  pub readonly silent: Duration = 0s,     // recorded, and folded because it was quiet
  pub readonly missing: Duration = 0s,    // never recorded
}
  claim @displayed >= 0s and @silent >= 0s and @missing >= 0s

  // This is in microseconds because a sum of Durations is clamped.
  claim @displayed.micros() + @silent.micros() + @missing.micros() == (@end - @start).micros()

internal fn Ledger.new(start: Moment) -> Ledger { Ledger { start, end: start } }

pub fn Ledger.elapsed(self) -> Duration {
  claim result == @displayed + @folded()

  @end - @start
}

// Returns how much of the elapsed time is before a moment.
internal fn Ledger.elapsed_before(self, time: Moment) -> Duration {
  min(max(time, @start), @end) - @start
}

// Returns the time that's inside gaps of either kind.
pub fn Ledger.folded(self) -> Duration { @silent + @missing }

// Counts the time from the ledger's end to a later one.
internal fn Ledger.advance(edit self, kind: Kind, to: Moment) {
  require to >= @end

  match kind {
    :sound => @displayed += to - @end
    :silence => @silent += to - @end
    :missing => @missing += to - @end
  }

  @end = to
}

// Counts some time that was displayed as folded silence instead.
internal fn Ledger.fold(edit self, duration: Duration) {
  require 0s <= duration <= @displayed

  @displayed -= duration
  @silent += duration
}
