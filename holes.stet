// Keeps every stretch of missing time, since the ring forgets those that scroll away.

part proofs/holes

import ./recording { Entry, length_before, missing_micros }

// Keeping the total length of the earlier holes lets a search take the place of a sum.
data Hole { start: Moment, end: Moment, earlier_total: Duration }

pub type Holes { all: List<Hole> = [] }
  claim every hole in @all { hole.start < hole.end }
  claim every j, later in @all {
    every i in 0..j { @all[i].end < later.start }
  }
  claim every i, hole in @all {
    hole.earlier_total.micros() == if i == 0 { 0 } else { @all[i - 1].running_total() }
  }
  claim every hole in @all { 0s <= hole.earlier_total <= hole.start - @all[0].start }

pub fn Holes.new() -> Holes { Holes {} }

// Adds a hole that's later than all the others. If it touches the last, it only lengthens that.
pub fn Holes.add(edit self, start: Moment, end: Moment) {
  proved require start < end and @end_by(start)
  claim @end_by(end)
  claim every time: Moment {
    missing_micros(@entries(), time)
      == missing_micros((old self).entries(), time) + length_before(start, end, time)
  }

  if @all.last()?.end == start {
    @all[@all.size - 1].end = end
  } else {
    @all.push(Hole { start, end, earlier_total: @missing_before(start) })
  }
}

// Returns how much of the time before a moment is missing.
pub fn Holes.missing_before(self, time: Moment) -> Duration {
  claim result.micros() == missing_micros(@entries(), time)

  count = @all.partition_point(hole => hole.start < time)
  proof @adds_up(time, count, @all.size)
  if count == 0 { return 0s }
  hole = @all[count - 1]
  hole.earlier_total + (min(time, hole.end) - hole.start)
}

// Returns the holes as a recording that has no columns.
pub spec fn Holes.entries(self) -> [Entry] {
  @all.map(hole => Entry { start: hole.start, end: hole.end, levels: [] })
}

pub spec fn Holes.end_by(self, time: Moment) -> Bool {
  every hole in @all { hole.end <= time }
}

// Whether the holes have the same missing time as the recording, up to any moment.
pub spec fn Holes.are_of(self, entries: [Entry]) -> Bool {
  opaque

  every time: Moment {
    missing_micros(@entries(), time) == missing_micros(entries, time)
  }
}
