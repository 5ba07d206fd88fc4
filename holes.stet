// Keeps every stretch of missing time, since the ring forgets those that scroll away.

// The running total lets a search take the place of a sum.
data Hole { start: Moment, end: Moment, missing_before: Duration }

pub type Holes { all: List<Hole> = [] }

pub fn Holes.new() -> Holes { Holes {} }

// Adds a hole that's later than all the others. If it touches the last, it only lengthens that.
pub fn Holes.add(edit self, start: Moment, end: Moment) {
  if @all.last()?.end == start {
    @all[@all.size - 1].end = end
  } else {
    @all.push(Hole { start, end, missing_before: @missing_before(start) })
  }
}

// Returns how much of the time before a moment is missing.
pub fn Holes.missing_before(self, time: Moment) -> Duration {
  count = @all.partition_point(hole => hole.start < time)
  if count == 0 { return 0s }
  hole = @all[count - 1]
  hole.missing_before + (min(time, hole.end) - hole.start)
}
