// Why the running totals give the time that's missing from the recording.

part of holes

spec fn Hole.running_total(self) -> Int { @earlier_total.micros() + (@end - @start).micros() }

// Of the first `size` holes, only the `count` that start before a time add to its total, and only
// the last of those can be cut short.
proof fn Holes.adds_up(self, time: Moment, count: Int, size: Int) {
  require 0 <= count <= size <= @all.size
  require every i in 0..size { (@all[i].start < time) == (i < count) }
  decreases size
  claim missing_micros(@entries()[..size], time)
    == if count == 0 {
      0
    } else {
      @all[count - 1].earlier_total.micros()
        + length_before(@all[count - 1].start, @all[count - 1].end, time)
    }

  if size > 0 { @adds_up(time, min(count, size - 1), size - 1) }
}

pub proof fn Holes.add_recorded(self, entries: [Entry], later: [Entry]) {
  require @are_of(entries), every entry in later { not entry.is_hole() }
  claim @are_of(entries + later)
}

pub proof fn Holes.add_missing(self, before: Holes, entries: [Entry], start: Moment, end: Moment) {
  require before.are_of(entries), start < end
  require every time: Moment {
    missing_micros(@entries(), time)
      == missing_micros(before.entries(), time) + length_before(start, end, time)
  }

  claim @are_of(entries + recording.hole(start, end))
}
