// Why the passes stay those of the recording as it grows.

part of passes

// Whether two lists' passes have the same times and positions.
pub spec fn has_same_bounds(after: [Pass], before: [Pass]) -> Bool {
  after.size == before.size and every i, pass in after {
    pass.start == before[i].start
      and pass.end == before[i].end
      and pass.first_position == before[i].first_position
      and pass.last_position == before[i].last_position
  }
}

// Whether a column lengthened the last pass, or else made a new one.
pub spec fn takes_in(
  after: [Pass],
  before: [Pass],
  start: Moment,
  end: Moment,
  position: Int,
) -> Bool {
  last = after.size - 1
  if not (0 <= last <= before.size <= after.size) { return false }
  is_new = last == before.size
  (every i in 0..last { identical(after[i], before[i]) })
    and after[last].start == (if is_new { start } else { before[last].start })
    and after[last].first_position == (if is_new { position } else { before[last].first_position })
    and after[last].end == end
    and after[last].last_position == position
    and (is_new or before[last].start <= before[last].end <= start <= end)
}

pub proof fn stay_true_with_call(
  after: [Pass],
  before: [Pass],
  entries: [Entry],
  entry: Entry,
  position: Int,
  threshold: u8,
  limit: Duration?,
) {
  require are_of(before, entries, threshold, limit), entry.is_loud(threshold)
  require takes_in(after, before, entry.start, entry.end, position)
  require is_under_limit(entry.start - after[after.size - 1].start, limit)
  claim are_of(after, entries + [entry], threshold, limit)
}
