// What a surveyor reports of a night. Scrolling doesn't affect any of it.

part of batview

// What happened in a period. Time outside the recording is neither recorded nor missing.
pub data Activity {
  pass_count: Int,  // the passes that begin in the period
  recorded: Duration,
  missing: Duration,
}

pub data BackwardPeriod {}

BackwardPeriod is Shown {
  fn text(self) -> Text { "the period ends before it starts" }
}

// Returns all of the night's passes in order, including those that have scrolled away.
pub fn Picture.passes(self) -> [Pass] { @pass_list.all }

// Returns the activity from start up to but not including end.
pub fn Picture.activity(self, start: Moment, end: Moment) -> Activity fails BackwardPeriod {
  if end < start { fail BackwardPeriod {} }

  missing = @holes.missing_before(end) - @holes.missing_before(start)
  Activity {
    pass_count: @pass_list.count_before(end) - @pass_list.count_before(start),
    recorded: @ledger.elapsed_before(end) - @ledger.elapsed_before(start) - missing,
    missing,
  }
}
