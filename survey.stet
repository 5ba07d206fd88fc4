// Lists a night's passes, counts them and jumps to them. Scrolling doesn't affect any of that.

part of batview

// What happened in a period. Time outside the recording is neither recorded nor missing.
pub data Activity {
  pass_count: Int,  // the passes that begin in the period
  recorded: Duration,
  missing: Duration,
}

pub data BackwardPeriod {}

BackwardPeriod is Shown {
  fn text(self) -> Text { "the period ends before it starts" }
}

// Returns all of the night's passes in order, including those that have scrolled away.
pub fn Picture.passes(self) -> [Pass] { @pass_list.all }

// Returns the activity from start up to but not including end.
pub fn Picture.activity(self, start: Moment, end: Moment) -> Activity fails BackwardPeriod {
  claim fails == (end < start)
  claim if succeeds {
    result.pass_count == @passes().count(pass => start <= pass.start < end)
      and result.recorded.micros()
        == recorded_micros(@recorded, end) - recorded_micros(@recorded, start)
      and result.missing.micros()
        == missing_micros(@recorded, end) - missing_micros(@recorded, start)
  }

  if end < start { fail BackwardPeriod {} }

  proof {
    recording.shares_out(@recorded, @ledger.start, @ledger.end, start)
    recording.shares_out(@recorded, @ledger.start, @ledger.end, end)
  }

  missing = @holes.missing_before(end) - @holes.missing_before(start)
  Activity {
    pass_count: @pass_list.count_before(end) - @pass_list.count_before(start),
    recorded: @ledger.elapsed_before(end) - @ledger.elapsed_before(start) - missing,
    missing,
  }
}

// Returns the first pass that starts strictly after a time.
pub fn Picture.pass_after(self, time: Moment) -> Pass? {
  claim identical(result, @passes().first_where(pass => pass.start > time))

  @passes().get(@passes().partition_point(pass => pass.start <= time))
}

// Returns the last pass that starts strictly before a time.
pub fn Picture.pass_before(self, time: Moment) -> Pass? {
  claim identical(result, @passes().last_where(pass => pass.start < time))

  @passes().get(@pass_list.count_before(time) - 1)
}

// Returns the pass that a pixel column lies in, which may be on a gap inside it.
pub fn Picture.pass_at(self, position: Int) -> Pass? {
  claim never panics
  claim identical(
    result,
    @passes().first_where(pass => pass.first_position <= position <= pass.last_position),
  )

  pass = try @passes().get(@passes().partition_point(pass => pass.last_position < position))
  if pass.first_position <= position { pass } else { none }
}
