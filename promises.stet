// What NOTES.md's rules 1, 2, 3, 4, 5 and 7 promise a surveyor. Nothing calls these, and each
// is proved of any picture, whatever it was given.

part of batview

// A call has one pixel column, which has the call's own times and levels.
internal proof fn a_call_has_its_own_column(picture: Picture, call: Entry) {
  require picture.recorded.has(call)
  require any level in call.levels { level >= picture.settings.threshold }

  spec drawn = picture.ring.drawn
  claim any position, column in drawn {
    column.strip == Strip { kind: :sound, start: call.start, end: call.end }
      and recording.is_painted(column.pixels, call.levels, picture.rows())
      and every other in 0..drawn.size {
        other == position or not call.overlaps(drawn[other].strip)
      }
  }

  spec position = picture.position_of(call)
  timeline.splits_at(drawn, picture.ledger.start, picture.ledger.end, position)
  timeline.splits_at(drawn, picture.ledger.start, picture.ledger.end, position + 1)
}

// Every level, loud or quiet, is in a pixel that's at least as strong, at its own time and bin.
internal proof fn no_level_fades(picture: Picture, entry: Entry, bin: Int) {
  require picture.recorded.has(entry), 0 <= bin < entry.levels.size
  claim any column in picture.ring.drawn {
    column.strip.kind is not :missing
      and column.strip.start <= entry.start
      and entry.end <= column.strip.end
      and column.pixels.size == picture.rows().size
      and any y, row in picture.rows() {
        row.first_bin <= bin <= row.last_bin and column.pixels[y] >= entry.levels[bin]
      }
  }

  spec position = picture.position_of(entry)
  prove recording.is_covered_by(entry.levels, picture.ring.drawn[position].pixels, picture.rows())
}

// A pixel column is marked as missing if nothing was recorded at some time in it, and only if
// nothing was recorded at any.
internal proof fn only_holes_are_missing(picture: Picture, position: Int, time: Moment) {
  require picture.first() <= position < picture.end()

  spec strip = picture.strip(position)

  require strip.start <= time < strip.end

  claim (strip.kind is not :missing)
    == any entry in picture.recorded { entry.start <= time < entry.end and not entry.is_hole() }

  spec ledger = picture.ledger
  timeline.is_inside(picture.ring.drawn, ledger.start, ledger.end, position)

  recording.has_entry_at(picture.recorded, ledger.start, ledger.end, time)
  prove every entry in picture.recorded {
    if entry.start <= time < entry.end { entry.is_hole() == (strip.kind is :missing) }
  } by {
    recording.shown_at(picture.scene(), position, entry)
  }
}

// A click's level is the strongest that was recorded between its times, in the bins of its row.
internal proof fn a_click_finds_the_strongest_level(
  view: View,
  x: Int,
  y: Int,
  spot: Spot,
  level: u8,
) {
  require identical(view.locate(x, y), some(spot)), spot.level == level

  spec picture = view.picture
  spec strip = Strip { kind: spot.kind, start: spot.start, end: spot.end }
  spec row = picture.rows()[y]
  claim recording.is_heard(level, picture.recorded, strip, row)
  claim every entry in picture.recorded {
    every bin, other in entry.levels {
      if entry.overlaps(strip) and row.first_bin <= bin <= row.last_bin { other <= level }
    }
  } by {
    if entry.overlaps(strip) { recording.shown_at(picture.scene(), view.left + x, entry) }
  }
}

// No call goes uncounted, or is counted in two passes.
internal proof fn a_call_is_in_one_pass(picture: Picture, call: Entry) {
  require picture.recorded.has(call)
  require any level in call.levels { level >= picture.settings.threshold }

  spec all = picture.passes()
  claim any i, pass in all {
    pass.start <= call.start < call.end <= pass.end
      and every j, other in all { j == i or other.end <= call.start or call.end <= other.start }
  }
}

// A night with nothing above the floor of its range has no passes, whatever the settings.
internal proof fn a_silent_night_has_no_passes(picture: Picture) {
  require every entry in picture.recorded {
    every level in entry.levels { level == 0 }
  }

  claim picture.passes().size == 0
}

// No pass has any part of a call that starts the limit or more after it does.
internal proof fn a_pass_keeps_to_the_limit(
  picture: Picture,
  pass: Pass,
  call: Entry,
  limit: Duration,
) {
  require picture.settings.pass_limit == limit
  require any other in picture.passes() { identical(other, pass) }
  require picture.recorded.has(call), pass.start < call.end, call.start < pass.end
  require any level in call.levels { level >= picture.settings.threshold }
  claim call.start - pass.start < limit
}

// However the night is cut into periods, they add up to its passes and to the ledger's totals.
internal proof fn periods_add_up(picture: Picture, cuts: [Moment], periods: [Activity]) {
  require cuts.size == periods.size + 1
  require cuts[0] <= picture.ledger.start, cuts[periods.size] >= picture.ledger.end
  require every i, period in periods {
    cuts[i] <= cuts[i + 1] and period == picture.activity(cuts[i], cuts[i + 1])
  }

  spec ledger = picture.ledger
  claim periods.sum(period => period.pass_count) == picture.passes().size
  claim periods.sum(period => period.recorded.micros())
    == (ledger.displayed + ledger.silent).micros()
  claim periods.sum(period => period.missing.micros()) == ledger.missing.micros()

  spec first = cuts[0]
  spec last = cuts[periods.size]
  periods_join(picture, cuts, periods)
  unfold picture.scene().is_faithful()
  recording.shares_out(picture.recorded, ledger.start, ledger.end, first)
  recording.shares_out(picture.recorded, ledger.start, ledger.end, last)
  prove every pass in picture.passes() { first <= pass.start < last } by {
    unfold passes.are_of(
      picture.passes(),
      picture.recorded,
      picture.settings.threshold,
      picture.settings.pass_limit,
    )
  }
}

// Periods that follow each other add up to the one from the first cut to the last.
proof fn periods_join(picture: Picture, cuts: [Moment], periods: [Activity]) {
  require cuts.size == periods.size + 1
  require every i, period in periods {
    cuts[i] <= cuts[i + 1] and period == picture.activity(cuts[i], cuts[i + 1])
  }

  decreases periods.size

  spec first = cuts[0]
  spec last = cuts[periods.size]
  claim first <= last
  claim periods.sum(period => period.pass_count)
    == picture.passes().count(pass => first <= pass.start < last)
  claim periods.sum(period => period.recorded.micros())
    == recorded_micros(picture.recorded, last) - recorded_micros(picture.recorded, first)
  claim periods.sum(period => period.missing.micros())
    == missing_micros(picture.recorded, last) - missing_micros(picture.recorded, first)

  if periods.size > 0 {
    periods_join(picture, cuts[..periods.size], periods[..periods.size - 1])
  }
}

// Returns the position of a pixel column that shows an entry.
spec fn Picture.position_of(self, entry: Entry) -> Int {
  opaque

  require @recorded.has(entry)
  claim 0 <= result < @ring.end
  claim recording.shows(@ring.drawn[result], entry, @painter.rows, @settings.threshold)

  prove @ledger.start <= entry.start < entry.end <= @ledger.end by { unfold @scene().is_faithful() }
  prove timeline.time_at(@ring.drawn, 0, @ledger.end) == @ledger.start

  position =
    timeline.position_of(@ring.drawn, @ledger.start, @ledger.end, 0, @ring.end, entry.start)
  proof recording.shown_at(@scene(), position, entry)
  position
}
