// Time ticks for an axis that jumps at every gap.

part of view

// The time is one that the pixel column at x covers. Where a pass starts, or time resumes at the
// start of the recording or after a gap, it's when that column begins. Elsewhere it's a round time.
pub data Tick { x: Int, time: Moment, is_resumption: Bool, starts_pass: Bool = false }

// Returns ticks from left to right, at least `spacing` pixels apart, and never inside a gap. The
// starts of passes are given room first. Next are the times after gaps, which a reader can't work
// out from their neighbors.
pub fn View.ticks(self, spacing: Count) -> List<Tick> {
  claim every tick in result { @is_true_tick(tick) }
  claim every i in 1..result.size { result[i].x - result[i - 1].x >= spacing }

  var ticks = List<Tick>(), is_crowded = List.filled(@width, false)
  for tick in @pass_starts() + @resumptions() + @round_times(spacing) {
    invariant every placed in ticks {
      every x in 0..@width {
        if placed.x - spacing < x < placed.x + spacing { is_crowded[x] }
      }
    }

    invariant are_apart(ticks, spacing)

    if is_crowded[tick.x] { continue }
    is_crowded[max(tick.x - spacing + 1, 0)..min(tick.x + spacing, @width)].fill(true)
    ticks.push(tick)
  }

  ticks.sort_by(tick => tick.x)
  ticks
}

// Whether a tick is on a column at full width, and gives a time in it.
spec fn View.is_true_tick(self, tick: Tick) -> Bool {
  position = @left + tick.x
  if not (0 <= tick.x < @width and @picture.first() <= position < @picture.end()) { return false }
  strip = @picture.strip(position)
  strip.kind is :sound
    and strip.start <= tick.time < strip.end
    and (not (tick.is_resumption or tick.starts_pass) or tick.time == strip.start)
}

spec fn are_apart(ticks: [Tick], spacing: Int) -> Bool {
  every i, a in ticks {
    every j, b in ticks { i == j or a.x - b.x >= spacing or b.x - a.x >= spacing }
  }
}

// Returns a tick for each pass whose first column is in view, earliest first.
fn View.pass_starts(self) -> List<Tick> {
  claim every tick in result { @is_true_tick(tick) }

  var ticks = List<Tick>()
  for pass in @passes() {
    if pass.first_position < @visible().from { continue }
    is_resumption = @jump_before(pass.first_position) is not none
    ticks.push(Tick {
      x: pass.first_position - @left,
      time: pass.start,
      is_resumption,
      starts_pass: true,
    })
  }

  ticks
}

// Returns a tick for each place where time resumes, with the longest jump first.
fn View.resumptions(self) -> List<Tick> {
  claim every tick in result { @is_true_tick(tick) }

  visible = @visible()
  var jumps = List<(Duration, Tick)>()
  for position in visible.from..visible.to {
    invariant every earlier in jumps { @is_true_tick(earlier.1) }

    strip = @sound_at(position) else continue
    jump = @jump_before(position) else continue
    jumps.push((jump, Tick { x: position - @left, time: strip.start, is_resumption: true }))
  }

  jumps.sort_by(((jump, _)) => -jump)
  jumps.map(((_, tick)) => tick)
}

// Returns the time that's skipped just before a position, or 0 for the start of the recording. With
// no margin, that may be several gaps, since a silence can touch a hole.
fn View.jump_before(self, position: Int) -> Duration? {
  var from = position
  while from > @picture.first() and @picture.strip(from - 1).kind is not :sound { from -= 1 }
  if from == position and position > 0 { return none }
  @picture.strip(position).start - @picture.strip(from).start
}

fn View.round_times(self, spacing: Count) -> List<Tick> {
  claim every tick in result { @is_true_tick(tick) }

  step = @round_step(spacing) else return []
  visible = @visible()
  var ticks = List<Tick>()
  for position in visible.from..visible.to {
    strip = @sound_at(position) else continue
    round = strip.start.round_up(step)
    if round < strip.end {
      ticks.push(Tick { x: position - @left, time: round, is_resumption: false })
    }
  }

  ticks
}

fn View.sound_at(self, position: Int) -> Strip? {
  strip = @picture.strip(position)
  if strip.kind is :sound { strip } else { none }
}

// Returns a round step that takes up at least `spacing` of this window's average columns, or none
// if it has no columns at full width. The average is rounded down to a microsecond, so a step can
// fall just short, and then only some of its ticks find room.
fn View.round_step(self, spacing: Count) -> Duration? {
  visible = @visible()
  var total = 0s, count = 0
  for position in visible.from..visible.to {
    strip = @sound_at(position) else continue
    total += strip.end - strip.start
    count += 1
  }

  if count == 0 { none } else { round_step_over(total / count * spacing) }
}

const round_steps: List<Duration> = [
  1ms,
  2ms,
  5ms,
  10ms,
  20ms,
  50ms,
  100ms,
  200ms,
  500ms,
  1s,
  2s,
  5s,
  10s,
  30s,
  1m,
  2m,
  5m,
  10m,
  30m,
]

fn round_step_over(least: Duration) -> Duration {
  round_steps.first_where(step => step >= least) else least.round_up(1h)
}
