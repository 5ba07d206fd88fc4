// Time ticks for an axis that jumps at every gap.

part of view

// The time is one that the pixel column at x covers. Where time resumes, at the start of the
// recording or after a gap, it's when that column begins. Elsewhere it's a round time.
pub data Tick { x: Int, time: Moment, is_resumption: Bool }

// Returns ticks from left to right, at least `spacing` pixels apart, and never inside a gap. The
// times after gaps come first in line, since a reader can't work those out from their neighbors.
pub fn View.ticks(self, spacing: Count) -> List<Tick> {
  step = @round_step(spacing) else return []
  resumptions = @resumptions(spacing)
  var ticks = List<Tick>(), upcoming = resumptions[..]
  for x in 0..@width {
    if upcoming.first() is some(next) and next.x - x < spacing {
      if next.x == x {
        ticks.push(next)
        upcoming = upcoming[1..]
      }

      continue
    }

    strip = @sound_at(x) else continue
    time = strip.start.round_up(step)
    if time < strip.end and has_room(ticks, x, spacing) {
      ticks.push(Tick { x, time, is_resumption: false })
    }
  }

  ticks
}

fn has_room(ticks: [Tick], x: Int, spacing: Count) -> Bool {
  last = ticks.last() else return true
  x - last.x >= spacing
}

fn View.sound_at(self, x: Int) -> Strip? {
  strip = try @strip_at(x)
  if strip.kind is :sound { strip } else { none }
}

fn View.resumptions(self, spacing: Count) -> List<Tick> {
  var ticks = List<Tick>()
  for x in 0..@width {
    strip = @sound_at(x) else continue
    position = @left + x
    follows_gap = position > @picture.first() and @picture.strip(position - 1).kind is not :sound
    if (position == 0 or follows_gap) and has_room(ticks, x, spacing) {
      ticks.push(Tick { x, time: strip.start, is_resumption: true })
    }
  }

  ticks
}

// Returns a round step that takes up at least `spacing` of this window's average columns, or none
// if it has no columns at full width.
fn View.round_step(self, spacing: Count) -> Duration? {
  var total = 0s, count = 0
  for x in 0..@width {
    strip = @sound_at(x) else continue
    total += strip.end - strip.start
    count += 1
  }

  if count == 0 { none } else { round_step_over(total / count * spacing) }
}

const round_steps: List<Duration> = [
  1ms,
  2ms,
  5ms,
  10ms,
  20ms,
  50ms,
  100ms,
  200ms,
  500ms,
  1s,
  2s,
  5s,
  10s,
  30s,
  1m,
  2m,
  5m,
  10m,
  30m,
]

fn round_step_over(least: Duration) -> Duration {
  round_steps.first_where(step => step >= least) else least.round_up(1h)
}
