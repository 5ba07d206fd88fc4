// A plain version of a window's ticks, which knows the picture only by clicking on it.
import batview { Spot, Tick, View }

// Returns what's at x, even if that's outside the window.
fn spot_at(view: View, x: Int) -> Spot? { view.picture.view(view.left + x, 1).locate(0, 0) }

// Returns the time that a reader has reached on coming to x. That's the end of the last column at
// full width, or if the history has none before x, the history's start.
fn time_reached(view: View, x: Int) -> Moment {
  var reached = view.picture.strip(view.picture.first()).start
  for earlier in view.picture.first() - view.left..x {
    if spot_at(view, earlier) is some(spot) and spot.kind is :sound { reached = spot.end }
  }

  reached
}

// Returns each tick that a window could have, with the strongest claim to a place first. Every
// column here lasts a millisecond.
fn candidates(view: View, spacing: Int) -> List<Tick> {
  step = [1, 2, 5, 10, 20].first_where(step => step >= spacing) else 50
  var starts = List<Tick>(), jumps = List<(Int, Tick)>(), round_times = List<Tick>()
  for x in 0..view.width {
    spot = spot_at(view, x) else continue
    if spot.kind is not :sound { continue }

    resumption = Tick { x, time: spot.start, is_resumption: true }
    jump = (spot.start - time_reached(view, x)).ms()
    is_resumption = jump > 0 or spot.start == view.picture.ledger.start
    if is_resumption { jumps.push((jump, resumption)) }
    if spot.pass?.start == spot.start {
      starts.push(Tick { x, time: spot.start, is_resumption, starts_pass: true })
    }

    if spot.start.ms() % step == 0 {
      round_times.push(Tick { ..resumption, is_resumption: false })
    }
  }

  starts
    + jumps.sorted_by(((length, tick)) => (-length, tick.x)).map(((_, tick)) => tick)
    + round_times
}

pub fn plain_ticks(view: View, spacing: Int) -> List<Tick> {
  var ticks = List<Tick>()
  for tick in candidates(view, spacing) {
    if ticks.all(other => (other.x - tick.x).abs() >= spacing) { ticks.push(tick) }
  }

  ticks.sorted_by(tick => tick.x)
}
