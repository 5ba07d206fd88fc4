// A window on a picture, in the screen's coordinates.

part drawing, ruler, ticks

import time

import ./batview { Picture }
import ./colors
import ./count { Count }
import ./passes { Pass }
import ./ring { Kind, Strip }

// x counts from the window's left edge, and y from the top. The window may reach past either end of
// what the picture holds, and is blank there.
pub data View { picture: read Picture, left: Int, width: Count }

// What a pixel covers. In a gap, the times are those of the whole gap.
pub data Spot {
  kind: Kind,
  start: Moment,
  end: Moment,
  low_hz: F64,
  high_hz: F64,
  level: u8?,   // the strongest level there, or none if the data is missing
  pass: Pass?,  // the pass that its pixel column lies in, if any
}

// Positions from `from` up to but not including `to`. There are none unless from < to.
data Span { from: Int, to: Int }

// Returns the positions that are in both the window and the history.
fn View.visible(self) -> Span {
  // A window that starts past the picture's end may be so far out that its own end would overflow.
  end = @picture.end()
  Span {
    from: max(@left, @picture.first()),
    to: if @left < end { min(@left + @width, end) } else { end },
  }
}

// Returns the position of the pixel column at x, or none if there's nothing there.
pub fn View.position_at(self, x: Int) -> Int? {
  claim (result is not none) == (0 <= x < @width and @picture.first() <= @left + x < @picture.end())
  claim if result is some(position) { position == @left + x }

  position = try @left.checked_add(x)
  visible = @visible()
  if visible.from <= position < visible.to { position } else { none }
}

// Returns the passes that the window shows any of, in order.
pub fn View.passes(self) -> [Pass] {
  claim every pass in result {
    pass.first_position < min(@left + @width, @picture.end())
      and any other in @picture.passes() { identical(other, pass) }
  }

  visible = @visible()
  if visible.from >= visible.to { return [] }

  all = @picture.passes()
  end = all.partition_point(pass => pass.first_position < visible.to)
  start = all[..end].partition_point(pass => pass.last_position < visible.from)
  all[start..end]
}

// Translates a clicked pixel back to time and frequency. It returns none if the pixel is blank, or
// outside the picture.
pub fn View.locate(self, x: Int, y: Int) -> Spot? {
  spec at = @left + x
  claim never panics
  claim (result is not none)
    == (0 <= x < @width
      and 0 <= y < @picture.settings.height
      and @picture.first() <= at < @picture.end())

  claim if result is some(spot) {
    Strip { kind: spot.kind, start: spot.start, end: spot.end } == @picture.strip(at)
      and identical(spot.low_hz, @picture.rows()[y].low_hz)
      and identical(spot.high_hz, @picture.rows()[y].high_hz)
      and (spot.level is none) == (spot.kind is :missing)
      and (spot.level is none or spot.level == @picture.column(at)[y])
      and identical(spot.pass, @picture.pass_at(at))
  }

  position = try @position_at(x)
  row = try @picture.rows().get(y)
  strip = @picture.strip(position)
  Spot {
    kind: strip.kind,
    start: strip.start,
    end: strip.end,
    low_hz: row.low_hz,
    high_hz: row.high_hz,
    level: if strip.kind is :missing { none } else { @picture.column(position)[y] },
    pass: @picture.pass_at(position),
  }
}
