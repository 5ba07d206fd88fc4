// The circular buffer of pixel columns.

import ./scale { Count }

// What a pixel column shows: one column of the recording at full width, a folded stretch of quiet
// columns, or a time for which there's no data.
pub type Kind = sound | silence | missing

// The kind of a pixel column, and the time that it covers, from start up to but not including end.
pub data Strip { kind: Kind, start: Moment, end: Moment }

// Columns are numbered by position, which counts from 0 and doesn't wrap. The ring holds those in
// first..end, and each one's pixels are contiguous, so that adding a column is one short write.
pub type Ring {
  pub readonly height: Count,
  strips: List<Strip>,
  pixels: List<u8>,
  pub readonly first: Size = 0,
  pub readonly end: Size = 0,
}
  claim @strips.size >= 1 and @pixels.size == @strips.size * @height
  claim @first <= @end <= @first + @strips.size

pub fn Ring.new(capacity: Int, height: Count) -> Ring {
  require 1 <= capacity < 1 << 32

  unused = Strip { kind: :missing, start: Moment.epoch(), end: Moment.epoch() }
  Ring {
    height,
    strips: List.filled(capacity, unused),
    pixels: List.filled(capacity * height, u8(0)),
  }
}

pub spec fn Ring.capacity(self) -> Int { @strips.size }

fn Ring.slot(self, position: Size) -> Size { position % @strips.size }

pub fn Ring.strip(self, position: Int) -> Strip {
  require @first <= position < @end

  @strips[@slot(position)]
}

pub fn Ring.column(self, position: Int) -> [u8] {
  require @first <= position < @end

  top = @slot(position) * @height
  @pixels[top..top + @height]
}

// Adds a column, over the oldest one if the ring is full.
pub fn Ring.push(edit self, strip: Strip, pixels: [u8]) {
  require pixels.size == @height
  claim @end == old @end + 1 and @first == max(old @first, @end - @strips.size)
  claim @strip(@end - 1) == strip and @column(@end - 1) == pixels

  // Wrapping never disturbs a column that the ring still holds.
  claim every position in @first..@end - 1 { @has_column_of(old self, position, position) }

  slot = @slot(@end)
  @strips[slot] = strip
  @pixels[slot * @height..(slot + 1) * @height].copy_from(pixels)
  @end += 1
  @first = max(@first, @end - @strips.size)
}

// Replaces the columns in from..to by a gap, which is one column repeated `width` times. Any later
// columns move back to follow it, so if there are some, the gap can't be wider than what it
// replaces.
pub fn Ring.splice(edit self, from: Int, to: Int, strip: Strip, pixels: [u8], width: Count) {
  require @first <= from <= to <= @end, to == @end or width <= to - from
  claim @end == old @end + width - (to - from) and @first == max(old @first, @end - @capacity())
  claim every position in @first..@end {
    if position < from {
      @has_column_of(old self, position, position)
    } else if position < from + width {
      @strip(position) == strip and @column(position) == pixels
    } else {
      @has_column_of(old self, position, position - (from + width) + to)
    }
  }

  old_end = @end
  @end = from
  for done in 0..width {
    invariant @end == from + done and @first == max(old @first, @end - @capacity())

    // The later columns are now past the end, but their slots are untouched.
    invariant every position in to..old_end { @has_slot_of(old self, position, position) }

    @push(strip, pixels)
  }

  for source in to..old_end {
    invariant every position in source..old_end { @has_slot_of(old self, position, position) }

    @move_to_end(source)
  }
}

// Adds a column that was cut off the end, and is still in its slot.
fn Ring.move_to_end(edit self, position: Size) {
  require @end <= position < @first + @strips.size
  claim @end == old @end + 1 and @has_slot_of(old self, old @end, position)
  claim every other in @first..@first + @strips.size {
    other == old @end or @has_slot_of(old self, other, other)
  }

  source = @slot(position)
  target = @slot(@end)
  @strips[target] = @strips[source]
  @pixels.copy_items(source * @height, target * @height, @height)
  @end += 1
}

// Like has_column_of, but the positions may be past the end.
spec fn Ring.has_slot_of(self, other: Ring, position: Int, other_position: Int) -> Bool {
  slot = position % @strips.size
  other_slot = other_position % other.strips.size
  position >= 0
    and other_position >= 0
    and @strips[slot] == other.strips[other_slot]
    and @pixels[slot * @height..(slot + 1) * @height]
      == other.pixels[other_slot * other.height..(other_slot + 1) * other.height]
}

// Whether the column at a position is the one that another ring has at other_position.
pub spec fn Ring.has_column_of(self, other: Ring, position: Int, other_position: Int) -> Bool {
  @first <= position < @end
    and other.first <= other_position < other.end
    and @strip(position) == other.strip(other_position)
    and @column(position) == other.column(other_position)
}
