// The circular buffer of pixel columns.

import ./count { Count }

// What a pixel column shows: one column of the recording at full width, a folded stretch of quiet
// columns, or a time for which there's no data.
pub type Kind = sound | silence | missing

// The kind of a pixel column, and the time that it covers, from start up to but not including end.
pub data Strip { kind: Kind, start: Moment, end: Moment }

// A pixel column, as proofs see it.
pub spec data Drawn { strip: Strip, pixels: List<u8> }

// Columns are numbered by position, which counts from 0 and doesn't wrap. The ring holds those in
// first..end, and each one's pixels are contiguous, so that adding a column is one short write.
pub type Ring {
  pub readonly height: Count,
  strips: List<Strip>,
  pixels: List<u8>,
  pub readonly first: Size = 0,
  pub readonly end: Size = 0,

  // The column at every position, as if the ring never wrapped. This is only kept in proofs.
  pub readonly drawn: ProofOnly<List<Drawn>> = proof_only([]),
}
  claim @strips.size >= 1 and @pixels.size == @strips.size * @height
  claim @first <= @end <= @first + @strips.size
  claim @drawn.size == @end
  claim every position in @first..@end { @holds(position) }

spec fn Ring.holds(self, position: Int) -> Bool {
  slot = position % @strips.size
  @strips[slot] == @drawn[position].strip
    and @pixels[slot * @height..(slot + 1) * @height] == @drawn[position].pixels
}

pub fn Ring.new(capacity: Int, height: Count) -> Ring {
  require 1 <= capacity < 1 << 32

  unused = Strip { kind: :missing, start: Moment.epoch(), end: Moment.epoch() }
  Ring {
    height,
    strips: List.filled(capacity, unused),
    pixels: List.filled(capacity * height, u8(0)),
  }
}

pub spec fn Ring.capacity(self) -> Int { @strips.size }

fn Ring.slot(self, position: Size) -> Size { position % @strips.size }

pub fn Ring.strip(self, position: Int) -> Strip {
  require @first <= position < @end
  claim result == @drawn[position].strip

  @strips[@slot(position)]
}

pub fn Ring.column(self, position: Int) -> [u8] {
  require @first <= position < @end
  claim result == @drawn[position].pixels

  top = @slot(position) * @height
  @pixels[top..top + @height]
}

// Adds a column, over the oldest one if the ring is full.
pub fn Ring.push(edit self, strip: Strip, pixels: [u8]) {
  require pixels.size == @height
  claim @end == old @end + 1 and @first == max(old @first, @end - @strips.size)
  claim @drawn == old @drawn + [Drawn { strip, pixels }]

  slot = @slot(@end)
  @strips[slot] = strip
  @pixels[slot * @height..(slot + 1) * @height].copy_from(pixels)
  @end += 1
  @first = max(@first, @end - @strips.size)
  @drawn = proof_only(@drawn + [Drawn { strip, pixels }])
}

// Replaces the columns in from..to by a gap, which is one column repeated `width` times. Any later
// columns move back to follow it, so if there are some, the gap can't be wider than what it
// replaces.
pub fn Ring.splice(edit self, from: Int, to: Int, strip: Strip, pixels: [u8], width: Count) {
  require @first <= from <= to <= @end, to == @end or width <= to - from
  claim @end == old @end + width - (to - from) and @first == max(old @first, @end - @capacity())
  claim @drawn == spliced(old @drawn, from, to, Drawn { strip, pixels }, width)

  old_end = @end
  @end = from
  @drawn = proof_only(@drawn[..from])
  for done in 0..width {
    invariant @end == from + done and @first == max(old @first, @end - @capacity())
    invariant @drawn == spliced(old @drawn, from, old_end, Drawn { strip, pixels }, done)

    // The later columns are now past the end, but their slots are untouched.
    invariant every position in to..old_end { @has_slot_of(old self, position, position) }

    @push(strip, pixels)
  }

  for source in to..old_end {
    invariant every position in source..old_end { @has_slot_of(old self, position, position) }
    invariant @drawn == spliced((old @drawn)[..source], from, to, Drawn { strip, pixels }, width)

    @move_to_end(source)
  }
}

pub spec fn spliced(drawn: [Drawn], from: Int, to: Int, gap: Drawn, width: Int) -> [Drawn] {
  require 0 <= from <= to <= drawn.size, width >= 0

  drawn[..from] + range_list(0, width).map(_ => gap) + drawn[to..]
}

// Adds a column that was cut off the end, and is still in its slot.
fn Ring.move_to_end(edit self, position: Size) {
  require @end <= position < @first + @strips.size
  claim @end == old @end + 1 and @has_slot_of(old self, old @end, position)
  claim @drawn.size == @end and @drawn[..old @end] == old @drawn
  claim every other in @first..@first + @strips.size {
    other == old @end or @has_slot_of(old self, other, other)
  }

  source = @slot(position)
  target = @slot(@end)
  @strips[target] = @strips[source]
  @pixels.copy_items(source * @height, target * @height, @height)
  @drawn = proof_only(
    @drawn + [
      Drawn { strip: @strips[target], pixels: @pixels[target * @height..(target + 1) * @height] },
    ]
  )
  @end += 1
}

// Whether a position's slot holds what another ring has for other_position. Unlike `drawn`, this
// covers positions past the end.
spec fn Ring.has_slot_of(self, other: Ring, position: Int, other_position: Int) -> Bool {
  slot = position % @strips.size
  other_slot = other_position % other.strips.size
  position >= 0
    and other_position >= 0
    and @strips[slot] == other.strips[other_slot]
    and @pixels[slot * @height..(slot + 1) * @height]
      == other.pixels[other_slot * other.height..(other_slot + 1) * other.height]
}
