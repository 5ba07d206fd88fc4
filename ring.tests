type Few = Int where 1 <= it <= 6
type Step = push | splice(Few, Few, Few)

// A column that can be told from any other by its strip, and by its pixels.
fn strip_of(tag: Int) -> Strip {
  Strip { kind: :sound, start: Moment.from_ms(tag), end: Moment.from_ms(tag + 1) }
}

fn pixels_of(tag: Int) -> List<u8> { [u8(tag % 256), u8(tag / 256 % 256)] }

test "the newest column replaces the oldest" {
  var ring = Ring.new(3, 2)
  for tag in 0..5 { ring.push(strip_of(tag), pixels_of(tag)) }
  expect ring.first == 2 and ring.end == 5
  expect ring.column(2) == [2, 0] and ring.column(4) == [4, 0] and ring.strip(3) == strip_of(3)
}

test "a ring agrees with the end of a plain list" (capacity: Few, steps: List<Step>) {
  var ring = Ring.new(capacity, 2), tags = List<Int>(), longest = 0
  for tag, step in steps {
    match step {
      :push => {
        ring.push(strip_of(tag), pixels_of(tag))
        tags.push(tag)
      }
      :splice(replaced, later, width) => {
        to = tags.size - (later - 1)
        from = to - (replaced - 1)
        if from < ring.first or (to < tags.size and width > to - from) { continue }
        ring.splice(from, to, strip_of(tag), pixels_of(tag), width)
        tags = tags[..from] + List.filled(width, tag) + tags[to..]
      }
    }

    longest = max(longest, tags.size)
    expect ring.end == tags.size and ring.first == max(longest - capacity, 0)
    for position in ring.first..ring.end {
      expect ring.strip(position) == strip_of(tags[position])
      expect ring.column(position) == pixels_of(tags[position])
    }
  }
}
