// Turns energy in decibels into the levels that a picture takes.

// Level 0 stands for floor_db or less, and level 255 for ceiling_db or more.
pub data DecibelRange { floor_db: F32, ceiling_db: F32 }
  where floor_db < ceiling_db and (ceiling_db - floor_db).is_finite()

// A NaN has no level. Calling it 0 would pass off a failed measurement as silence.
pub data NotANumber { index: Int }

NotANumber is Shown {
  fn text(self) -> Text { "energy {@index} isn't a number" }
}

// Why a threshold in decibels was refused.
pub type BadThreshold =
  | too_low   // It would get level 0, which every column reaches.
  | too_high  // It's above the ceiling, so energy far below it could get the same level.
  | not_a_number

BadThreshold is Shown {
  fn text(self) -> Text {
    match self {
      :too_low => "the threshold has to be at least one level above the range's floor"
      :too_high => "the threshold is above the range's ceiling"
      :not_a_number => "the threshold isn't a number"
    }
  }
}

// Returns an energy's level. More energy never has a lower level. For a threshold, use `threshold`.
pub fn DecibelRange.level(self, decibels: F32) -> u8 {
  require not decibels.is_nan()

  u8(((decibels - @floor_db) / (@ceiling_db - @floor_db) * 255.0).to_int_clamped(0, 255))
}

// Returns the level for a picture's threshold. Any energy that reaches `decibels` then counts as a
// call, and so can energy up to one level's step below it.
pub fn DecibelRange.threshold(self, decibels: F32) -> u8 fails BadThreshold {
  claim fails == (decibels.is_nan() or decibels > @ceiling_db or @level(decibels) == 0)
  claim if succeeds { result == @level(decibels) }

  if decibels.is_nan() { fail :not_a_number }
  if decibels > @ceiling_db { fail :too_high }
  level = @level(decibels)
  if level == 0 { fail :too_low }
  level
}

// Writes the level of each energy, or if any is NaN, writes nothing.
pub simd fn DecibelRange.convert(self, decibels: [F32], edit levels: [u8]) fails NotANumber {
  require levels.size == decibels.size
  claim fails == any energy in decibels { energy.is_nan() }
  claim if fails { levels == old levels }
  claim if succeeds {
    every i, energy in decibels { levels[i] == @level(energy) }
  }

  if decibels.find_where(energy => energy.is_nan()) is some(index) { fail NotANumber { index } }
  for i, energy in decibels { levels[i] = @level(energy) }
}
