// Turns energy in decibels into the levels that a picture takes.

// Level 0 stands for floor_db or less, and level 255 for ceiling_db or more.
pub data DecibelRange { floor_db: F32, ceiling_db: F32 }
  where floor_db < ceiling_db and (ceiling_db - floor_db).is_finite()

// A NaN has no level. Calling it 0 would pass off a failed measurement as silence.
pub data NotANumber { index: Int }

NotANumber is Shown {
  fn text(self) -> Text { "energy {@index} isn't a number" }
}

// Returns an energy's level. More energy never has a lower level, so with a threshold from here,
// any energy that reaches it counts as a call.
pub fn DecibelRange.level(self, decibels: F32) -> u8 {
  require not decibels.is_nan()

  u8(((decibels - @floor_db) / (@ceiling_db - @floor_db) * 255.0).to_int_clamped(0, 255))
}

// Writes the level of each energy, or if any is NaN, writes nothing.
pub simd fn DecibelRange.convert(self, decibels: [F32], edit levels: [u8]) fails NotANumber {
  require levels.size == decibels.size
  claim fails == any energy in decibels { energy.is_nan() }
  claim if fails { levels == old levels }
  claim if succeeds {
    every i, energy in decibels { levels[i] == @level(energy) }
  }

  if decibels.find_where(energy => energy.is_nan()) is some(index) { fail NotANumber { index } }
  for i, energy in decibels { levels[i] = @level(energy) }
}
