// The colors of a drawn view. Each is a u32 whose little-endian bytes are red, green, blue and
// alpha.

pub const background = rgb(24, 24, 28)
pub const ink = rgb(220, 220, 220)
pub const pass = rgb(60, 230, 110)  // the ruler's line under a pass

// A color for each level. Calls run from black through purple and orange to pale yellow.
pub const sound: List<u32> =
  ramp([(0, 0, 4), (66, 10, 104), (188, 55, 84), (249, 142, 9), (252, 255, 164)])

// A folded silence is blue at every level, so that it can't be taken for a call.
pub const silence: List<u32> = ramp([(10, 50, 90), (40, 130, 190), (170, 230, 255)])

// Missing data has diagonal stripes, which set it apart without relying on color.
pub fn missing(position: Int, y: Int) -> u32 {
  if (position + y) % 8 < 4 { rgb(235, 235, 235) } else { rgb(90, 90, 90) }
}

fn rgb(red: u8, green: u8, blue: u8) -> u32 {
  u32(red) | (u32(green) << 8) | (u32(blue) << 16) | 0xff00_0000
}

// Returns 256 colors that pass through evenly spaced stops.
fn ramp(stops: [(u8, u8, u8)]) -> List<u32> {
  List.filled_by(256, level => {
    distance = level * (stops.size - 1)
    from = stops[distance / 255]
    to = stops[distance.ceil_div(255)]
    share = distance % 255
    rgb(mix(from.0, to.0, share), mix(from.1, to.1, share), mix(from.2, to.2, share))
  })
}

fn mix(from: u8, to: u8, share: Int) -> u8 {
  u8((Int(from) * (255 - share) + Int(to) * share) / 255)
}
