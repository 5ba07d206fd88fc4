// Draws the time ruler that goes below a window.

part of view

pub const ruler_height = 21

const bar_height = 4
const bar_level = u8(160)  // A silence's bar has this level's blue, however quiet it was.
const label_top = 9
const pass_line_top = 17  // A blank row parts it from the labels, and another from the edge.
const pass_line_height = 3
const label_indent = 3
const glyph_advance = 6
const label_width = label_indent + 12 * glyph_advance
const label_spacing = label_width + 15

// Draws the ruler over all of rgba, which has four bytes for each of width * ruler_height pixels.
// Its labels give the time of day, in a zone that's utc_offset ahead of UTC.
pub fn View.draw_ruler(self, edit rgba: [u8], utc_offset: Duration = 0s) {
  require rgba.size == 4 * @width * ruler_height

  for pixel in 0..@width * ruler_height { rgba.store_le32(4 * pixel, colors.background) }
  @draw_bar(edit rgba)
  @draw_pass_lines(edit rgba)
  for tick in @ticks(label_spacing) {
    @draw_tick(edit rgba, tick.x)
    @draw_label(edit rgba, tick.x, tick.time + utc_offset)
  }
}

// Continues each gap's mark down into the ruler.
fn View.draw_bar(self, edit rgba: [u8]) {
  visible = @visible()
  for position in visible.from..visible.to {
    kind = @picture.strip(position).kind
    if kind is :sound { continue }
    for y in 0..bar_height {
      @set_pixel(edit rgba, position - @left, y, color_of(kind, bar_level, position, y))
    }
  }
}

fn View.draw_pass_lines(self, edit rgba: [u8]) {
  visible = @visible()
  for pass in @passes() {
    from = max(pass.first_position, visible.from)
    to = min(pass.last_position + 1, visible.to)
    for y in pass_line_top..pass_line_top + pass_line_height {
      for x in from - @left..to - @left { @set_pixel(edit rgba, x, y, colors.pass) }
    }
  }
}

fn View.draw_tick(self, edit rgba: [u8], x: Int) {
  for y in 0..label_top + glyph_height { @set_pixel(edit rgba, x, y, colors.ink) }
}

// Writes a time to the right of the tick at x. Part of a label could be misread, so one that
// doesn't fit is left out.
fn View.draw_label(self, edit rgba: [u8], x: Int, moment: Moment) {
  if x + label_width > @width { return }
  for i, character in label_of(moment).bytes {
    @draw_glyph(edit rgba, character, x + label_indent + i * glyph_advance)
  }
}

// Returns a time of day such as 23:05:07.250.
fn label_of(moment: Moment) -> Text {
  clock = time.time_of_day(moment)
  "{clock.hour.zero_pad(2)}:{clock.minute.zero_pad(2)}:{clock.second.zero_pad(2)}.{clock.ms.zero_pad(3)}"
}

fn View.draw_glyph(self, edit rgba: [u8], character: u8, left: Int) {
  for x, dots in glyph(character) {
    for y in 0..glyph_height {
      if (dots >> y) & 1 == 1 { @set_pixel(edit rgba, left + x, label_top + y, colors.ink) }
    }
  }
}

fn View.set_pixel(self, edit rgba: [u8], x: Int, y: Int, color: u32) {
  rgba.store_le32(4 * (y * @width + x), color)
}

const glyph_height = 7

// A glyph's five columns of dots, each with its top dot in the lowest bit.
table glyph(character: u8) -> [u8; 5] {
  '0'  => [0x3e, 0x41, 0x41, 0x41, 0x3e]
  '1'  => [0x00, 0x42, 0x7f, 0x40, 0x00]
  '2'  => [0x62, 0x51, 0x49, 0x49, 0x46]
  '3'  => [0x22, 0x41, 0x49, 0x49, 0x36]
  '4'  => [0x18, 0x14, 0x12, 0x7f, 0x10]
  '5'  => [0x27, 0x45, 0x45, 0x45, 0x39]
  '6'  => [0x3e, 0x49, 0x49, 0x49, 0x32]
  '7'  => [0x01, 0x01, 0x79, 0x05, 0x03]
  '8'  => [0x36, 0x49, 0x49, 0x49, 0x36]
  '9'  => [0x26, 0x49, 0x49, 0x49, 0x3e]
  ':'  => [0x00, 0x00, 0x24, 0x00, 0x00]
  '.'  => [0x00, 0x00, 0x40, 0x00, 0x00]
  else => panic("a label has only digits, colons and a point")
}
