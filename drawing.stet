// Draws a window as RGBA pixels, row by row from the top, as canvases and textures take them.

part of view

// Draws the picture over all of rgba, which has four bytes for each of width * height pixels.
pub fn View.draw(self, edit rgba: [u8]) {
  require rgba.size == 4 * @width * @picture.settings.height

  height = @picture.settings.height
  for x in 0..@width {
    position = @position_at(x) else {
      for y in 0..height { rgba.store_le32(4 * (y * @width + x), colors.background) }
      continue
    }

    kind = @picture.strip(position).kind
    for y, level in @picture.column(position) {
      rgba.store_le32(4 * (y * @width + x), color_of(kind, level, position, y))
    }
  }
}

fn color_of(kind: Kind, level: u8, position: Int, y: Int) -> u32 {
  match kind {
    :sound => colors.sound[level]
    :silence => colors.silence[level]
    :missing => colors.missing(position, y)
  }
}
