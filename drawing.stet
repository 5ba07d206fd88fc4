// Draws a window as RGBA pixels, row by row from the top, as canvases and textures take them.

part of view

// The buffer is in columns and the image is in rows. Going through a tile that's one cache line
// wide is several times faster than writing each column straight down the image.
const tile_width = 16
const tile_stride = 4 * tile_width

// Draws the picture over all of rgba, which has four bytes for each of width * height pixels.
pub fn View.draw(self, edit rgba: [u8]) {
  require rgba.size == 4 * @width * @picture.settings.height

  height = @picture.settings.height
  var tile = List.filled(tile_stride * height, u8(0))
  for left in 0..@width by tile_width {
    count = min(tile_width, @width - left)
    for i in 0..count { @draw_column(left + i, edit tile[4 * i..]) }
    for y in 0..height {
      to = 4 * (y * @width + left)
      rgba[to..to + 4 * count].copy_from(tile[y * tile_stride..y * tile_stride + 4 * count])
    }
  }
}

// Draws the column at x down the left edge of a tile.
fn View.draw_column(self, x: Int, edit tile: [u8]) {
  position = @position_at(x) else {
    for y in 0..@picture.settings.height { tile.store_le32(y * tile_stride, colors.background) }
    return
  }

  kind = @picture.strip(position).kind
  for y, level in @picture.column(position) {
    tile.store_le32(y * tile_stride, color_of(kind, level, position, y))
  }
}

fn color_of(kind: Kind, level: u8, position: Int, y: Int) -> u32 {
  match kind {
    :sound => colors.sound[level]
    :silence => colors.silence[level]
    :missing => colors.missing(position, y)
  }
}
