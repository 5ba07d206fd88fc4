// Returns a BMP file of RGBA pixels whose top row is first.
pub fn encode(rgba: [u8], width: Int) -> List<u8> {
  header_size = 54
  var file = copy "BM".bytes
  for field in [header_size + rgba.size, 0, header_size, 40, width, rgba.size / 4 / width] {
    file.put_le32(u32(field))
  }

  file.put_le16(1)   // planes
  file.put_le16(32)  // bits per pixel
  file.grow_to(header_size, 0)
  for row in reverse rgba.chunks(4 * width).list() {
    for pixel in row.chunks(4) { file.extend([pixel[2], pixel[1], pixel[0], pixel[3]]) }
  }

  file
}
