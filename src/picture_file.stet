// Reads a setter's picture, whose kind is told by its contents.
import io
import ./photo { Flaw, Photo }
import ./png_chunks
import ./png_reading
import ./ppm

const jpeg_signature: List<u8> = [0xff, 0xd8, 0xff]

pub fn read(path: Path) -> Photo fails Flaw | io.Error {
  claim never panics

  // Something of another kind may be huge, or never end, so it's refused by its first bytes.
  var input = io.reader(path)
  _ = input.fill(png_chunks.signature.size)
  if input.buffered().starts_with(png_chunks.signature) {
    return png_reading.decode(input.read_all())
  }

  if ppm.is_ppm(input.buffered()) { return ppm.decode(input.read_all()) }
  fail if input.buffered().starts_with(jpeg_signature) { Flaw.jpeg } else { Flaw.other_kind }
}
