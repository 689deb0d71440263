// Reads a picture's orientation from its EXIF data, which is laid out as a TIFF file is.
import cursor { ByteOrder, Cursor }

const tiff_magic = 42
const orientation_tag = 0x112

// Whether it says to turn or flip the main picture. What can't be understood says nothing.
pub fn turns_picture(exif: [u8]) -> Bool {
  claim never panics

  // Some programs leave JPEG's label in front, and some viewers read past it.
  tiff = exif.strip_prefix("Exif\u{0}\u{0}") else exif
  has_turn(tiff) catch cursor.Error(_) { false }
}

fn has_turn(tiff: [u8]) -> Bool fails cursor.Error {
  var input = cursor.new(tiff)
  order: ByteOrder = match input.bytes(2) {
    "II" => :little
    "MM" => :big
    else => return false
  }

  if input.u16(order) != tiff_magic { return false }

  // The first list of fields is the main picture's. A later one may be a thumbnail's.
  var fields = cursor.new(tiff)
  _ = fields.bytes(input.u32(order))
  for _ in 0..fields.u16(order) {
    tag = fields.u16(order)
    if next_number(edit fields, order) is some(2..=8) and tag == orientation_tag { return true }
  }

  false
}

// Reads the rest of a field, which is its type, how many values it has, and four bytes for those.
// Returns none unless that's one unsigned number.
fn next_number(edit fields: Cursor, order: ByteOrder) -> u32? fails cursor.Error {
  (kind, count) = (fields.u16(order), fields.u32(order))
  var value = cursor.new(fields.bytes(4))
  if count != 1 { return none }
  match kind {
    1 => u32(value.u8())
    3 => u32(value.u16(order))
    4 => value.u32(order)
    else => none
  }
}
