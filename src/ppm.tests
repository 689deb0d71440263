import ./geometry { Frame }
import ./samples { SmallSide }

fn one_pixel(red: u8, green: u8, blue: u8) -> Photo {
  Photo { frame: Frame { width: 1, height: 1 }, pixels: [Color { red, green, blue }] }
}

test "either kind of file reads back as its picture" (
  width: SmallSide,
  height: SmallSide,
  seed: u8,
) {
  original = samples.random_photo(width, height, seed)
  expect decode(samples.p3_of(original)) == original
  expect decode(samples.p6_of(original)) == original
}

test "a header may have any spaces and comments" {
  header = each(
    " 1 1 255\n",
    "\r\n\t1\u{b}\u{c}01  0255\r",
    "#a\n#b 7\r1#c\n1 # d\n\n255 ",
    " 1 1 255# its line's end is the space\n",
    " 1 1 255# a space follows\n\n",
    " 1 1 255# one\n# two\n",
  )

  expect decode("P3{header}65 66 67{each("", "\n", " # end")}") == one_pixel(65, 66, 67)
  expect decode("P6{header}ABC{each("", "\n")}") == one_pixel(65, 66, 67)
}

test "a raw pixel may look like a space or a comment" {
  for pixel in ["\n\n\n", "#a\n", " #\r"] {
    expected = one_pixel(pixel[0], pixel[1], pixel[2])
    expect decode("P6 1 1 255\n{pixel}") == expected
    expect decode("P6 1 1 255\n{pixel}\n") fails :unclear_start
    expect decode("P6 1 1 255#\n{pixel}") == expected
    expect decode("P6 1 1 255#\n\n{pixel}") == expected
  }
}

test "a file that's cut short anywhere is refused" {
  file = each("P3\n# a\n2 1\n255\n1 2 3 40 50 6", "P6\n# a\n2 1\n255\nABCDEF")
  expect decode(file).frame == Frame { width: 2, height: 1 }
  for size in 2..file.size { expect decode(file[..size]) fails :cut_short }
}

test "a header that promises more than memory holds is just cut short" {
  expect decode("{each("P3", "P6")} 65535 65535 255\n1 2 3") fails :cut_short
}

fn flaw_of(file: Str) -> Flaw? {
  _ = decode(file) catch flaw { return flaw }
  none
}

test flaw_of {
  "P5 1 1 255\nA"                      => :other_kind
  "P61 1 255\nABC"                     => :bad_header
  "P6 1 -1 255\nABC"                   => :bad_header
  "P6 1x1 255\nABC"                    => :bad_header
  "P6 1 1 255ABCD"                     => :bad_header
  "P6 0 1 255\n"                       => :bad_sides
  "P6 1 65536 255\n"                   => :bad_sides
  "P6 18446744073709551617 1 255\nABC" => :bad_sides
  "P6 1 1 254\nABC"                    => :other_range
  "P3 1 1 65535\n1 2 3"                => :other_range
  "P3 1 1 255\n1 256 3"                => :bad_pixels
  "P3 1 1 255\n1 -2 3"                 => :bad_pixels
  "P3 1 1 255\n1 2.0 3"                => :bad_pixels
  "P3 1 1 255\n1 2 3 4"                => :extra_pixels
  "P3 1 1 255\n1 2 3x"                 => :extra_pixels
  "P6 1 1 255\r\nABC"                  => :extra_pixels
  "P6 1 1 255\r\nAB "                  => :unclear_start
  "P3 1 1 255\r\n32 2 3\r\n"           => none
}

// Half of these could be taken for a blank.
const tricky_bytes = " \t\n\u{b}\u{c}\r#\u{0}\u{8}\u{e}!$0A"

test "however a P6 file is padded, it's read in its own colors or not at all" (
  picks: List<[u8; 3]>,
  last: [u8; 3],
) {
  raw = (picks + [last]).flat_map(rgb => rgb.list().map(pick => tricky_bytes[Int(pick) % 14]))
  space = each("\n", " ", "\r")
  (before, after) =
    (each("", "\n", " ", "\r\n", "#\n", "# a\r\n"), each("", "\n", "\r\n", "#", " # a"))
  file = concat(["P6 {raw.size / 3} 1 255{space}{before}", raw, after])

  is_clear = before == "" and (after == "" or not tricky_bytes[..7].has(raw[0]))
  decoded = decode(file) catch flaw {
    expect not is_clear and flaw.message.starts_with("is damaged")
    return
  }

  expect decoded.pixels == raw.chunks(3).map(rgb => Color.at(rgb, 0))
  expect is_clear
}
