import ./geometry { Frame }
import ./samples { random_photo }

fn colors_of(picture: Picture) -> List<Color> {
  known = picture.palette.paints().known
  picture.pixels.map(value => known[value])
}

test "a picture is put in its place on white" {
  original = random_photo(2, 2, 1)
  [a, b, c, d] = original.pixels else panic("there are four")
  mounted = mount(original, Placement { frame: Frame { width: 4, height: 3 }, left: 1, top: 1 })
  expect colors_of(mounted.picture)
    == [white, white, white, white, white, a, b, white, white, c, d, white]
  expect mounted.is_exact
}

test "256 colors are exact without a border, and reduced with one" {
  original = random_photo(16, 16, 1)
  bare = mount(original, Placement { frame: original.frame, left: 0, top: 0 })
  expect bare.is_exact and colors_of(bare.picture) == original.pixels

  bordered = mount(original, Placement { frame: Frame { width: 16, height: 17 }, left: 0, top: 0 })
  expect not bordered.is_exact and colors_of(bordered.picture)[256..] == [white; 16]
}
