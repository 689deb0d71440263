// Picks at most 256 colors for a picture.
//
// Its colors are sorted into groups, and each group is drawn in one. The first groups are narrow
// enough that no color moves too far, however rare it is. Then the group that's drawn worst is
// split in two, until there are 256 or each has just one color. Only whole numbers are used, so
// every machine picks the same.
import ./palette { Color, Colors, white }

// How far a pixel's red, green or blue may move.
pub const most_change = 32

// The colors are in order and the last is repeated to fill the list, so they depend only on how the
// picture will look.
pub type Reduction { pub readonly colors: Colors, values: ColorTable }

// `color` has to be one of the picture's.
pub fn Reduction.value_of(self, color: Color) -> u8 { u8(@values.get(color)) }

pub fn reduce(pixels: [Color], adds_white: Bool) -> Reduction {
  require not pixels.is_empty()

  var numbers = ColorTable.new()
  for color in pixels { numbers.put(color, numbers.get(color) + 1) }
  if adds_white { numbers.put(white, 1) }

  var groups = first_groups(numbers)
  while groups.size < 256 {
    worst = groups.find_max_by(group => group.error()) else panic("there's a pixel")
    if groups[worst].error() == 0 { break }
    (low, high) = groups[worst].split()
    groups[worst] = low
    groups.push(high)
  }

  // The table has done its counting, and now takes each color's value.
  var colors = groups.map(group => group.color()).sorted_by(color => color.packed())
  colors.dedup()
  for group in groups {
    value = colors.find(group.color()) else panic("each group's color is listed")
    for tally in group.tallies { numbers.put(tally.color, u32(value)) }
  }

  colors.grow_to(256, colors[colors.size - 1])
  Reduction { colors, values: numbers }
}

// A group for each cube of colors that's 64 wide, and one for pure white alone.
fn first_groups(counts: ColorTable) -> List<Group> {
  var cubes = List<List<Tally>>.filled(65, [])
  counts.for_each((color, count) => {
    cubes[if color == white { 64 } else { cube_of(color) }].push(Tally { color, count })
  })

  var groups = List<Group>()
  for tallies in take cubes {
    if not tallies.is_empty() { groups.push(Group(tallies)) }
  }

  groups
}

fn cube_of(color: Color) -> Size {
  side = 2 * most_change
  16 * (Int(color.red) / side) + 4 * (Int(color.green) / side) + Int(color.blue) / side
}

// How many pixels have a color.
data Tally { color: Color, count: u32 }

// Some colors, and how their reds, greens and blues are spread.
type Group { tallies: List<Tally>, spreads: [Spread; 3] }

fn Group.new(take tallies: List<Tally>) -> Group {
  var spreads = [Spread {}; 3]
  for tally in tallies {
    for channel, level in tally.color.levels() { spreads[channel].add(level, tally.count) }
  }

  Group { tallies, spreads }
}

fn Group.color(self) -> Color { Color.at(@spreads.map(spread => spread.level()), 0) }
fn Group.error(self) -> Int { @spreads.sum(spread => spread.error()) }

// Cuts it at the mean of the channel that's drawn worst, which has colors on both sides.
fn Group.split(self) -> (Group, Group) {
  channel = @spreads.find_max_by(spread => spread.error()) else panic("there are three")
  mean = @spreads[channel].total / @spreads[channel].count
  (
    Group(@tallies.filter(tally => tally.color.levels()[channel] <= mean)),
    Group(@tallies.filter(tally => tally.color.levels()[channel] > mean)),
  )
}

// The levels that some pixels have in one channel.
type Spread { lowest: u8 = 255, highest: u8 = 0, count: Int = 0, total: Int = 0, squares: Int = 0 }

fn Spread.add(edit self, level: u8, count: Int) {
  (@lowest, @highest) = (min(@lowest, level), max(@highest, level))
  @count += count
  @total += count * level
  @squares += count * level * level
}

// The level nearest to their mean that isn't too far from any of them.
fn Spread.level(self) -> u8 {
  mean = (@total + @count / 2) / @count
  u8(mean.clamp(Int(@highest) - most_change, Int(@lowest) + most_change))
}

// The sum of the squares of how far each would move.
fn Spread.error(self) -> Int {
  level = Int(@level())
  @squares - 2 * level * @total + level * level * @count
}

// A number for every color, which starts at 0. There's a page of blues for each red and green, and
// it's empty until it's needed.
type ColorTable { pages: List<List<u32>> }

fn ColorTable.new() -> ColorTable { ColorTable { pages: List.filled(256 * 256, []) } }

fn page_of(color: Color) -> Size { 256 * Int(color.red) + color.green }

fn ColorTable.get(self, color: Color) -> u32 { @pages[page_of(color)].get(color.blue) else 0 }

fn ColorTable.put(edit self, color: Color, number: u32) {
  edit page = @pages[page_of(color)]
  if page.is_empty() { page.grow_to(256, 0) }
  page[color.blue] = number
}

// Visits the colors whose numbers aren't 0.
fn ColorTable.for_each(self, visit: fn(Color, u32)) {
  for index, page in @pages {
    for blue, number in page {
      if number > 0 {
        visit(Color { red: u8(index / 256), green: u8(index % 256), blue: u8(blue) }, number)
      }
    }
  }
}
