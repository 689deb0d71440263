// Works out which pixels a player can uncover without having enough shadows.
//
// `needed` steps span the width exactly, and so cut the frame into that many columns. Steps that
// lean the same way uncover a staircase in two opposite corners. In the outermost column it's as
// deep as they are tall together, and each column further in loses the tallest that's left. Nothing
// else shows, since `directions.choose` keeps the steps low enough.
import ./directions { Count }
import ./geometry { Coordinate, Direction, Frame }

// For each x, `depths` has how many pixels can show at the top. The bottom is the same, turned
// halfway around.
pub data Corners { frame: Frame, depths: List<Int> } where depths.size == frame.width

// All that's shown by one collection or another of fewer than `needed` of `choose`'s directions.
pub fn Corners.new(frame: Frame, chosen: [Direction], needed: Count) -> Corners {
  require directions.surely_hide_the_middle(chosen, frame, needed)
  claim result.frame == frame

  left = staircase(chosen.filter(direction => direction.p < 0), needed)
  right = staircase(chosen.filter(direction => direction.p > 0), needed)
  depths = List.filled_by(frame.width, x => {
    column = x * needed / frame.width
    max(left[column], right[needed - 1 - column])
  })

  Corners { frame, depths }
}

// Its depth in each column, from the outermost. The tallest steps make the deepest.
fn staircase(steps: [Direction], needed: Count) -> List<Int> {
  heights = steps.map(step => Int(step.q)).sorted().reversed()
  gathered = heights.first_items(needed - 1)
  List.filled_by(needed, column => gathered[min(column, gathered.size)..].sum())
}

pub spec fn Corners.has(self, x: Int, y: Int) -> Bool {
  @frame.has(x, y) and (y < @depths[x] or @frame.height - 1 - y < @depths[@frame.width - 1 - x])
}

// At this x, the rows that stay hidden go from the first number up to the second.
pub fn Corners.hidden_rows(self, x: Coordinate) -> (Int, Int) {
  require x < @frame.width

  (@depths[x], @frame.height - @depths[@frame.width - 1 - x])
}
