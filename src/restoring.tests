// Drives peeling.stet and checking.stet as gathering.stet does, but with whole shadows in place of
// files.
import ./checking
import ./geometry { Frame }
import ./mojette { Shadow }
import ./peeling
import ./plan { Plan }
import ./view { View }

// The shadows aren't all of one picture.
pub data Contradiction {}

// Peels, and then checks the view against every shadow.
pub fn restore(frame: Frame, shadows: [Shadow]) -> View {
  plan = Plan(frame, shadows.map(shadow => shadow.direction))
  grid = plan.grid
  var peeled = View.blank(grid, plan.known)
  for index, picked in peeling.spots(plan) {
    if picked.is_empty() { continue }
    shadow = shadows[index]
    var lowest = List<u8>()
    start = picked[0].line(grid, shadow.direction)
    peeling.pick(grid, shadow.direction, picked, padded(shadow)[4 * start..], edit lowest)
    peeling.place([peeling.Picked { spots: picked, lowest }], edit peeled)
  }

  peeling.peel(plan, edit peeled)
  for shadow in shadows {
    end = grid.bundle_count(shadow.direction)
    if not checking.could_cast(peeled, shadow.direction, 0, end, padded(shadow)) {
      fail Contradiction {}
    }
  }

  peeled
}

fn padded(shadow: Shadow) -> List<u8> {
  var bytes = List<u8>()
  bytes.put_le32s(shadow.sums, sum => sum)
  bytes.grow_by(checking.sums_padding, 0)
  bytes
}
