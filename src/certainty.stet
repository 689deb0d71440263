// Why a view that has passed the check is right, however few shadows there are. None of this is
// built into the program.
//
// The check only bounds a sum whose line has unknown pixels, but it's exact for one that has none.
// The plan reads each pixel off a line whose other pixels were known before it. So if those are
// right, that line's sum leaves just one value for this one.
import ./bundles
import ./geometry { Direction, line_count, line_start }
import ./layer
import ./mojette { Picture }
import ./plan { Plan }
import ./view { View }

// The view allows all of the picture's sums in this direction.
pub spec fn allows_shadow(view: View, picture: Picture, direction: Direction) -> Bool {
  every line in 0..line_count(picture.frame, direction) {
    view.allows(direction, line, picture.sum(direction, line))
  }
}

pub spec fn has_passed(view: View, plan: Plan, picture: Picture) -> Bool {
  view.grid == plan.grid
    and view.known == plan.known
    and view.grid.frame == picture.frame
    and every direction in plan.directions { allows_shadow(view, picture, direction) }
}

pub proof fn known_pixels_are_right(view: View, plan: Plan, picture: Picture) {
  require has_passed(view, plan, picture)
  claim view.agrees_with(picture)

  prove every y in 0..picture.frame.height {
    every x in 0..picture.frame.width {
      view.shows(x, y) is none or view.shows(x, y) == picture.pixel(x, y)
    }
  } by {
    (column, lane) = (x / view.grid.lanes, x % view.grid.lanes)
    if view.knows(view.grid.cell(column, y), lane) {
      pixel_is_right(view, plan, picture, column, y, lane)
    }
  }
}

proof fn pixel_is_right(view: View, plan: Plan, picture: Picture, column: Int, y: Int, lane: Int) {
  require has_passed(view, plan, picture), 0 <= lane < view.grid.lanes
  require view.grid.has(column, y, lane), view.knows(view.grid.cell(column, y), lane)
  decreases max(plan.order.turns.at(column, y), 0)

  spec x = column * view.grid.lanes + lane
  claim view.shows(x, y) == picture.pixel(x, y)

  (grid, order) = (view.grid, plan.order)
  prove order.is_accounted_for(plan.steps, plan.known, column, y)
  step = plan.steps[order.turns.at(column, y) - 1]
  unfold order.is_last_on_its_line(plan.known, step)
  direction = plan.directions[step.shadow]
  slope = grid.slope(direction)
  bundle = line_start(grid.cells(), slope, y) + column
  line = grid.lines_before(direction, bundle) + lane
  bundles.pixel_is_on_its_bundle(grid, direction, column, y, lane)
  (darkest, brightest, truth) = (view.filled_with(0), view.filled_with(255), picture.layer())

  prove every row in 0..grid.frame.height {
    row == y
      or (darkest.on_line(direction, line, row) == truth.on_line(direction, line, row)
        and brightest.on_line(direction, line, row) == truth.on_line(direction, line, row))
  } by {
    bundles.lines_keep_their_lane(grid, direction, bundle, lane, row)
    other = bundle - line_start(grid.cells(), slope, row)
    if row != y and grid.has(other, row, lane) {
      prove order.turns.at(other, row) < order.turns.at(column, y)
      prove order.mark(plan.known, other, row).covers(order.mark(plan.known, column, y))
      pixel_is_right(view, plan, picture, other, row, lane)
    }
  }

  layer.sums_differ_in_one_row(darkest, truth, direction, line, y, grid.frame.height)
  layer.sums_differ_in_one_row(brightest, truth, direction, line, y, grid.frame.height)
  prove view.allows(direction, line, picture.sum(direction, line))
  bundles.lanes_make_pixels(grid, column, y, lane)
  index_splits(column, lane, grid.lanes)
}
