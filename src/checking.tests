import ./bundles { Grid }
import ./geometry { Frame }

// Two cells side by side, of which the second has one pixel fewer. One byte is 1.
fn view_with_a_one(lanes: Int, marks: List<Known>, cell: Int, lane: Int) -> View {
  var shown = View.blank(Grid { frame: Frame { width: 2 * lanes - 1, height: 1 }, lanes }, marks)
  shown.fill_strips((strip, _, edit bytes) => {
    if 0 <= lane - strip.first_lane < strip.lanes {
      bytes[cell * strip.lanes + lane - strip.first_lane] = 1
    }
  })

  shown
}

test "a byte that the check would subtract has to be 0, unless it holds a known pixel" {
  lanes = each(3, 67)
  (long, short) = (lanes - 2, lanes - 1)
  expect blanks_are_clean(view_with_a_one(lanes, [:everything, :everything], 1, long))
  expect blanks_are_clean(view_with_a_one(lanes, [:short_lanes, :short_lanes], 0, short))
  expect not blanks_are_clean(view_with_a_one(lanes, [:short_lanes, :short_lanes], 0, long))
  expect not blanks_are_clean(view_with_a_one(lanes, [:everything, :everything], 1, short))

  // A pixel that's missing can't be unknown.
  expect not blanks_are_clean(view_with_a_one(lanes, [:everything, :nothing], 0, long))
}
