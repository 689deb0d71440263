// Tries every place for a picture in a frame. `placing.place` and `sizing.surround` are compared
// with this.
import ../geometry { Frame }
import ../placing { Placement, Rectangle }

pub fn place(inner: Frame, secret: Rectangle?, frame: Frame) -> Placement? {
  var found = List<Placement>()
  for top in 0..=frame.height - inner.height {
    for left in 0..=frame.width - inner.width {
      if secret is some(area) {
        (x, y) = (left + area.left, top + area.top)
        if 4 * x < frame.width or 4 * (x + area.width) > 3 * frame.width { continue }
        if 4 * y < frame.height or 4 * (y + area.height) > 3 * frame.height { continue }
      }

      found.push(Placement { frame, left, top })
    }
  }

  found.min_by(
    placed => (
      (2 * placed.left + inner.width - frame.width).abs()
        + (2 * placed.top + inner.height - frame.height).abs(),
      placed.left + placed.top,
    )
  )
}
