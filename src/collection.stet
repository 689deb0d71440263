// The shadows that a player has gathered.
import ./geometry { Direction, line_count }
import ./mojette { Shadow }
import ./peeling
import ./shadow_file { Puzzle, ShadowFile }
import ./view { View }

pub type Collection { pub readonly puzzle: Puzzle, pub readonly shadows: List<Shadow> }
  // Katz's criterion would be wrong if it counted a direction twice.
  claim every i in 0..@shadows.size {
    every j in 0..i { @shadows[i].direction != @shadows[j].direction }
  }
  claim every shadow in @shadows {
    shadow.sums.size == line_count(@puzzle.frame, shadow.direction)
  }

pub data OtherPuzzle {}

pub fn Collection.new(take first: ShadowFile) -> Collection {
  Collection { puzzle: take first.puzzle, shadows: [take first.shadow] }
}

// A second copy of a shadow is accepted, and adds nothing.
pub fn Collection.add(edit self, take file: ShadowFile) {
  claim fails == (old file.puzzle != @puzzle)
  claim @puzzle == old @puzzle
  claim if fails or (old @shadows).any(shadow => shadow.direction == old file.shadow.direction) {
    @shadows == old @shadows
  } else {
    @shadows == old @shadows + [old file.shadow]
  }

  if file.puzzle != @puzzle { fail OtherPuzzle {} }
  if @shadows.any(shadow => shadow.direction == file.shadow.direction) { return }
  @shadows.push(take file.shadow)
}

pub fn Collection.directions(self) -> List<Direction> { @shadows.map(shadow => shadow.direction) }

pub fn Collection.is_enough(self) -> Bool {
  claim result
    == (@shadows.sum(shadow => max(shadow.direction.p, -shadow.direction.p)) >= @puzzle.frame.width
      or @shadows.sum(shadow => Int(shadow.direction.q)) >= @puzzle.frame.height)

  geometry.meets_katz(@puzzle.frame, @directions())
}

pub fn Collection.restore(self) -> View {
  view = peeling.restore(@puzzle.frame, @shadows)
  if @is_enough() != (view.known_count() == @puzzle.frame.area()) {
    panic("peeling finishes exactly when Katz's criterion is met")
  }

  view
}
