// The shadows that a player has gathered.
import ./geometry { Direction }
import ./shadow_file { Label, Puzzle }

pub type Collection { pub readonly puzzle: Puzzle, pub readonly directions: List<Direction> }
  // Katz's criterion would be wrong if it counted a direction twice.
  claim every i in 0..@directions.size {
    every j in 0..i { @directions[i] != @directions[j] }
  }

pub data OtherPuzzle {}

pub fn Collection.new(first: Label) -> Collection {
  Collection { puzzle: first.puzzle, directions: [first.direction] }
}

// A second copy of a shadow is accepted, and adds nothing.
pub fn Collection.add(edit self, file: Label) {
  claim fails == (file.puzzle != @puzzle)
  claim @puzzle == old @puzzle
  claim if fails or (old @directions).has(file.direction) {
    @directions == old @directions
  } else {
    @directions == old @directions + [file.direction]
  }

  if file.puzzle != @puzzle { fail OtherPuzzle {} }
  if not @directions.has(file.direction) { @directions.push(file.direction) }
}

pub fn Collection.is_enough(self) -> Bool {
  claim result
    == (@directions.sum(d => max(d.p, -d.p)) >= @puzzle.frame.width
      or @directions.sum(d => Int(d.q)) >= @puzzle.frame.height)

  geometry.meets_katz(@puzzle.frame, @directions)
}
