// Reads the files that a player has gathered, a piece at a time, on all cores. That takes up to
// three steps, each in a part of its own:
//
// 1. Admitting. A `Glance` is one file's head. If that agrees with the files before it, the file
//    becomes an `Entry` in the `Hand`.
// 2. Fetching. The sums that peeling needs are read from the hand's files. The view that's peeled
//    from them, with the hand, is a `Proposal`.
// 3. Verifying. Each entry is read in full, which gives a `Reading`. The files, and any view, can
//    be trusted only once every reading has passed.
//
// `check` calls `gather`, which admits and verifies. `peel` makes a `Proposal`, and then verifies
// it.
part gathering/admitting, gathering/fetching, gathering/verifying

import cores
import io
import ./bundles { Grid }
import ./certainty
import ./checking
import ./collection { Collection }
import ./geometry { Direction, line_count }
import ./hashing { Hash, piece_size }
import ./mojette { Picture }
import ./peeling { Spot }
import ./plan { Plan }
import ./scanning { Scan }
import ./shadow_file { Flaw, Head, Label, Puzzle, has_sums_of, is_head, is_intact }
import ./sources { Given, OpenSource, Source }
import ./view { View }

// A file is damaged or belongs to another puzzle.
pub data Refusal { message: Text }

fn refusal(file: Given, flaw: Flaw) -> Refusal { Refusal { message: "{file.name} {flaw.message}" } }

// Returns the files' collection, unless one of them has to be refused.
pub fn gather(files: [Given]) -> Collection {
  require not files.is_empty()
  claim never uses files except [files.read]
  claim never panics
  claim if succeeds { make_up(files, result) }
  claim every puzzle: Puzzle {
    if are_good(files, puzzle) { never fails Refusal }
  }

  hand = Hand(files)
  hand.verify(none) catch e {
    prove every puzzle: Puzzle {
      if are_good(files, puzzle) { hand.is_good() }
    }

    fail e
  }

  prove every entry in hand.entries {
    holds_intact(entry.file, hand.collection.puzzle, entry.direction)
  }

  hand.collection
}

// A view that has been peeled from sums that weren't hashed, so it's not to be shown until `verify`
// succeeds. That checks it against the very bytes that it hashes, which include all of those sums.
pub type Proposal { hand: Hand, pub readonly view: View, plan: ProofOnly<Plan> }
  claim @hand.can_check(@view) and @view.grid == @plan.grid and @view.known == @plan.known
  claim every direction in @plan.directions { @hand.collection.directions.has(direction) }
  claim @view.shows_all()
    == geometry.are_enough(@hand.collection.puzzle.frame, @hand.collection.directions)

pub fn Proposal.new(files: [Given]) -> Proposal {
  claim never uses files except [files.read]
  claim if succeeds { result.is_of(files) }

  hand = Hand(files)
  plan = Plan(hand.collection.puzzle.frame, hand.collection.directions)
  var peeled = hand.read_spots(plan)
  peeling.peel(plan, edit peeled)
  if hand.collection.is_enough() != peeled.is_complete() {
    panic("peeling finishes exactly when Katz's criterion is met")
  }

  if not checking.blanks_are_clean(peeled) { panic("peeling leaves 0 where it finds no pixel") }
  Proposal { hand, view: peeled, plan: proof_only(plan) }
}

pub fn Proposal.collection(self) -> read Collection { @hand.collection }

pub fn Proposal.verify(self) {
  claim never panics
  claim if succeeds { @is_verified() }

  @hand.verify(@view)
  prove every picture: Picture {
    if @hand.has_shadows_of(picture) { @view.agrees_with(picture) }
  } by {
    prove every entry in @hand.entries {
      certainty.allows_shadow(@view, picture, entry.direction)
    } by {
      label = Label { puzzle: @hand.collection.puzzle, direction: entry.direction }
      prove every contents: List<u8> {
        if allows_file(@view, contents, label) and has_sums_of(contents, label, picture) {
          certainty.allows_shadow(@view, picture, entry.direction)
        }
      }
    }

    certainty.known_pixels_are_right(@view, @plan, picture)
  }
}

// The rest says what callers can rely on, for claims.

// Each file is an undamaged shadow of the collection's puzzle, and the collection has just their
// directions.
pub spec fn make_up(files: [Given], gathered: Collection) -> Bool {
  (every file in files {
    any direction in gathered.directions { holds_intact(file, gathered.puzzle, direction) }
  })
    and every direction in gathered.directions {
      any file in files { holds_intact(file, gathered.puzzle, direction) }
    }
}

spec fn holds_intact(file: Given, puzzle: Puzzle, direction: Direction) -> Bool {
  every contents: List<u8> {
    if file.holds(contents) { is_intact(contents, Label { puzzle, direction }) }
  }
}

// Each file is an undamaged shadow of this puzzle.
pub spec fn are_good(files: [Given], puzzle: Puzzle) -> Bool {
  every file in files { is_good(file, puzzle) }
}

spec fn is_good(file: Given, puzzle: Puzzle) -> Bool {
  any contents: List<u8> {
    file.holds(contents)
      and any direction: Direction { is_intact(contents, Label { puzzle, direction }) }
  }
}

// Whichever picture cast the shadows in these files, each pixel that the view shows is its pixel.
pub spec fn is_true_to(view: View, files: [Given]) -> Bool {
  every picture: Picture {
    if every file in files { holds_shadow_of(file, picture) } { view.agrees_with(picture) }
  }
}

pub spec fn holds_shadow_of(file: Given, picture: Picture) -> Bool {
  any contents: List<u8> {
    file.holds(contents) and every label: Label {
      if is_head(contents, contents.size, label) { has_sums_of(contents, label, picture) }
    }
  }
}

// `new` reads the files' heads and `verify` reads the rest, so each can say only its half. A caller
// of both can prove `make_up` and `is_true_to`.
pub spec fn Proposal.is_of(self, files: [Given]) -> Bool { @hand.is_of(files) }

pub spec fn Proposal.is_verified(self) -> Bool {
  (every entry in @hand.entries { entry.is_verified(@hand.collection.puzzle, @view) })
    and every picture: Picture {
      if @hand.has_shadows_of(picture) { @view.agrees_with(picture) }
    }
}

// These two are steps on the way from those to `make_up` and `is_true_to`.
pub spec fn Proposal.has_intact_files(self) -> Bool {
  every entry in @hand.entries {
    holds_intact(entry.file, @hand.collection.puzzle, entry.direction)
  }
}

pub spec fn Proposal.has_shadows_of(self, picture: Picture) -> Bool {
  @hand.has_shadows_of(picture)
}

spec fn Hand.has_shadows_of(self, picture: Picture) -> Bool {
  every entry in @entries { entry.is_shadow_of(@collection.puzzle, picture) }
}

spec fn Entry.is_shadow_of(self, puzzle: Puzzle, picture: Picture) -> Bool {
  label = Label { puzzle, direction: @direction }
  any contents: List<u8> {
    @source.holds(contents)
      and is_head(contents, contents.size, label)
      and has_sums_of(contents, label, picture)
  }
}
