// One value for each puzzle, kept in the browser as text. Each has a key of its own, so that damage
// to one spares the rest.
import ../rules/puzzle { Puzzle }

// `in_place_of` is what the browser had when it refused the value.
data Unsaved<T> { value: T, in_place_of: Text? }

// It remembers what the browser refused to keep, until it's told to forget.
pub type Shelf<T> { prefix: Text, unsaved: List<Unsaved<T>?> }

pub fn Shelf.new<T: Copy>(prefix: Str) -> Shelf<T> {
  Shelf { prefix, unsaved: List.filled(Puzzle.all.size, none) }
}

fn Shelf.key(self, puzzle: Puzzle) -> Text { "{@prefix}{puzzle.number()}" }

pub fn Shelf.stored_text(self, puzzle: Puzzle) -> Text? { Storage.get(:local, @key(puzzle)) }

pub fn Shelf.save(edit self, puzzle: Puzzle, take value: T, text: Str) {
  if Storage.set(:local, @key(puzzle), text) {
    @forget(puzzle)
  } else {
    @unsaved[Int(puzzle)] = Unsaved { value, in_place_of: @stored_text(puzzle) }
  }
}

pub fn Shelf.has_unsaved(self) -> Bool { @unsaved.any(refused => refused is not none) }

pub fn Shelf.remembered<T: Copy>(self, puzzle: Puzzle) -> T? { @unsaved[Int(puzzle)]?.value }

// Whether another tab has saved for this puzzle since the browser refused this tab's value.
pub fn Shelf.has_newer(self, puzzle: Puzzle) -> Bool {
  refused = @unsaved[Int(puzzle)] else return false
  @stored_text(puzzle) is some(text) and refused.in_place_of != text
}

pub fn Shelf.forget(edit self, puzzle: Puzzle) { @unsaved[Int(puzzle)] = none }
