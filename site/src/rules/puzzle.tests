test "each of the nine puzzles has its own bay, necklace, order, beat, par and limits" {
  expect Puzzle.all.map(row_of) == [
    "1 Ember AB BA 4500 8200",
    "2 Ember ABC BAC 3300 10100 silver fixed copper closed",
    "3 Ember ABC CBA 1500 6900",
    "4 Ocean ABAC CAAB 2000 9900 copper fixed",
    "5 Ocean ABCBA AABBC 1500 10700 gold fixed",
    "6 Ocean ABCABC CACBAB 1500 11300 copper closed",
    "7 Meadow ABCABCA CCBAAAB 1000 9900",
    "8 Meadow ABCABCAB BBBCAAAC 1000 11700 gold fixed",
    "9 Meadow ABCABCABC CCBBCBAAA 1000 13900",
  ]
}

fn row_of(puzzle: Puzzle) -> Text {
  letters = "{puzzle.pattern().map(letter_for).join("")} {puzzle.beads().map(letter_for).join("")}"
  var row = "{puzzle.number()} {puzzle.family.title} {letters} {puzzle.beat_ms} {puzzle.par_ms}"
  for lane in Lane.all {
    if limit_on(puzzle, lane) is some(limit) { row.add(" {lane.name} {limit.name}") }
  }

  row
}

table letter_for(bead: Bead) -> Text {
  :heart or :drop or :leaf           => "A"
  :star or :pearl or :flower         => "B"
  :hexagon or :diamond or :butterfly => "C"
}

test "a puzzle has its own family's beads" (puzzle: Puzzle) {
  expect (puzzle.pattern() + puzzle.beads()).all(bead => bead.family == puzzle.family)
}

expect Puzzle.eight.next() == Puzzle.nine and Puzzle.nine.next() is none
