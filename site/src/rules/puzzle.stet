// The nine puzzles. Each is one bay, whose beads leave in a set order on a steady beat.
import ./bay { Lane }
import ./bead { Bead, Family }

// A, B and C stand for a family's three beads. The hint has the initial of each bead's slide, in a
// plan that leaves a fifth of a second to spare in each race and against par.
pub table Puzzle | family: Family | necklace: Str | order: Str | beat_ms: Int | par_ms: Int
    | hint: Str {
  one   | :ember  | "AB"        | "BA"        | 4500 | 8200   | "sc"
  two   | :ember  | "ABC"       | "BAC"       | 3300 | 10_100 | "sgg"
  three | :ember  | "ABC"       | "CBA"       | 1500 | 6900   | "sgc"
  four  | :ocean  | "ABAC"      | "CAAB"      | 2000 | 9900   | "scgc"
  five  | :ocean  | "ABCBA"     | "AABBC"     | 1500 | 10_700 | "gsgcg"
  six   | :ocean  | "ABCABC"    | "CACBAB"    | 1500 | 11_300 | "sgsggg"
  seven | :meadow | "ABCABCA"   | "CCBAAAB"   | 1000 | 9900   | "ssgcggc"
  eight | :meadow | "ABCABCAB"  | "BBBCAAAC"  | 1000 | 11_700 | "ssccgcgg"
  nine  | :meadow | "ABCABCABC" | "CCBBCBAAA" | 1000 | 13_900 | "ssggsgccc"
}

// A fixed slide can't be bent, and a closed one can't be bent or used.
pub type Limit = fixed | closed

pub table limit_on(puzzle: Puzzle, lane: Lane) -> Limit? {
  :two            | :silver => :fixed
  :two or :six    | :copper => :closed
  :four           | :copper => :fixed
  :five or :eight | :gold   => :fixed
  _               | _       => none
}

pub fn Puzzle.number(self) -> Int { Int(self) + 1 }

pub fn Puzzle.next(self) -> Puzzle? { Puzzle.all.get(Int(self) + 1) }

pub fn Puzzle.pattern(self) -> List<Bead> { spelled(@necklace, @family) }

// The beads, in the order that they leave.
pub fn Puzzle.beads(self) -> List<Bead> { spelled(@order, @family) }

fn spelled(letters: Str, family: Family) -> List<Bead> {
  letters.bytes.map(letter => family.beads()[letter - 'A'])
}

pub fn Puzzle.hinted_lanes(self) -> List<Lane> { @hint.bytes.map(lane_with) }

table lane_with(initial: u8) -> Lane {
  's'  => :silver
  'c'  => :copper
  else => :gold
}
