// A necklace is a pattern, and the beads that have really been threaded for it.
import random { Rng }
import ./bead { Bead, Family }

pub const points_per_bead = 10
pub const points_per_overtake = 5
pub const flawless_bonus = 50

// How long a bay's first, second and later necklaces are.
const lengths = [6, 8, 9]

// A pattern repeats one of these. None puts two beads of a kind together, so a swap always matters.
const motifs: List<List<Int>> = [[0, 1, 2], [0, 1, 0, 2], [0, 1, 2, 1], [0, 1, 0, 1, 2]]

// `overtook` counts the beads that were flicked before this one and landed after it.
pub data Threaded { bead: Bead, landed_at: Int, overtook: Int }

pub type Necklace {
  pub readonly family: Family,
  // How many necklaces its bay made before it.
  pub readonly level: Size,
  pub readonly pattern: List<Bead>,
  pub readonly threaded: List<Threaded> = [],
}
  claim @pattern.size > 0 and @threaded.size <= @pattern.size

pub fn Necklace.new(family: Family, level: Size, edit rng: Rng) -> Necklace {
  var beads = family.beads()
  rng.shuffle(edit beads)
  motif = motifs[if level == 0 { 0 } else { rng.below(motifs.size) }]
  length = lengths[min(level, lengths.size - 1)]
  Necklace { family, level, pattern: List.filled_by(length, i => beads[motif[i % motif.size]]) }
}

// A necklace with a set pattern, and nothing on its thread yet.
pub fn Necklace.with_pattern(family: Family, take pattern: List<Bead>) -> Necklace {
  require pattern.size > 0

  Necklace { family, level: 0, pattern }
}

pub fn Necklace.is_finished(self) -> Bool { @threaded.size == @pattern.size }

// A bead takes the next place whether it belongs there or not.
pub fn Necklace.thread(edit self, arrival: Threaded) {
  require not @is_finished()

  @threaded.push(arrival)
}

pub fn Necklace.is_right_at(self, place: Int) -> Bool { @threaded[place].bead == @pattern[place] }

pub fn Necklace.mistakes(self) -> Int {
  var count = 0
  for place in 0..@threaded.size {
    if not @is_right_at(place) { count += 1 }
  }

  count
}

pub fn Necklace.is_flawless(self) -> Bool { @is_finished() and @mistakes() == 0 }

pub fn Necklace.points_at(self, place: Int) -> Int {
  if not @is_right_at(place) { return 0 }
  points_per_bead + points_per_overtake * @threaded[place].overtook
}

pub fn Necklace.points(self) -> Int {
  var total = if @is_flawless() { flawless_bonus } else { 0 }
  for place in 0..@threaded.size { total += @points_at(place) }
  total
}
