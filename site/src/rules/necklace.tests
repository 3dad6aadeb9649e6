fn strung(beads: [(Bead, Int)]) -> Necklace {
  var necklace = Necklace { family: :ember, level: 0, pattern: [:heart, :star, :hexagon] }
  for (bead, overtook) in beads { necklace.thread(Threaded { bead, landed_at: 0, overtook }) }
  necklace
}

test "a flawless necklace earns its beads, its overtakes and a bonus" {
  necklace = strung([(:heart, 2), (:star, 0), (:hexagon, 0)])
  expect necklace.is_flawless() and necklace.points() == 30 + 10 + 50
}

test "a mistake stays on the necklace and earns nothing, even if it overtook" {
  necklace = strung([(:star, 1), (:heart, 0), (:hexagon, 0)])
  expect necklace.is_finished() and necklace.mistakes() == 2 and necklace.points() == 10
}

test "the bonus waits for the last bead" { expect strung([(:heart, 0), (:star, 0)]).points() == 20 }

test "a pattern is of one family, with no two neighbors alike" (
  family: Family,
  level: u8,
  seed: u32,
) {
  var rng = random.new(seed)
  pattern = Necklace(family, level, edit rng).pattern
  expect pattern.all(bead => bead.family == family)
  for i in 1..pattern.size { expect pattern[i] != pattern[i - 1] }
}

test "a bay's necklaces have six beads, then eight, and nine from then on" {
  var rng = random.new(1)
  for level, length in [6, 8, 9, 9] {
    expect Necklace(:ocean, level, edit rng).pattern.size == length
  }
}

// A necklace with a chosen pattern, whose first `threaded` beads are right.
pub fn staged_necklace(pattern: [Bead], threaded: Int) -> Necklace {
  var strung = Necklace { family: pattern[0].family, level: 1, pattern }
  for bead in pattern[..threaded] { strung.thread(Threaded { bead, landed_at: 0, overtook: 0 }) }
  strung
}
