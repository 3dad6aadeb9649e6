import ./necklace { Necklace }

type Level = Int where 0 <= it <= 4

test "a necklace's beads all come, and every handful is out of order" (level: Level, seed: u32) {
  var rng = random.new(seed), dealt = 0
  pattern = Necklace(:ocean, level, edit rng).pattern
  while dealt < pattern.size {
    beads = handful(pattern[dealt..], level, edit rng)
    wanted = pattern[dealt..dealt + beads.size]
    expect beads != wanted
    expect beads.sorted_by(bead => Int(bead)) == wanted.sorted_by(bead => Int(bead))
    dealt += beads.size
  }
}

test "a lone bead comes by itself" {
  var rng = random.new(1)
  expect handful([Bead.leaf], 2, edit rng) == [Bead.leaf]
}
