// How the beads that a necklace needs are put out of order, a handful at a time.
import random { Rng }
import ./bead { Bead }

// `order` gives the places of a handful's beads as they drop. A jumble is used from its `level` on.
data Jumble { level: Int, order: List<Int> }

// No jumble has four beads in reverse, since three slides couldn't undo that.
const jumbles: List<Jumble> = [
  Jumble { level: 0, order: [1, 0] },
  Jumble { level: 1, order: [2, 0, 1] },
  Jumble { level: 1, order: [1, 2, 0] },
  Jumble { level: 2, order: [2, 1, 0] },
  Jumble { level: 2, order: [3, 0, 1, 2] },
  Jumble { level: 2, order: [2, 3, 0, 1] },
]

// The first few of the `wanted` beads, in a wrong order unless there's only one.
pub fn handful(wanted: [Bead], level: Int, edit rng: Rng) -> List<Bead> {
  var choices = List<List<Bead>>()
  for jumble in jumbles {
    left_over = wanted.size - jumble.order.size

    // A single bead that was left over couldn't be jumbled.
    if jumble.level > level or left_over < 0 or left_over == 1 { continue }
    beads = jumble.order.map(place => wanted[place])
    if beads != wanted[..beads.size] { choices.push(beads) }
  }

  rng.choice(choices) else wanted[..min(2, wanted.size)].reversed()
}
