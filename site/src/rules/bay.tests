fn new_bay() -> Bay {
  var rng = random.new(1)
  Bay(:ember, edit rng)
}

fn land_all(edit bay: Bay, now: Int) -> List<Threaded> {
  var rng = random.new(1), landed = List<Threaded>()
  while bay.land(now, edit rng) is some(strung) {
    landed.push(strung.threaded[strung.threaded.size - 1])
  }

  landed
}

test "three beads land in the opposite order to their flicks" {
  var bay = new_bay()
  bay.launch(:heart, :silver, 0)
  bay.launch(:star, :gold, 1000)
  expect bay.preview(:copper, 1500) == Preview { lands_at: 4785, ahead: 0, overtakes: 2 }
  bay.launch(:hexagon, :copper, 1500)

  expect land_all(edit bay, 4784).is_empty()
  expect land_all(edit bay, 9000) == [
    Threaded { bead: :hexagon, landed_at: 4785, overtook: 2 },
    Threaded { bead: :star, landed_at: 5071, overtook: 1 },
    Threaded { bead: :heart, landed_at: 7079, overtook: 0 },
  ]
}

test "one millisecond decides a race, and a dead heat goes to the earlier flick" {
  (delay, winner) = each((785, Bead.star), (786, Bead.heart), (787, Bead.heart))
  var bay = new_bay()
  bay.launch(:heart, :gold, 0)
  bay.launch(:star, :copper, delay)
  expect land_all(edit bay, 9000)[0].bead == winner
}

test "a slide is locked from the flick to the landing, and its neighbors aren't" {
  var bay = new_bay()
  swoop = first_slide(:copper)
  bay.launch(:heart, :gold, 0)
  expect not bay.bend(:gold, swoop)
  expect bay.bend(:silver, swoop)

  _ = land_all(edit bay, 4070)
  expect not bay.bend(:gold, swoop)
  _ = land_all(edit bay, 4071)
  expect bay.bend(:gold, swoop)
  expect bay.trip_ms(:gold) == 3285
}

test "a bead that arrives after a necklace is finished begins the next" {
  var bay = new_bay()
  for i in 0..7 { bay.launch(:heart, :gold, i) }
  expect land_all(edit bay, 9000).size == 7
  expect bay.necklace.level == 1 and bay.necklace.threaded.size == 1
}

// A bay whose silver slide holds beads that land at the given times.
pub fn staged_bay(strung: Necklace, sliding: [(Bead, Int)]) -> Bay {
  var bay = Bay { ..new_bay(), necklace: strung }
  for (bead, lands_at) in sliding { bay.launch(bead, :silver, lands_at - bay.trip_ms(:silver)) }
  bay
}
