import ./curve { Curve }

test "a full tray spills its front bead down its own bay's gold slide" {
  var game = Game(:gentle, 1)
  front = game.hopper.line[0]
  expect game.advance(3600 + 3539) == [Event.dropped]
  expect game.advance(1) == [Event.spilled(front), Event.dropped]
  expect game.bay(front.family).riders.map(rider => (rider.bead, rider.lane))
    == [(front, Lane.gold)]
  expect game.hopper.in_tray == 3
}

test "a game that's left alone ends with a mistake in every necklace" {
  var game = Game(:frantic, each(0..3))
  _ = game.advance(150_000)
  expect game.is_over() and game.rail.all(hung => hung.mistakes() > 0)
  expect not game.flick(all_slides[0])
}

test "the frame rate changes nothing" {
  var smooth = Game(:frantic, 7), jerky = Game(:frantic, 7)
  for _ in 0..2000 { _ = smooth.advance(16) }
  _ = jerky.advance(32_000)
  expect smooth.rail == jerky.rail and smooth.bays == jerky.bays and smooth.hopper == jerky.hopper
}

test "the game still ends if every bead is sent to one bay" {
  var game = Game(:frantic, 3)
  while not game.is_over() and game.now < 200_000 {
    _ = game.flick(all_slides[2])
    _ = game.advance(500)
  }

  expect game.is_over()
}

type Pause = Int where 0 <= it <= 3000
data Move { slide: SlideId, new_shape: Curve?, pause: Pause }
data Promise { family: Family, bead: Bead, at: Int }

test "whatever is flicked and bent, beads land as their previews said" (
  moves: List<Move>,
  seed: u16,
) {
  var game = Game(:gentle, seed), promised = List<Promise>(), events = List<Event>()
  for Move { slide, new_shape, pause } in moves {
    if new_shape is some(shape) and Slide.along(shape) is some(bent) { _ = game.bend(slide, bent) }
    while game.next_bead() is some(bead) {
      at = game.bay(slide.family).preview(slide.lane, game.now).lands_at
      promised.push(Promise { family: slide.family, bead, at })
      expect game.flick(slide)
    }

    events.append(game.advance(pause))
  }

  events.append(game.advance(15_400))
  landed = events.filter_map(kept_promise)

  // Beads that spilled during the last wait land too, and nothing was promised of those.
  expected = promised.sorted_by(promise => (promise.at, Int(promise.family)))
  expect landed.filter(landing => promised.has(landing)) == expected
}

fn kept_promise(event: Event) -> Promise? {
  :landed(strung) = event else return none
  last = try strung.threaded.last()
  Promise { family: strung.family, bead: last.bead, at: last.landed_at }
}
