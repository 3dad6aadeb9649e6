test "a preview never names a place that the necklace hasn't got" {
  var game = Game(:frantic, 1), sent = 0
  slide = SlideId { family: :ember, lane: :silver }
  while sent < 6 or game.next_bead() is none {
    if sent < 6 and game.flick(slide) { sent += 1 } else { _ = game.advance(100) }
  }

  said = on_preview(game, outlook_for(game, slide) else panic("there's a bead"))
  expect "{said.headline} {said.detail}".contains("on the next necklace, after 7.1 s")
}

test "the advice asks for an overtake only when there's a bead to pass" {
  var game = Game(:gentle, 1)
  expect game.flick(SlideId { family: game.hopper.line[0].family, lane: :silver })
  expect on_next_bead(game).detail == "It has to overtake, so give it a quicker slide."
  expect game.flick(SlideId { family: game.hopper.line[0].family, lane: :copper })
  expect on_next_bead(game).headline == "The tray is empty."
  _ = game.advance(3600)
  expect on_next_bead(game).detail == "It has come early, so buy it time on a slow slide."
}

test "the advice promises no bead while the hopper has none to deal" {
  var game = Game(:frantic, 0)
  while game.hopper.taken < 18 {
    _ = game.advance(game.hopper.beat_length())
    while game.next_bead() is some(bead) {
      expect game.flick(SlideId { family: bead.family, lane: :silver })
    }
  }

  // All three necklaces have had their beads, and none is finished.
  expect game.hopper.line.is_empty() and game.rail.is_empty()
  expect on_next_bead(game).detail == "These necklaces have had all their beads."
  expect not game.advance(game.hopper.beat_length()).any(event => event is :dropped)
}
