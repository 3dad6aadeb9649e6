test "a preview never names a place that the necklace hasn't got" {
  var game = Game(:frantic, 1), sent = 0
  slide = SlideId { family: :ember, lane: :silver }
  while sent < 6 or game.next_bead() is none {
    if sent < 6 and game.flick(slide) { sent += 1 } else { _ = game.advance(100) }
  }

  said = on_preview(game, outlook_for(game, slide) else panic("there's a bead"))
  expect "{said.headline} {said.detail}".contains("on the next necklace, after 7.1 s")
}
