test "a locked handle doesn't hide a free one that's under it" {
  var game = Game(:gentle, 1)
  silver = Grip { slide: all_slides[0], handle: :upper }
  gold = Grip { slide: all_slides[1], handle: :upper }
  at_gold = gold.place_on(game.slide(gold.slide))
  beside_gold = at_gold.plus(Point(5.0, 0.0))
  expect game.bend(silver.slide, game.slide(silver.slide).bent_toward(:upper, beside_gold))

  pointer = wide.bay(:ember).plus(at_gold)
  expect wide.grip_at(game, pointer) == gold
  expect game.flick(gold.slide)
  expect wide.grip_at(game, pointer) == silver
}
