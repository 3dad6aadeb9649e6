import ./bay { Lane }
import ./game { all_slides }

fn home(game: Game, lane: Lane) -> SlideId { SlideId { family: game.hopper.line[0].family, lane } }

fn summary(game: Game, slide: SlideId) -> (Int, Int, Fit)? {
  outlook_for(game, slide).map(seen => (seen.place, seen.overtakes, seen.fit))
}

test "the first of a swapped pair is early, and the second is right only if it overtakes" (
  seed: u16,
) {
  var game = Game(:gentle, seed)
  expect wanted_place(game) == 1
  expect summary(game, home(game, :gold)) == (0, 0, Fit.early(1))
  expect game.flick(home(game, :gold))

  expect wanted_place(game) == 0
  expect summary(game, home(game, :silver)) == (1, 0, Fit.late)
  expect summary(game, home(game, :copper)) == (0, 1, Fit.right)
  _ = game.advance(1000)
  expect summary(game, home(game, :copper)) == (1, 0, Fit.late)
}

test "a bead whose place was taken is spare, though its kind is wanted further on" (seed: u16) {
  var game = Game(:gentle, seed)
  expect game.flick(home(game, :copper))
  _ = game.advance(3300)
  expect wanted_place(game) is none
  expect summary(game, home(game, :copper)) == (1, 0, Fit.spare)
}

test "a bead is astray in the other two bays, and there's no outlook without a bead" {
  var game = Game(:gentle, 1)
  expect all_slides.count(slide => outlook_for(game, slide)?.fit == Fit.astray) == 6
  expect game.flick(all_slides[0]) and game.flick(all_slides[0])
  expect outlook_for(game, all_slides[0]) is none
}

test "a bead isn't spare just because the one before it went to the wrong bay" (seed: u16) {
  var game = Game(:gentle, seed)
  away = all_slides.first_where(slide => slide.family != game.hopper.line[0].family)
  expect game.flick(away else panic("there are other bays"))

  // Its necklace is empty, and wants it first.
  expect wanted_place(game) == 0
}
