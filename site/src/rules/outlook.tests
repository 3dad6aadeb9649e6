import random
import ./bay { Lane }
import ./bead { Family }
import ./curve { Curve }
import ./game { all_slides }
import ./hopper { Pace }
import ./slide { Slide }

fn home(game: Game, lane: Lane) -> SlideId { SlideId { family: game.hopper.line[0].family, lane } }

fn summary(game: Game, slide: SlideId) -> (Int, Int, Fit)? {
  outlook_for(game, slide).map(seen => (seen.place, seen.overtakes, seen.fit))
}

test "the first of a swapped pair is early, and the second is right only if it overtakes" (
  seed: u16,
) {
  var game = Game(:gentle, seed)
  expect wanted_place(game) == 1
  expect summary(game, home(game, :gold)) == (0, 0, Fit.early(1))
  expect game.flick(home(game, :gold))

  expect wanted_place(game) == 0
  expect summary(game, home(game, :silver)) == (1, 0, Fit.late)
  expect summary(game, home(game, :copper)) == (0, 1, Fit.right)
  _ = game.advance(1000)
  expect summary(game, home(game, :copper)) == (1, 0, Fit.late)
}

test "a bead whose place was taken is spare, though its kind is wanted further on" (seed: u16) {
  var game = Game(:gentle, seed)
  expect game.flick(home(game, :copper))
  _ = game.advance(3300)
  expect wanted_place(game) is none
  expect summary(game, home(game, :copper)) == (1, 0, Fit.spare)
}

test "a bead is astray in the other two bays, and there's no outlook without a bead" {
  var game = Game(:gentle, 1)
  expect all_slides.count(slide => outlook_for(game, slide)?.fit == Fit.astray) == 6
  expect game.flick(all_slides[0]) and game.flick(all_slides[0])
  expect outlook_for(game, all_slides[0]) is none
}

test "a bead isn't spare just because the one before it went to the wrong bay" (seed: u16) {
  var game = Game(:gentle, seed)
  away = all_slides.first_where(slide => slide.family != game.hopper.line[0].family)
  expect game.flick(away else panic("there are other bays"))

  // Its necklace is empty, and wants it first.
  expect wanted_place(game) == 0
}

// The moments of a whole game at which there's a bead to flick. The player bends and waits at
// random, mostly follows the preview, and sends that share of the beads to any bay at all.
pub fn moments_of_play(seed: Int, stray_share: F64) -> List<Game> {
  var rng = random.new(seed), moments = List<Game>()
  var game = Game(Pace.all[rng.below(3)], seed)
  while not game.is_shut() {
    if rng.chance(0.2) {
      bent = Slide.along(Curve(rng.between(5, 140), rng.between(4, 60), 220, rng.between(30, 200)))
      _ = game.bend(all_slides[rng.below(9)], bent else panic("it's downhill"))
    }

    while game.next_bead() is some(bead) {
      moments.push(game)
      if rng.chance(0.4) { break }
      own = Lane.all.map(lane => SlideId { family: bead.family, lane })
      advised = own.filter(slide => outlook_for(game, slide)?.fit is some(:right | :early(_)))
      choices = if advised.is_empty() or rng.chance(0.1) { own } else { advised }
      slide = rng.choice(if rng.chance(stray_share) { all_slides } else { choices })
      expect game.flick(slide else panic("there's a slide"))
    }

    _ = game.advance(rng.below(1500))
  }

  moments
}

// Whether each of a bay's sliding beads is set to land in a place that wants it.
fn are_right(game: Game, family: Family) -> List<Bool> {
  bay = game.bay(family)
  open = bay.necklace.pattern[bay.necklace.threaded.size..]
  List.filled_by(bay.riders.size, turn => open.get(turn) == bay.riders[turn].bead)
}

test "a green flick adds a right bead to those that are sliding, and spoils none" (seed: u16) {
  set_time_limit(120s)
  for game in moments_of_play(seed, each(0.0, 0.1)) {
    for slide in all_slides.filter(slide => outlook_for(game, slide)?.fit == Fit.right) {
      var after = copy game
      expect after.flick(slide)
      expect are_right(after, slide.family).count(is_right => is_right)
        > are_right(game, slide.family).count(is_right => is_right)
    }
  }
}
