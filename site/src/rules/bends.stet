// The bends of a hopper game that Undo can take back. It does so by bending the slide again, so it
// can do nothing to a game that a hand couldn't.
import ./bead { Family }
import ./curve { Curve }
import ./game { Game, SlideId }
import ./slide { Slide }
import ./steps { Steps }

// A shape is far smaller than a slide, so there's no need to forget old steps.
data Shaped { slide: SlideId, shape: Curve }

pub type UndoRefusal = no_step | occupied(SlideId)

pub type Bends { steps: Steps<Shaped> }

pub fn Bends.new() -> Bends {
  claim result.steps.made.is_empty()

  Bends { steps: Steps() }
}

fn shaped(game: Game, slide: SlideId) -> Shaped {
  claim result.slide == slide and result.shape == game.slide(slide).shape

  Shaped { slide, shape: game.slide(slide).shape }
}

// Gives a slide a new shape, and returns false if it's occupied.
pub fn Bends.bend(edit self, edit game: Game, id: SlideId, take bent: Slide, drag: Int?) -> Bool {
  claim result == not (old game).is_occupied(id)
  claim if result { identical(game.slide(id), bent) } else { identical(game, old game) }
  claim @steps.follows(old @steps, shaped(old game, id), shaped(game, id), drag)

  // No other slide changes, and nor does any bead or necklace.
  claim every other: SlideId {
    other == id or identical(game.slide(other), (old game).slide(other))
  }

  claim game.now == old game.now and identical(game.hopper, old game.hopper)
  claim identical(game.rail, old game.rail)
  claim every family: Family {
    identical(game.bay(family).riders, (old game).bay(family).riders)
      and identical(game.bay(family).necklace, (old game).bay(family).necklace)
  }

  before = shaped(game, id)
  if not game.bend(id, bent) { return false }
  @steps.record(before, shaped(game, id), drag)
  true
}

// Takes back the newest step, or else says why not.
pub fn Bends.undo(edit self, edit game: Game) -> UndoRefusal? {
  spec made = old @steps.made
  claim result is none or (identical(self, old self) and identical(game, old game))
  claim if made.is_empty() {
    result == some(UndoRefusal.no_step)
  } else {
    Shaped { slide, shape } = made[made.size - 1].before
    if (old game).is_occupied(slide) {
      result == some(UndoRefusal.occupied(slide))
    } else {
      result is none
        and game.slide(slide).shape == shape
        and identical(@steps.made, made[..made.size - 1])
        and every other: SlideId {
          other == slide or identical(game.slide(other), (old game).slide(other))
        }
    }
  }

  // No flick, landing or point is taken back, and no sliding bead has its ride changed.
  claim game.now == old game.now and identical(game.hopper, old game.hopper)
  claim identical(game.rail, old game.rail) and game.score() == (old game).score()
  claim every family: Family {
    identical(game.bay(family).riders, (old game).bay(family).riders)
      and identical(game.bay(family).necklace, (old game).bay(family).necklace)
  }

  claim every id: SlideId {
    not (old game).is_occupied(id) or identical(game.slide(id), (old game).slide(id))
  }

  newest = @steps.made.last() else return :no_step
  restored = Slide.along(newest.before.shape) else panic("an earlier shape strands beads")
  if not game.bend(newest.before.slide, restored) { return :occupied(newest.before.slide) }
  @steps.drop_newest()
  none
}
