import ./game { all_slides }
import ./plan { slide_taking }

test "Undo straightens one slide, and a bead on another lands when it was to" {
  var game = Game(:gentle, 1), bends = Bends()
  expect bends.bend(edit game, all_slides[0], slide_taking(7785), none)
  expect game.flick(all_slides[5])
  expect bends.undo(edit game) is none and game.trip_ms(all_slides[0]) == 7079
  _ = game.advance(3284)
  expect game.bay(:ocean).necklace.threaded.is_empty()
  _ = game.advance(1)
  expect bends.undo(edit game) == UndoRefusal.no_step
  expect game.bay(:ocean).necklace.threaded.map(bead => bead.landed_at) == [3285]
}

test "a step waits until its slide is empty, and an older one doesn't go in its place" {
  var game = Game(:gentle, 1), bends = Bends()
  expect bends.bend(edit game, all_slides[0], slide_taking(7785), none)
  expect bends.bend(edit game, all_slides[7], slide_taking(3400), none)
  expect game.flick(all_slides[7])
  expect not bends.bend(edit game, all_slides[7], slide_taking(5000), none)
  _ = game.advance(3399)
  expect bends.undo(edit game) == UndoRefusal.occupied(all_slides[7])
  expect game.trip_ms(all_slides[0]) == 7785 and game.trip_ms(all_slides[7]) == 3400

  _ = game.advance(1)
  expect bends.undo(edit game) is none
  expect game.trip_ms(all_slides[0]) == 7785 and game.trip_ms(all_slides[7]) == 4071
}

type Pause = Int where 0 <= it <= 3000
type Move = drag(SlideId, Curve, Curve) | flick(SlideId) | wait(Pause) | undo

test "a game with Undo is the game of a plain model, which keeps whole slides to bend back to" (
  moves: List<Move>,
) {
  set_time_limit(120s)
  var game = Game(:gentle, 1), bends = Bends()
  var model = Game(:gentle, 1), earlier = List<(SlideId, Slide)>()
  for number, move in moves {
    match move {
      :drag(id, first, second) => {
        before = copy model.slide(id)
        for shape in [first, before.shape, second] {
          bent = Slide.along(shape) else continue
          expect bends.bend(edit game, id, bent, number) == model.bend(id, bent)
        }

        if model.slide(id) != before { earlier.push((id, before)) }
      }
      :flick(id) => expect game.flick(id) == model.flick(id)
      :wait(ms) => expect game.advance(ms) == model.advance(ms)
      :undo => {
        can_act = earlier.last() is some((id, slide)) and model.bend(id, slide)
        expect (bends.undo(edit game) is none) == can_act
        if can_act { _ = earlier.pop() }
      }
    }

    expect game.hopper == model.hopper and game.rail == model.rail
    for family in Family.all { expect game.bay(family) == model.bay(family) }
  }
}
