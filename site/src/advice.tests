import random
import ./rules/bead { Bead }
import ./rules/curve { Curve }
import ./rules/game { staged_game }
import ./rules/outlook { moments_of_play }
import ./rules/slide { Slide }

test "a preview never names a place that the necklace hasn't got" {
  var game = Game(:frantic, 1), sent = 0
  slide = SlideId { family: :ember, lane: :silver }
  while sent < 6 or game.next_bead() is none {
    if sent < 6 and game.flick(slide) { sent += 1 } else { _ = game.advance(100) }
  }

  said = on_preview(game, outlook_for(game, slide) else panic("there's a bead"))
  expect "{said.headline} {said.detail}".contains("on the next necklace, after 7.1 s")
}

test "the advice asks for an overtake only when there's a bead to pass" {
  var game = Game(:gentle, 1)
  expect game.flick(SlideId { family: game.hopper.line[0].family, lane: :silver })
  expect on_next_bead(game).detail == "It has to overtake, so give it a quicker slide."
  expect game.flick(SlideId { family: game.hopper.line[0].family, lane: :copper })
  expect on_next_bead(game).headline == "The tray is empty."
  _ = game.advance(3600)
  expect on_next_bead(game).detail == "It has come early. Hold this bead a moment."
  _ = game.advance(500)
  expect on_next_bead(game).detail == "It has come early, so buy it time on a slow slide."
}

test "the advice promises no bead while the hopper has none to deal" {
  var game = Game(:frantic, 0)
  while game.hopper.taken < 18 {
    _ = game.advance(game.hopper.beat_length())
    while game.next_bead() is some(bead) {
      expect game.flick(SlideId { family: bead.family, lane: :silver })
    }
  }

  // All three necklaces have had their beads, and none is finished.
  expect game.hopper.line.is_empty() and game.rail.is_empty()
  expect on_next_bead(game).detail == "These necklaces have had all their beads."
  expect not game.advance(game.hopper.beat_length()).any(event => event is :dropped)
}

// Whether every place on the three necklaces has a bead, or one that's sliding to it.
fn is_all_sent(game: Game) -> Bool {
  Family.all.all(family => {
    bay = game.bay(family)
    bay.necklace.threaded.size + bay.riders.size >= bay.necklace.pattern.size
  })
}

test "an empty tray gets a bead on the beat that's promised, unless no necklace needs one" (
  seed: u16,
) {
  set_time_limit(120s)
  var game = Game(:frantic, seed), rng = random.new(seed)
  while not game.is_shut() {
    while game.next_bead() is some(bead) {
      family = if rng.chance(0.95) { bead.family } else { Family.all[rng.below(3)] }
      expect game.flick(SlideId { family, lane: if rng.chance(0.7) { :silver } else { :copper } })
    }

    is_promised = on_next_bead(game).detail == "Another bead drops when the dial is full."
    expect is_promised == (not game.hopper.line.is_empty() or not is_all_sent(game))
    _ = game.advance(game.hopper.beat_length())
    if is_promised { expect game.is_shut() or game.hopper.in_tray == 1 }
  }
}

test "the preview warns of a right place behind a bead that's out of place" {
  var game = Game(:gentle, 1)
  home = game.hopper.line[2].family

  // The first bead strays ahead of the pair that follows it, whose first is wanted in place 2.
  expect game.flick(SlideId { family: home, lane: :silver })
  expect game.flick(SlideId { family: game.hopper.line[0].family, lane: :silver })
  _ = game.advance(3600)
  seen = outlook_for(game, SlideId { family: home, lane: :silver }) else panic("there's a bead")
  expect on_preview(game, seen) == Advice {
    headline: "Lands in place 2, after 7.1 s.",
    detail: "A {seen.bead.name} goes there, but a bead ahead of it is out of place.",
    mood: :hopeful,
  }
}

// What's said of a slide in the front bead's own bay.
fn said_of(game: Game, lane: Lane) -> Advice {
  slide = SlideId { family: game.hopper.line[0].family, lane }
  on_preview(game, outlook_for(game, slide) else panic("there's a bead"))
}

test "a right place is amber if taking it would displace right beads" {
  game = staged_game(3, [(:leaf, 1000), (:flower, 5000), (:butterfly, 6000)], [:flower, :leaf], [])
  expect said_of(game, :gold) == Advice {
    headline: "Overtakes 2 and lands in place 5, after 4.1 s.",
    detail: "A flower goes there, but it would displace 2 beads.",
    mood: :hopeful,
  }

  expect said_of(game, :silver) == Advice {
    headline: "Lands in place 7, after 7.1 s.",
    detail: "It comes right if you send 1 bead past it.",
    mood: :hopeful,
  }
}

test "a right place is amber if taking it would push a right bead off the necklace's end" {
  game = staged_game(7, [(:flower, 5000)], [:flower], [])
  expect said_of(game, :gold) == Advice {
    headline: "Overtakes 1 and lands in place 8, after 4.1 s.",
    detail: "A flower goes there, but it would displace 1 bead.",
    mood: :hopeful,
  }
}

const promise = (Mood.hopeful, "It comes right if you send 1 bead past it.")
const hold = (Mood.bad, "That's too early. Hold this bead a moment.")
const none_slow_enough = (Mood.bad, "That's too early. None of these slides is slow enough.")

fn try_slide(game: Game, lane: Lane) -> (Mood, Text) {
  number = Int(game.hopper.line[0].family) * 3 + Int(lane) + 1
  (:bad, "That's too early. Try slide {number}, the {lane.name} one.")
}

// The color and the words for the silver, gold and copper slides of the front bead's bay.
fn verdicts(game: Game) -> List<(Mood, Text)> {
  Lane.all.map(lane => (said_of(game, lane).mood, said_of(game, lane).detail))
}

fn bend_to(edit game: Game, lane: Lane, depth: Int, trip_ms: Int) {
  slide = SlideId { family: game.hopper.line[0].family, lane }
  expect game.bend(slide, Slide.along(Curve(110, depth, 220, 100)) else panic("it's downhill"))
  expect game.trip_ms(slide) == trip_ms
}

// The bead for place 2 is in the tray, and the one for place 1 drops in 3.5 s.
fn waiting_for_a_leaf(tray: [Bead]) -> Game {
  var game = staged_game(0, [], tray, [:leaf])
  _ = game.advance(100)
  game
}

test "a new game promises no rescue on the slide that nothing could pass" (seed: u16) {
  game = Game(:gentle, seed)
  expect verdicts(game) == [promise, promise, try_slide(game, :silver)]
}

test "a rescue goes by the bay's quickest slide as it's now shaped" {
  var game = Game(:gentle, 1)
  bend_to(edit game, :copper, 18, 5009)
  expect verdicts(game) == [promise, try_slide(game, :silver), promise]
}

test "a bead is to be held until the one that has to pass it is about to drop" {
  var game = waiting_for_a_leaf([:flower])
  expect verdicts(game) == [hold, hold, hold]
  _ = game.advance(500)
  expect verdicts(game) == [promise, try_slide(game, :silver), try_slide(game, :silver)]
}

test "a bead in the tray is no rescue unless it's wanted earlier" {
  expect verdicts(waiting_for_a_leaf([:flower, :butterfly])) == [hold, hold, hold]
}

test "a dead heat is no rescue" {
  var game = waiting_for_a_leaf([:flower])

  // Silver takes 7,079 ms, and copper 3,285.
  _ = game.advance(3500 + 500 + 3285 - 7079)
  expect verdicts(game)[0] == hold
  _ = game.advance(1)
  expect verdicts(game)[0] == promise
}

test "slides that are all alike are none of them slow enough" {
  var game = Game(:gentle, 1)
  bend_to(edit game, :silver, 44, 4177)
  bend_to(edit game, :copper, 54, 4009)
  expect verdicts(game) == [none_slow_enough, none_slow_enough, none_slow_enough]
}

test "nobody is told to hold a bead while the tray is red" {
  game = waiting_for_a_leaf([:flower, :butterfly, :heart])
  expect game.hopper.is_jammed()
  expect verdicts(game) == [none_slow_enough, none_slow_enough, none_slow_enough]
}

test "a flick that would displace a bead is promised no rescue" {
  // On gold the butterfly lands second, and the first leaf could pass it.
  tray = [Bead.butterfly, Bead.leaf, Bead.leaf]
  expect verdicts(staged_game(0, [(:flower, 1000), (:heart, 5000)], tray, []))[1] == promise
  expect verdicts(staged_game(0, [(:flower, 1000), (:flower, 5000)], tray, []))[1]
    == none_slow_enough
}

test "a rescue by two beads waits for the second of them" {
  var game = staged_game(0, [], [:butterfly, :leaf], [:flower])
  expect verdicts(game)[0] == hold
  _ = game.advance(500)
  expect verdicts(game)[0] == (Mood.hopeful, "It comes right if you send 2 beads past it.")
}

test "where a stray has left two beads for one place, the first to drop has it" {
  expect verdicts(staged_game(0, [], [:flower, :leaf], [:leaf]))[0] == promise
  expect verdicts(staged_game(0, [(:leaf, 1000)], [:butterfly, :leaf], []))[0] == none_slow_enough
}

const buy_time = "It has come early, so buy it time on a slow slide."
const hold_early_bead = "It has come early. Hold this bead a moment."
const cannot_buy_time = "It has come early. None of these slides is slow enough."
const overtake = "It has to overtake, so give it a quicker slide."
const cannot_overtake = "It has to overtake. None of these slides is quick enough now."

test "the advice is to buy time only once some slide would" {
  var game = waiting_for_a_leaf([:flower])
  expect on_next_bead(game).detail == hold_early_bead
  _ = game.advance(500)
  expect on_next_bead(game).detail == buy_time
  expect on_next_bead(waiting_for_a_leaf([:flower, :butterfly, :heart])).detail == cannot_buy_time
}

test "the advice is to overtake only while some slide is quick enough" {
  in_time = staged_game(0, [(:flower, 3600)], [:leaf], [])
  expect said_of(in_time, :copper).mood == :good and on_next_bead(in_time).detail == overtake
  expect on_next_bead(staged_game(0, [(:flower, 2000)], [:leaf], [])).detail == cannot_overtake
}

test "a bead that's too late isn't sent to a red slide when another would do" {
  var game = staged_game(0, [(:leaf, 4500), (:butterfly, 6000)], [:flower], [])
  bend_to(edit game, :copper, 18, 5009)
  expect verdicts(game) == [
    (Mood.bad, "That's too late. Slide 9 is quick enough."),
    try_slide(game, :copper),
    (Mood.good, "That's just where a flower goes."),
  ]
}

test "the opening advice stays, however the slides are bent" {
  var game = Game(:gentle, 1)
  bend_to(edit game, :silver, 44, 4177)
  bend_to(edit game, :copper, 54, 4009)
  expect on_next_bead(game).detail.starts_with("Drag it onto the shallow silver slide")
}

// How long each bead that's wanted earlier than the front one takes to drop, found by running the
// hopper. Each kind's beads share out the last places that were dealt for it, in the order they
// drop.
fn waits_for_earlier_beads(game: Game, wanted: Int) -> List<Int> {
  front = game.hopper.line[0]
  bay = game.bay(front.family)
  strung = bay.necklace
  var places = Map<Bead, List<Int>>()
  for place in reverse strung.threaded.size..game.dealt_count(front.family) {
    kind = strung.pattern[place]
    if place < wanted and bay.riders.get(place - strung.threaded.size)?.bead == kind { continue }
    edit shared_out = places.get_or_insert(kind, [])
    if shared_out.size < game.hopper.line.count(bead => bead == kind) { shared_out.push(place) }
  }

  var hopper = copy game.hopper, ms = 0, waits = List<Int>()
  while places.any((_, left) => left.any(place => place < wanted)) {
    while hopper.front() is none {
      ms += 1
      if hopper.tick() { hopper.drop_bead() }
    }

    bead = hopper.take_front() else panic("one has dropped")
    place = places.get_or_insert(bead, []).pop() else continue
    if place < wanted and bead != front { waits.push(ms) }
  }

  waits
}

// How many beads have to pass the front one on this slide. It's none unless it would land early.
fn places_short(game: Game, lane: Lane) -> Int? {
  front = game.hopper.line[0]
  bay = game.bay(front.family)
  place = bay.necklace.threaded.size + bay.preview(lane, game.now).ahead
  wanted = try wanted_place(game)
  if place < wanted and bay.necklace.pattern[place] != front { wanted - place } else { none }
}

fn is_rescuable(game: Game, lane: Lane, waits: [Int]) -> Bool {
  needed = places_short(game, lane) else return false
  bay = game.bay(game.hopper.line[0].family)
  var after = copy bay
  after.launch(game.hopper.line[0], lane, game.now)
  open = bay.necklace.pattern[bay.necklace.threaded.size..]
  for turn, rider in bay.riders {
    new_turn = if after.riders[turn] == rider { turn } else { turn + 1 }
    if open.get(turn) == rider.bead and open.get(new_turn) != rider.bead { return false }
  }

  passing = waits.count(wait => Lane.all.any(other => {
    after.preview(other, game.now + wait + 500).lands_at < game.now + bay.trip_ms(lane)
  }))

  passing >= needed
}

// The first slide on which the front bead would be green, or could be rescued.
fn workable_lane(game: Game, waits: [Int]) -> Lane? {
  Lane.all.first_where(lane => said_of(game, lane).mood == :good or is_rescuable(game, lane, waits))
}

fn is_to_be_held(game: Game, waits: [Int]) -> Bool {
  waits.any(wait => wait > 0) and not game.hopper.is_jammed()
}

test "all through a game, an early bead gets the promise or the remedy that a plain model gives" (
  seed: u16,
) {
  set_time_limit(120s)
  for game in moments_of_play(seed, each(0.0, 0.1)) {
    waits = waits_for_earlier_beads(game, wanted_place(game) else 0)
    for lane in Lane.all {
      said = verdicts(game)[Int(lane)]
      needed = places_short(game, lane) else {
        expect not said.1.contains("comes right") and not said.1.contains("too early")
        continue
      }

      if is_rescuable(game, lane, waits) {
        expect said
          == (Mood.hopeful, "It comes right if you send {needed.with_noun("bead")} past it.")
      } else if workable_lane(game, waits) is some(better) {
        expect said == try_slide(game, better)
      } else if is_to_be_held(game, waits) {
        expect said == hold
      } else {
        expect said == none_slow_enough
      }
    }
  }
}

test "all through a game, the advice for nothing pointed at is some that a slide can follow" (
  seed: u16,
) {
  set_time_limit(120s)
  for game in moments_of_play(seed, each(0.0, 0.1)).filter(moment => moment.has_begun()) {
    wanted = wanted_place(game) else continue
    waits = waits_for_earlier_beads(game, wanted)
    bay = game.bay(game.hopper.line[0].family)
    last_in_line = bay.necklace.threaded.size + bay.riders.size
    expected = if wanted == last_in_line {
      "Point at a slide to see where it would land."
    } else if wanted < last_in_line {
      is_too_late = verdicts(game).all(((_, words)) => words.starts_with("That's too late."))
      if is_too_late { cannot_overtake } else { overtake }
    } else if workable_lane(game, waits) is not none {
      buy_time
    } else if is_to_be_held(game, waits) {
      hold_early_bead
    } else {
      cannot_buy_time
    }

    expect on_next_bead(game).detail == expected
  }
}

test "all through a game, a late bead is sent to a red slide only if all three are red" (
  seed: u16,
) {
  set_time_limit(120s)
  for game in moments_of_play(seed, each(0.0, 0.1)) {
    said = verdicts(game)
    for lane, (mood, words) in said {
      number = Int(game.hopper.line[0].family) * 3 + lane + 1
      if not said.has((Mood.bad, "That's too late. Slide {number} is quick enough.")) { continue }
      expect not words.starts_with("That's too late.")
      expect mood != :bad or said.all(((other, _)) => other == :bad)
    }
  }
}
