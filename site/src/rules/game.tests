import ./bay { staged_bay }
import ./curve { Curve }
import ./necklace { staged_necklace }
import ./outlook { outlook_for, wanted_place }

test "a full tray spills its front bead down its own bay's gold slide" {
  var game = Game(:gentle, 1)
  front = game.hopper.line[0]
  expect game.advance(3600 + 3539) == [Event.dropped]
  expect game.advance(1) == [Event.spilled(front), Event.dropped]
  expect game.bay(front.family).riders.map(rider => (rider.bead, rider.lane))
    == [(front, Lane.gold)]
  expect game.hopper.in_tray == 3
}

test "a full tray under an empty tube gives a beat's warning before it spills" {
  var game = Game(:gentle, 0)
  while game.hopper.line.size > 3 { _ = game.advance(game.hopper.beat_length()) }
  expect game.hopper.in_tray == 3 and not game.hopper.is_jammed()

  // A necklace is finished during this beat, so the tube fills again.
  taken = game.hopper.taken
  expect not game.advance(game.hopper.beat_length()).has(Event.dropped)
  expect game.hopper.taken == taken and game.hopper.is_jammed()
  _ = game.advance(game.hopper.beat_length())
  expect game.hopper.taken == taken + 1
}

test "through a whole game, a bead drops on each beat and at no other time" {
  (pace, first_beat_ms) = each((Pace.gentle, 3600), (Pace.brisk, 2400), (Pace.frantic, 1500))
  var game = Game(pace, 2), beats = 0
  while not game.is_shut() {
    length = max(first_beat_ms * 60 / (60 + beats), 600)
    dropped = game.hopper.taken + game.hopper.in_tray
    expect not game.advance(length - 1).has(Event.dropped)
    expect game.hopper.taken + game.hopper.in_tray == dropped
    expect game.advance(1).has(Event.dropped) == not game.is_shut()
    expect game.hopper.taken + game.hopper.in_tray == dropped + (if game.is_shut() { 0 } else { 1 })
    beats += 1
  }

  expect beats >= 69
}

test "the pace can be chosen until the first flick" {
  var game = Game(:gentle, 1)
  game.choose(:brisk)
  expect game.flick(all_slides[0])
  game.choose(:frantic)
  expect game.hopper.pace == Pace.brisk
}

test "a game that's left alone ends with a mistake in every necklace" {
  var game = Game(:frantic, each(0..3))
  _ = game.advance(150_000)
  expect game.is_over() and game.rail.all(hung => hung.mistakes() > 0)
  expect not game.flick(all_slides[0])
}

test "the frame rate changes nothing" {
  var smooth = Game(:frantic, 7), jerky = Game(:frantic, 7)
  for _ in 0..2000 { _ = smooth.advance(16) }
  _ = jerky.advance(32_000)
  expect smooth.rail == jerky.rail and smooth.bays == jerky.bays and smooth.hopper == jerky.hopper
}

test "the game still ends if every bead is sent to one bay" {
  var game = Game(:frantic, 3)
  while not game.is_over() and game.now < 200_000 {
    _ = game.flick(all_slides[2])
    _ = game.advance(500)
  }

  expect game.is_over()
}

test "the ninth necklace shuts the hopper, and sliding beads still score and can finish a tenth" {
  set_time_limit(120s)
  var most_hung = 0
  for seed in 0..10 {
    var game = Game(:frantic, seed)
    while game.rail.size < 9 {
      if game.next_bead() is some(bead) {
        expect game.flick(SlideId { family: bead.family, lane: :silver })
      }

      _ = game.advance(100)
    }

    (sliding, score) = (game.bays.sum(bay => bay.riders.size), game.score())
    expect game.next_bead() is none and game.is_over() == (sliding == 0)
    var landings = 0, earned = 0
    for happened in game.advance(15_400) {
      :landed(strung) = happened else panic("the hopper is shut")
      landings += 1
      earned += strung.points_at(strung.threaded.size - 1)
      if strung.is_flawless() { earned += 50 }
    }

    expect game.is_over() and landings == sliding and game.score() == score + earned
    most_hung = max(most_hung, game.rail.size)
  }

  expect most_hung >= 10
}

test "handfuls don't go to the same bay twice running" (seed: u16) {
  families = Game(:gentle, seed).hopper.line.map(bead => bead.family)
  expect families.size == 10
  for i in 1..10 { expect (families[i] == families[i - 1]) == (i % 2 == 1) }
}

test "a stray bead counts toward the bay that it went to, and its own bay is dealt another" {
  var game = Game(:gentle, 1)
  home = game.hopper.line[0].family
  away = Family.all.first_where(family => family != home and game.dealt_count(family) < 6)
    else panic("ten beads can't fill two necklaces")
  expected = (game.dealt_count(home) - 1, game.dealt_count(away) + 1)
  expect game.flick(SlideId { family: away, lane: :gold })
  expect (game.dealt_count(home), game.dealt_count(away)) == expected
}

type Pause = Int where 0 <= it <= 3000
data Move { slide: SlideId, new_shape: Curve?, pause: Pause }
data Promise { family: Family, bead: Bead, at: Int }

test "whatever is flicked and bent, beads land as their previews said" (
  moves: List<Move>,
  seed: u16,
) {
  var game = Game(:gentle, seed), promised = List<Promise>(), events = List<Event>()
  for Move { slide, new_shape, pause } in moves {
    if new_shape is some(shape) and Slide.along(shape) is some(bent) { _ = game.bend(slide, bent) }
    while game.next_bead() is some(bead) {
      at = game.bay(slide.family).preview(slide.lane, game.now).lands_at
      promised.push(Promise { family: slide.family, bead, at })
      expect game.flick(slide)
    }

    events.append(game.advance(pause))
  }

  events.append(game.advance(15_400))
  landings = events.filter_map(kept_promise)

  // Beads that spilled during the last wait land too, and nothing was promised of those.
  expected = promised.sorted_by(promise => (promise.at, Int(promise.family)))
  expect landings.filter(landing => promised.has(landing)) == expected
}

fn kept_promise(event: Event) -> Promise? {
  :landed(strung) = event else return none
  last = try strung.threaded.last()
  Promise { family: strung.family, bead: last.bead, at: last.landed_at }
}

// Flicks and bends at random until the game ends, and lists the beads as they leave the tray. Some
// leave together and make a dead heat, and some spill.
fn play_carelessly(edit game: Game, seed: Int) -> List<Promise> {
  var rng = random.new(seed), sent = List<Promise>()
  while not game.is_over() {
    expect game.now < 300_000
    _ = game.bend(
      all_slides[rng.below(9)],
      Slide.along(Curve(110, rng.between(5, 240), 220, 100)) else panic("it's downhill"),
    )
    while rng.chance(0.3) and game.next_bead() is some(bead) {
      family = if rng.chance(0.8) { bead.family } else { Family.all[rng.below(3)] }
      slide = SlideId { family, lane: Lane.all[rng.below(3)] }
      sent.push(Promise { family, bead, at: game.now + 400 + game.slide(slide).ride_ms })
      expect game.flick(slide)
    }

    for _ in 0..500 {
      front = game.hopper.front()
      for happened in game.advance(1) {
        if kept_promise(happened) is some(landing) { expect landing.at == game.now }
        :spilled(bead) = happened else continue
        expect front == bead
        gold = game.slide(SlideId { family: bead.family, lane: :gold })
        sent.push(Promise { family: bead.family, bead, at: game.now + 400 + gold.ride_ms })
      }
    }
  }

  sent
}

// The sort is stable, so a dead heat goes to the bead that left first.
fn plain_arrivals(sent: [Promise]) -> List<Threaded> {
  List
    .filled_by(sent.size, i => Threaded {
      bead: sent[i].bead,
      landed_at: sent[i].at,
      overtook: sent[..i].count(earlier => earlier.at > sent[i].at),
    })
    .sorted_by(arrival => arrival.landed_at)
}

test "a whole careless game ends with the necklaces and the score that a plain model gives" (
  seed: u16,
) {
  set_time_limit(120s)
  var game = Game(:frantic, seed), score = 0
  sent = play_carelessly(edit game, seed)
  for family in Family.all {
    var arrivals = plain_arrivals(sent.filter(promise => promise.family == family))
    for made in game.rail.filter(hung => hung.family == family) + [game.bay(family).necklace] {
      length = min(made.pattern.size, arrivals.size)
      expect made.threaded == arrivals[..length]
      right = List.filled_by(length, i => i).filter(i => arrivals[i].bead == made.pattern[i])
      score += right.sum(i => 10 + 5 * arrivals[i].overtook)
      if right.size == made.pattern.size { score += 50 }
      arrivals.remove_range(0, length)
    }

    expect arrivals.is_empty()
  }

  expect game.score() == score
  hung_at = game.rail.map(hung => hung.threaded[hung.threaded.size - 1].landed_at)
  expect hung_at == hung_at.sorted()
}

// Where each of a family's beads in the hopper belongs, when `sent` places are already seen to.
fn places_in_line(game: Game, family: Family, sent: [Int]) -> List<Int> {
  var places = List<Int>()
  for bead in game.hopper.line {
    for place, wanted in game.bay(family).necklace.pattern {
      if wanted != bead or sent.has(place) or places.has(place) { continue }
      places.push(place)
      break
    }
  }

  places
}

// A good player gathers the beads that have to overtake this one, and then gives it a slower slide
// than theirs. It's none while the player would rather wait.
fn good_lane(game: Game, family: Family, places: [Int], sent: [Int]) -> Lane? {
  passing = places.filter(place => place < places[0])
  last_passer = places.find_last_where(place => place < places[0]) else 0
  is_pressed = game.hopper.is_jammed() and game.hopper.beat_progress() > 0.55
  if last_passer >= game.hopper.in_tray and not is_pressed { return none }

  lane: Lane = if passing.is_empty() {
    :copper
  } else if passing == passing.sorted() {
    :gold
  } else {
    :silver
  }

  bay = game.bay(family)
  lands_in = bay.necklace.threaded.size + bay.preview(lane, game.now).ahead
  if lands_in == sent.count(place => place < places[0]) { lane } else { none }
}

test "at four flicks a second, a good player makes nine flawless necklaces at any pace" {
  set_time_limit(120s)
  var game = Game(each(Pace.gentle, Pace.brisk, Pace.frantic), each(0..6))
  for family in Family.all {
    for (lane, shape) in [
      (Lane.gold, Curve(110, 36, 220, 90)),
      (Lane.silver, Curve(110, 26, 220, 80)),
    ] {
      expect game.bend(SlideId { family, lane }, Slide.along(shape) else panic("it's downhill"))
    }
  }

  var sent_by_necklace = Map<(Family, Int), List<Int>>(), earliest = 0
  while not game.is_over() {
    _ = game.advance(250)
    family = game.next_bead()?.family else continue
    edit sent = sent_by_necklace.get_or_insert((family, game.bay(family).necklace.level), [])
    places = places_in_line(game, family, sent)
    lane = good_lane(game, family, places, sent) else continue

    // The preview tells this player what they've worked out for themselves.
    expect wanted_place(game) == places[0]
    seen = outlook_for(game, SlideId { family, lane }) else panic("there's a bead")
    if seen.fit is :early(passers) {
      expect seen.place + passers == places[0]
      earliest = max(earliest, passers)
    } else if seen.fit is :too_early {
      // A red tray can press this player into a rescue that leaves under half a second for a flick.
      expect seen.place < places[0] and game.hopper.is_jammed()
      expect places[tray_size..].any(place => place < places[0])
      expect game.hopper.ms_until_drop(tray_size) + 500 + 3285 >= seen.trip_ms
    } else {
      expect seen.fit is :right
    }

    // Landing anywhere else in line would spoil the necklace, so the preview mustn't call it right.
    for other in Lane.all {
      tempting = outlook_for(game, SlideId { family, lane: other }) else panic("there's a bead")
      if tempting.fit is :right { expect tempting.place == seen.place }
    }

    expect game.flick(SlideId { family, lane })
    sent.push(places[0])
  }

  // Later necklaces come in harder jumbles than a swapped pair.
  expect earliest >= 2
  expect game.rail.size >= 9 and game.rail.all(hung => hung.is_flawless())
}

// A gentle game that's under way, at the start of a beat of 3.6 s. Meadow's necklace wants leaf,
// flower and butterfly in turn, in eight places. Each sliding bead comes with the time it has left.
pub fn staged_game(threaded: Int, sliding: [(Bead, Int)], tray: [Bead], tube: [Bead]) -> Game {
  pattern = List.filled_by(8, place => [Bead.leaf, Bead.flower, Bead.butterfly][place % 3])
  var game = Game(:gentle, 1)
  game.bays[Int(Family.meadow)] = staged_bay(staged_necklace(pattern, threaded), sliding)
  game.hopper = Hopper(:gentle)

  // The game has begun once a bead has been taken.
  game.hopper.load([Bead.heart] + tray + tube)
  game.hopper.drop_bead()
  _ = game.hopper.take_front()
  for _ in tray { game.hopper.drop_bead() }
  game
}
