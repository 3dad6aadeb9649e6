// What the preview says of the next bead: where it's wanted, and how a slide would serve it.
import ./bay { Bay, Preview }
import ./bead { Bead }
import ./game { Game, SlideId }
import ./necklace { Necklace }

// A rescue allows the player this long to flick each bead, once it's in the tray.
const reaction_ms = 500

// A bead that's `displacing` is set for a right place, but would push that many others out of
// theirs. One that's `unsettled` is set for a right place, but behind one that isn't. One that's
// `early` comes right if that many others overtake it, and they can. One that's `too_early` has no
// such rescue. One that's `spare` has lost its place to a mistake, and one that's `astray` is in
// another family's bay.
pub type Fit = right | displacing(Int) | unsettled | early(Int) | too_early | late | spare | astray

// `place` is where the bead would be threaded, counting from 0, unless a later one overtook it.
pub data Outlook { slide: SlideId, bead: Bead, trip_ms: Int, place: Int, overtakes: Int, fit: Fit }

// The place in its own necklace that the next bead was dealt for. Beads of the same kind that are
// behind it in the hopper account for the later places that want that kind.
pub fn wanted_place(game: Game) -> Int? {
  // A place that's named is empty and wants this bead, and a bead isn't spare if the place behind
  // all those that are sliding wants it.
  claim if game.next_bead() is some(bead) {
    track = game.bay(bead.family)
    Necklace { pattern, threaded, .. } = track.necklace
    match result {
      some(place) => place >= threaded.size and pattern.get(place) == bead
      none => pattern.get(threaded.size + track.riders.size) != bead
    }
  }

  bead = try game.next_bead()
  bay = game.bay(bead.family)
  strung = bay.necklace
  var followers = game.hopper.line[1..].count(other => other == bead)
  for place in reverse strung.threaded.size..game.dealt_count(bead.family) {
    if strung.pattern[place] != bead { continue }
    if followers == 0 { return place }
    followers -= 1
  }

  // After a mistake there can be more of a kind than places for it, and the first in line goes
  // first.
  next_free = strung.threaded.size + bay.riders.size
  if strung.pattern.get(next_free) == bead { next_free } else { none }
}

pub fn outlook_for(game: Game, slide: SlideId) -> Outlook? {
  spec track = game.bay(slide.family)
  claim (result is none) == (game.next_bead() is none)

  // It's the landing that a flick would get now, behind every bead that arrives no later.
  claim if result is some(seen) {
    seen.slide == slide
      and game.next_bead() == seen.bead
      and seen.trip_ms == 400 + game.slide(slide).ride_ms
      and game.now + seen.trip_ms == track.preview(slide.lane, game.now).lands_at
      and seen.overtakes == track.riders.count(rider => rider.lands_at > game.now + seen.trip_ms)
      and seen.place == track.necklace.threaded.size + track.riders.size - seen.overtakes
  }

  // A bead is called right just when it would be, so would those that are sliding ahead of it, and
  // none that it overtakes would lose a right place. If one ahead were wrong, the overtaking that
  // mends it would push this one out of its place.
  claim if result is some(seen) {
    Necklace { pattern, threaded, .. } = track.necklace
    (seen.fit == Fit.right)
      == (seen.bead.family == slide.family
        and pattern.get(seen.place) == seen.bead
        and every turn, rider in track.riders {
          was_right = pattern.get(threaded.size + turn) == rider.bead
          if threaded.size + turn < seen.place {
            was_right
          } else {
            not was_right or pattern.get(threaded.size + turn + 1) == rider.bead
          }
        })
  }

  // If its own place is right but it would displace others, the preview says so, and counts them.
  claim if result is some(seen) {
    displaced = displaced_by(track, seen.place)
    is_own_place_right =
      seen.bead.family == slide.family and track.necklace.pattern.get(seen.place) == seen.bead
    match seen.fit {
      :displacing(count) => is_own_place_right and count == displaced and count > 0
      else => not is_own_place_right or displaced == 0
    }
  }

  // An early bead is promised a rescue just if it displaces none, and as many beads as have to pass
  // it are wanted earlier and could land first. Otherwise it's too early.
  claim if result is some(seen) {
    needed = (wanted_place(game) else 0) - seen.place
    is_early = seen.bead.family == slide.family
      and needed > 0
      and track.necklace.pattern.get(seen.place) != seen.bead
    is_in_reach =
      displaced_by(track, seen.place) == 0 and rescuers(game, track, seen.trip_ms) >= needed
    match seen.fit {
      :early(count) => is_early and is_in_reach and count == needed
      :too_early => is_early and not is_in_reach
      else => not is_early
    }
  }

  // A player who sends that many past it does get it right, and has a quicker slide to do it on.
  claim if result is some(seen) and seen.fit is :early(count) {
    track.necklace.pattern.get(seen.place + count) == seen.bead
      and 1 <= count < game.hopper.line.size
      and track.quickest_trip_ms() + 500 < seen.trip_ms
  }

  bead = try game.next_bead()
  bay = game.bay(slide.family)
  Preview { lands_at, ahead, overtakes } = bay.preview(slide.lane, game.now)
  place = bay.necklace.threaded.size + ahead
  trip_ms = lands_at - game.now
  fit = if bead.family == slide.family { fit_of(game, bead, place, trip_ms) } else { Fit.astray }
  Outlook { slide, bead, trip_ms, place, overtakes, fit }
}

fn fit_of(game: Game, bead: Bead, place: Int, trip_ms: Int) -> Fit {
  bay = game.bay(bead.family)
  displaced = displaced_by(bay, place)
  if bay.necklace.pattern.get(place) == bead {
    if displaced > 0 { return :displacing(displaced) }
    for earlier in bay.necklace.threaded.size..place {
      rider = bay.riders[earlier - bay.necklace.threaded.size]
      if rider.bead != bay.necklace.pattern[earlier] { return :unsettled }
    }

    return :right
  }

  wanted = wanted_place(game) else return :spare
  if wanted <= place { return :late }
  can_be_rescued = displaced == 0 and rescuers(game, bay, trip_ms) >= wanted - place
  if can_be_rescued { :early(wanted - place) } else { :too_early }
}

// How many beads are wanted earlier than the next one, and could beat a trip of `trip_ms` that it
// began now. A dead heat would go to the next bead.
fn rescuers(game: Game, bay: Bay, trip_ms: Int) -> Int {
  claim result == range_list(1, game.hopper.line.size).count(position => {
    is_wanted_earlier(game, position)
      and game.hopper.ms_until_drop(position) + 500 + bay.quickest_trip_ms() < trip_ms
  })

  claim result == 0 or bay.quickest_trip_ms() + 500 < trip_ms

  var count = 0
  for position in 1..game.hopper.line.size {
    lands_in = game.hopper.ms_until_drop(position) + reaction_ms + bay.quickest_trip_ms()
    if is_wanted_earlier(game, position) and lands_in < trip_ms { count += 1 }
  }

  count
}

// Whether a bead that's wanted earlier than the next one has yet to drop.
pub fn awaits_earlier_bead(game: Game) -> Bool {
  for position in game.hopper.in_tray..game.hopper.line.size {
    if is_wanted_earlier(game, position) { return true }
  }

  false
}

// Whether the bead at `position` in the hopper's line is wanted earlier than the next one, on the
// same necklace. Beads of one kind take their places in the order they drop, so those ahead of it
// have to leave it an earlier place, and those behind it have to account for the later ones.
fn is_wanted_earlier(game: Game, position: Int) -> Bool {
  wanted = wanted_place(game) else return false
  line = game.hopper.line
  (next, bead) = (line[0], line[position])
  bay = game.bay(next.family)
  Necklace { pattern, threaded, .. } = bay.necklace
  var earlier_places = 0
  for place in threaded.size..wanted {
    is_seen_to = bay.riders.get(place - threaded.size)?.bead == bead
    if pattern[place] == bead and not is_seen_to { earlier_places += 1 }
  }

  later_places = pattern[wanted..game.dealt_count(next.family)].count(other => other == bead)
  bead != next
    and line[..position].count(other => other == bead) < earlier_places
    and line[position + 1..].count(other => other == bead) >= later_places
}

// How many sliding beads would lose a right place, if another landed in `place` and pushed them on.
fn displaced_by(bay: Bay, place: Int) -> Int {
  spec first = bay.necklace.threaded.size
  claim result == range_list(0, bay.riders.size).count(turn => {
    first + turn >= place
      and bay.necklace.pattern.get(first + turn) == bay.riders[turn].bead
      and bay.necklace.pattern.get(first + turn + 1) != bay.riders[turn].bead
  })

  var count = 0
  for turn, rider in bay.riders {
    held = bay.necklace.threaded.size + turn
    is_right = bay.necklace.pattern.get(held) == rider.bead
    stays_right = held < place or bay.necklace.pattern.get(held + 1) == rider.bead
    if is_right and not stays_right { count += 1 }
  }

  count
}
