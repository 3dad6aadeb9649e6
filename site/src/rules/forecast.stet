// What a plan would come to. Times are milliseconds from the first flick.
import ./bay { Lane }
import ./bead { Bead }
import ./plan { Plan }

// One bead's way from its flick to the thread.
pub data Trip { bead: Bead, lane: Lane, flicked_at: Int, lands_at: Int }

// A place that gets the wrong bead, and how much later the next one of the wanted kind lands.
pub data Miss { place: Int, late_ms: Int }

// The trips, in the order that the beads leave.
pub fn departures(plan: Plan) -> List<Trip> {
  claim result.size == plan.lanes.size
  claim every turn, trip in result {
    trip.bead == plan.puzzle.beads()[turn]
      and trip.lane == plan.lanes[turn]
      and trip.flicked_at == turn * plan.puzzle.beat_ms
      and trip.lands_at == trip.flicked_at + 400 + plan.slide(trip.lane).ride_ms
  }

  var trips = List<Trip>()
  for turn, bead in plan.puzzle.beads() {
    (lane, flicked_at) = (plan.lanes[turn], turn * plan.puzzle.beat_ms)
    trips.push(Trip { bead, lane, flicked_at, lands_at: flicked_at + plan.trip_ms(lane) })
  }

  trips
}

// The trips, in the order of the places that they take.
pub fn landings(plan: Plan) -> List<Trip> {
  claim is_permutation(result, departures(plan))

  // In a dead heat, the bead that was flicked first wins.
  claim every later in 0..result.size {
    every earlier in 0..later {
      (first, second) = (result[earlier], result[later])
      first.lands_at < second.lands_at
        or (first.lands_at == second.lands_at and first.flicked_at <= second.flicked_at)
    }
  }

  departures(plan).sorted_by(trip => (trip.lands_at, trip.flicked_at))
}

pub fn finish_ms(plan: Plan) -> Int {
  claim every trip in landings(plan) { trip.lands_at <= result }
  claim any trip in landings(plan) { trip.lands_at == result }

  trips = landings(plan)
  trips[trips.size - 1].lands_at
}

// The first wrong place, or none if the necklace would be flawless.
pub fn first_miss(plan: Plan) -> Miss? {
  spec coming = landings(plan)
  spec wanted = plan.puzzle.pattern()
  claim (result is none) == every place, trip in coming { trip.bead == wanted[place] }
  claim if result is some(Miss { place, late_ms }) {
    coming[place].bead != wanted[place]
      and (every earlier in 0..place { coming[earlier].bead == wanted[earlier] })
      and late_ms >= 0
      and any next in place + 1..coming.size {
        coming[next].bead == wanted[place]
          and coming[next].lands_at == coming[place].lands_at + late_ms
          and every between in place..next { coming[between].bead != wanted[place] }
      }
  }

  (trips, pattern) = (landings(plan), plan.puzzle.pattern())
  for place, trip in trips {
    if trip.bead == pattern[place] { continue }
    for next in place + 1..trips.size {
      if trips[next].bead == pattern[place] {
        return Miss { place, late_ms: trips[next].lands_at - trip.lands_at }
      }
    }

    panic("a puzzle lacks a bead that its necklace wants")
  }

  none
}
