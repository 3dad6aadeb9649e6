// The terms in which the game's claims follow a bead from the tray to the rail. None of this runs.
import ./bay { Bay, Rider, arrival_of }
import ./bead { Bead, Family }
import ./necklace { Necklace, Threaded }

// A bead that has left the tray, with the bay that it went to and the landing that it was promised.
pub data Departure { family: Family, promised: Threaded }

pub spec fn promised_in(departures: [Departure], family: Family) -> [Threaded] {
  departures.filter(departure => departure.family == family).map(departure => departure.promised)
}

pub spec fn beads_of(departures: [Departure]) -> [Bead] {
  departures.map(departure => departure.promised.bead)
}

// The beads on a family's finished necklaces, from the first that was threaded to the last.
pub spec fn hanging(rail: [Necklace], family: Family) -> [Threaded] {
  rail.flat_map(hung => if hung.family == family { hung.threaded } else { [] })
}

// Every bead that has landed in a bay: those that hang, and then those on its thread.
pub spec fn landed(bay: Bay, rail: [Necklace]) -> [Threaded] {
  hanging(rail, bay.necklace.family) + bay.necklace.threaded
}

// Every bead that's in a bay or hangs from its necklaces. A landing doesn't change this.
pub spec fn procession(bay: Bay, rail: [Necklace]) -> [Threaded] {
  landed(bay, rail) + bay.riders.map(arrival_of)
}

// The patterns of all of a bay's necklaces so far.
pub spec fn patterns(bay: Bay, rail: [Necklace]) -> [List<Bead>] {
  rail.filter(hung => hung.family == bay.necklace.family).map(hung => hung.pattern)
    + [bay.necklace.pattern]
}

// Each of these riders is still on its slide if its time hasn't come, and is threaded if it has.
pub spec fn are_on_schedule(riders: [Rider], bay: Bay, rail: [Necklace], now: Int) -> Bool {
  every rider in riders {
    if rider.lands_at > now {
      bay.riders.has(rider)
    } else {
      landed(bay, rail).has(arrival_of(rider))
    }
  }
}

pub spec fn came_in_order(arrivals: [Threaded], now: Int) -> Bool {
  (every arrival in arrivals { arrival.landed_at <= now })
    and every i in 1..arrivals.size { arrivals[i - 1].landed_at <= arrivals[i].landed_at }
}

pub spec fn begins_with<T: Exact>(whole: [T], start: [T]) -> Bool {
  start.size <= whole.size and identical(whole[..start.size], start)
}
