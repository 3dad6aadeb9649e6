// The terms in which the game's claims follow a bead from the tray to the rail. None of this runs.
import ./bay { Bay }
import ./bead { Family }
import ./necklace { Necklace, Threaded }

// The beads on a family's finished necklaces, from the first that was threaded to the last.
pub spec fn hanging(rail: [Necklace], family: Family) -> [Threaded] {
  rail.flat_map(hung => if hung.family == family { hung.threaded } else { [] })
}

// Every bead that has landed in a bay: those that hang, and then those on its thread.
pub spec fn landed(bay: Bay, rail: [Necklace]) -> [Threaded] {
  hanging(rail, bay.necklace.family) + bay.necklace.threaded
}

pub spec fn came_in_order(arrivals: [Threaded], now: Int) -> Bool {
  (every arrival in arrivals { arrival.landed_at <= now })
    and every i in 1..arrivals.size { arrivals[i - 1].landed_at <= arrivals[i].landed_at }
}

pub spec fn begins_with<T: Exact>(whole: [T], start: [T]) -> Bool {
  start.size <= whole.size and identical(whole[..start.size], start)
}
