// A plan being carried out. The clock counts milliseconds from the first flick.
import ./forecast { Trip, departures, landings }
import ./necklace { Necklace, Threaded }
import ./plan { Plan }

pub type Run { pub readonly plan: Plan, pub readonly now: Int = 0, pub readonly necklace: Necklace }
  claim every method { identical(@plan, old @plan) }
  claim @necklace.pattern == @plan.puzzle.pattern()
  // The thread has the forecast's beads, in its order and with its times.
  claim @necklace.threaded.size <= landings(@plan).size
  claim every place, strung in @necklace.threaded {
    strung.bead == landings(@plan)[place].bead
      and strung.landed_at == landings(@plan)[place].lands_at
  }
  // A bead is on the thread just when its time has come.
  claim every place, trip in landings(@plan) {
    (place < @necklace.threaded.size) == (trip.lands_at <= @now)
  }

pub fn Run.new(take plan: Plan) -> Run {
  claim identical(result.plan, plan) and result.now == 0 and result.necklace.threaded.is_empty()

  necklace = Necklace.with_pattern(plan.puzzle.family, plan.puzzle.pattern())
  Run { plan, necklace }
}

// Lets time pass, and returns the necklace as it was after each landing.
pub fn Run.advance(edit self, ms: Int) -> List<Necklace> {
  claim @now == old @now + max(ms, 0)

  @now += max(ms, 0)
  trips = landings(@plan)
  var stages = List<Necklace>()
  while trips.get(@necklace.threaded.size) is some(trip) and trip.lands_at <= @now {
    // Overtakes are counted only for the score, and a puzzle has none.
    @necklace.thread(Threaded { bead: trip.bead, landed_at: trip.lands_at, overtook: 0 })
    stages.push(@necklace)
  }

  stages
}

pub fn Run.flicked_count(self) -> Int { departures(@plan).count(trip => trip.flicked_at <= @now) }

// The beads that have been flicked and haven't landed.
pub fn Run.riders(self) -> List<Trip> {
  departures(@plan).filter(trip => trip.flicked_at <= @now < trip.lands_at)
}

pub type Verdict = unsolved | solved | made_par

// It's none until the last bead lands.
pub fn Run.verdict(self) -> Verdict? {
  spec coming = landings(@plan)
  spec is_right = every place, trip in coming { trip.bead == @plan.puzzle.pattern()[place] }
  spec is_quick = every trip in coming { trip.lands_at <= @plan.puzzle.par_ms }
  claim (result is none) == any trip in coming { trip.lands_at > @now }
  claim match result {
    some(:unsolved) => not is_right
    some(:solved) => is_right and not is_quick
    some(:made_par) => is_right and is_quick
    none => true
  }

  if not @necklace.is_finished() { return none }
  if not @necklace.is_flawless() { return :unsolved }
  if forecast.finish_ms(@plan) <= @plan.puzzle.par_ms { :made_par } else { :solved }
}
