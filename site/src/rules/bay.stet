// A bay is three slides that race to one necklace. Times are milliseconds on the game's clock.
import random { Rng }
import ./bead { Bead, Family }
import ./curve { Curve }
import ./necklace { Necklace, Threaded }
import ./slide { Slide }

// A flicked bead takes this long to hop from the hopper to the top of any slide.
pub const hop_ms = 400

// A slide is known by its metal, since its shape can change.
pub table Lane | first_shape: Curve {
  silver       | Curve(140, 12, 250, 30)
  gold         | Curve(110, 50, 220, 100)
  copper       | Curve(5, 140, 170, 205)
}

// A bead that has been flicked and hasn't landed. `overtakes` counts the earlier beads that it
// beats.
pub data Rider { bead: Bead, lane: Lane, flicked_at: Int, lands_at: Int, overtakes: Int }

// What would come of a flick. `ahead` counts the riders that would land first.
pub data Preview { lands_at: Int, ahead: Int, overtakes: Int }

pub type Bay {
  slides: [Slide; 3],
  pub readonly riders: List<Rider> = [],
  pub readonly necklace: Necklace,
}
  // A rider takes exactly the time of the slide that it's on, as that slide is now.
  claim every rider in @riders {
    rider.lands_at == rider.flicked_at + hop_ms + @slides[Int(rider.lane)].ride_ms
  }
  // The riders are in the order in which they'll arrive.
  claim every later in 0..@riders.size {
    every earlier in 0..later { @riders[earlier].lands_at <= @riders[later].lands_at }
  }
  claim not @necklace.is_finished()

pub fn Bay.new(family: Family, edit rng: Rng) -> Bay {
  Bay {
    slides: [first_slide(:silver), first_slide(:gold), first_slide(:copper)],
    necklace: Necklace(family, 0, edit rng),
  }
}

pub fn first_slide(lane: Lane) -> Slide {
  Slide.along(lane.first_shape) else panic("a slide's first shape strands beads")
}

pub fn Bay.slide(self, lane: Lane) -> read Slide { @slides[Int(lane)] }

// The time from a flick to the landing.
pub fn Bay.trip_ms(self, lane: Lane) -> Int { hop_ms + @slide(lane).ride_ms }

pub fn Bay.quickest_trip_ms(self) -> Int {
  claim every lane: Lane { result <= @trip_ms(lane) }
  claim any lane: Lane { result == @trip_ms(lane) }

  min(@trip_ms(:silver), min(@trip_ms(:gold), @trip_ms(:copper)))
}

pub fn Bay.is_occupied(self, lane: Lane) -> Bool { @riders.any(rider => rider.lane == lane) }

// Gives a slide a new shape, and returns false if it's occupied.
pub fn Bay.bend(edit self, lane: Lane, take bent: Slide) -> Bool {
  claim result == every rider in old @riders { rider.lane != lane }
  claim if result { identical(@slide(lane), bent) } else { identical(self, old self) }
  claim every other: Lane { other == lane or identical(@slide(other), old @slide(other)) }
  claim identical(@riders, old @riders) and identical(@necklace, old @necklace)

  if @is_occupied(lane) { return false }
  @slides[Int(lane)] = bent
  true
}

pub fn Bay.preview(self, lane: Lane, now: Int) -> Preview {
  claim result.lands_at == now + hop_ms + @slide(lane).ride_ms
  claim 0 <= result.ahead <= @riders.size and result.ahead + result.overtakes == @riders.size
  claim result.overtakes == @riders.count(rider => rider.lands_at > result.lands_at)

  // In a dead heat, the bead that was flicked first wins.
  claim every i in 0..@riders.size {
    (i < result.ahead) == (@riders[i].lands_at <= result.lands_at)
  }

  lands_at = now + @trip_ms(lane)
  ahead = @riders.find_where(rider => rider.lands_at > lands_at) else @riders.size
  prove @riders[..ahead].count(rider => rider.lands_at > lands_at) == 0
  Preview { lands_at, ahead, overtakes: @riders.size - ahead }
}

pub fn Bay.launch(edit self, bead: Bead, lane: Lane, now: Int) {
  // The bead gets the time and the place in line that the preview gave, and no other is disturbed.
  spec promised = (old self).preview(lane, now)
  claim @riders.size == old @riders.size + 1
  claim @riders[promised.ahead].bead == bead and @riders[promised.ahead].lane == lane
  claim @riders[promised.ahead].lands_at == promised.lands_at
  claim @riders[..promised.ahead] + @riders[promised.ahead + 1..] == old @riders
  claim is_permutation(
    @riders.map(arrival_of),
    (old @riders).map(arrival_of)
      + [Threaded { bead, landed_at: promised.lands_at, overtook: promised.overtakes }],
  )
  claim identical(@slides, old @slides) and identical(@necklace, old @necklace)

  Preview { lands_at, ahead, overtakes } = @preview(lane, now)
  @riders.insert(ahead, Rider { bead, lane, flicked_at: now, lands_at, overtakes })
}

// Threads the first bead to have arrived by `now`, if any has, and returns the necklace with that
// bead on it. If that finishes the necklace, the bay begins another.
pub fn Bay.land(edit self, now: Int, edit rng: Rng) -> Necklace? {
  claim (result is none) == every rider in old @riders { rider.lands_at > now }
  claim if result is none { identical(self, old self) }
  claim if result is some(strung) {
    strung.threaded == old @necklace.threaded + [arrival_of(old @riders[0])]
      and strung.pattern == old @necklace.pattern
      and strung.family == old @necklace.family
      and @riders == old @riders[1..]
      and if strung.is_finished() { @necklace.threaded.is_empty() } else { @necklace == strung }
  }

  // No bead is threaded before it arrives, or before one that arrived sooner.
  claim if result is not none {
    old @riders[0].lands_at <= now
      and every rider in @riders { old @riders[0].lands_at <= rider.lands_at }
  }

  claim identical(@slides, old @slides) and @necklace.family == old @necklace.family

  if @riders.is_empty() or @riders[0].lands_at > now { return none }
  @necklace.thread(arrival_of(@riders.remove(0)))
  if not @necklace.is_finished() { return @necklace }

  next = Necklace(@necklace.family, @necklace.level + 1, edit rng)
  replace(edit @necklace, next)
}

pub fn arrival_of(rider: Rider) -> Threaded {
  claim result.bead == rider.bead and result.landed_at == rider.lands_at

  Threaded { bead: rider.bead, landed_at: rider.lands_at, overtook: rider.overtakes }
}
