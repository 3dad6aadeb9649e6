// A whole game: the hopper, three bays, and the rail where finished necklaces hang.
import random { Rng }
import ./bay { Bay, Lane, Preview, Rider }
import ./bead { Bead, Family }
import ./hopper { Hopper, Pace, tray_size }
import ./jumble
import ./ledger {
  Departure, are_on_schedule, beads_of, begins_with, came_in_order, hanging, landed, patterns,
  procession, promised_in,
}
import ./necklace { Necklace, Threaded }
import ./slide { Slide }

// The hopper shuts once this many necklaces are finished.
pub const hooks = 9

// The hopper is topped up whenever it holds fewer beads than this.
const low_stock = 10

pub data SlideId { family: Family, lane: Lane }

// The slides are numbered from 1 to 9.
pub fn SlideId.number(self) -> Int { Int(@family) * 3 + Int(@lane) + 1 }

pub const all_slides: List<SlideId> =
  Family.all.flat_map(family => Lane.all.map(lane => SlideId { family, lane }))

// A landing comes with its necklace, on which it's the last bead.
pub type Event = dropped | spilled(Bead) | landed(Necklace)

pub type Game {
  // The clock counts milliseconds.
  pub readonly now: Int = 0,
  pub readonly hopper: Hopper,
  pub readonly rail: List<Necklace> = [],
  bays: [Bay; 3],
  rng: Rng,
  // Only proofs remember this.
  departures: ProofOnly<List<Departure>> = proof_only([]),
}
  // No bead is ever left on a slide once its time is up.
  claim every bay in @bays {
    every rider in bay.riders { rider.lands_at > @now }
  }
  // No bead is lost, doubled or retimed: a bay has just the beads that were sent to it.
  claim every family: Family {
    is_permutation(procession(@bays[Int(family)], @rail), promised_in(@departures, family))
  }
  // The departures are just the beads that have left the hopper, which they do from the front.
  claim @departures.size == @hopper.taken
  claim every method { begins_with(@departures, old @departures) }
  claim every method {
    begins_with(beads_of(@departures) + @hopper.line, beads_of(old @departures) + old @hopper.line)
  }
  // No bead is threaded ahead of its time, or after one that arrived later.
  claim every bay in @bays { came_in_order(landed(bay, @rail), @now) }
  // A bead that has been threaded keeps its place, on the thread and then on the rail.
  claim every method {
    every family: Family {
      begins_with(landed(@bay(family), @rail), old landed(@bay(family), @rail))
    }
  }
  // A necklace keeps its pattern too, so a mistake is never mended and a right bead stays right.
  claim every method {
    every family: Family {
      begins_with(patterns(@bay(family), @rail), old patterns(@bay(family), @rail))
    }
  }
  // Just the finished necklaces hang, and each stays on its hook as it was hung.
  claim every hung in @rail {
    hung.is_finished() and hung.threaded.size == hung.pattern.size
  }
  claim every bay in @bays { bay.necklace.threaded.size < bay.necklace.pattern.size }
  claim every method { begins_with(@rail, old @rail) }
  // Each bay makes its own family's necklaces.
  claim every family: Family { @bays[Int(family)].necklace.family == family }
  // The ninth necklace shuts the hopper, and the first flick settles its pace.
  claim every method {
    if old @rail.size >= 9 { @hopper.taken == old @hopper.taken }
  }
  claim every method {
    if old @hopper.taken > 0 { @hopper.pace == old @hopper.pace }
  }
  // Only `bend` changes a slide, so nothing gets around its refusal of an occupied one.
  claim every method except [bend] {
    every id: SlideId { identical(@slide(id), old @slide(id)) }
  }

pub fn Game.new(pace: Pace, seed: Int) -> Game {
  var rng = random.new(seed)
  bays = [Bay(:ember, edit rng), Bay(:ocean, edit rng), Bay(:meadow, edit rng)]
  var game = Game { hopper: Hopper(pace), bays, rng }
  game.restock()

  // The first race needs two beads.
  game.hopper.drop_bead()
  game.hopper.drop_bead()
  game
}

pub fn Game.bay(self, family: Family) -> read Bay { @bays[Int(family)] }

pub fn Game.slide(self, id: SlideId) -> read Slide { @bay(id.family).slide(id.lane) }

pub fn Game.trip_ms(self, id: SlideId) -> Int { @bay(id.family).trip_ms(id.lane) }

pub fn Game.is_occupied(self, id: SlideId) -> Bool { @bay(id.family).is_occupied(id.lane) }

// The pace is settled once the game has begun.
pub fn Game.choose(edit self, pace: Pace) {
  if not @has_begun() { @hopper.set_pace(pace) }
}

pub fn Game.has_begun(self) -> Bool { @hopper.taken > 0 }

pub fn Game.is_shut(self) -> Bool { @rail.size >= hooks }

// Beads that are on their way when the hopper shuts still get to land.
pub fn Game.is_over(self) -> Bool {
  claim result == (@rail.size >= 9 and every bay in @bays { bay.riders.is_empty() })

  @is_shut() and @bays.all(bay => bay.riders.is_empty())
}

pub fn Game.next_bead(self) -> Bead? {
  claim (result is none) == (@rail.size >= 9 or @hopper.in_tray == 0)
  claim if result is some(bead) { bead == @hopper.line[0] }

  if @is_shut() { none } else { @hopper.front() }
}

// The hopper deals only for the necklaces on show, so it can run out until one of them is finished.
pub fn Game.has_run_out(self) -> Bool {
  @hopper.line.is_empty() and Family.all.all(family => @undealt(family).is_empty())
}

pub fn Game.score(self) -> Int {
  @rail.sum(hung => hung.points()) + @bays.sum(bay => bay.necklace.points())
}

// Sends the next bead down a slide, and returns false if there isn't one.
pub fn Game.flick(edit self, onto: SlideId) -> Bool {
  spec was = (old self).bay(onto.family)
  spec promised = was.preview(onto.lane, old @now)
  claim result == ((old self).next_bead() is not none)
  claim result or identical(self, old self)

  // The bead rides the chosen slide, with the time and the place in line that the preview gave.
  claim if (old self).next_bead() is some(bead) {
    Preview { lands_at, ahead, overtakes } = promised
    rider = Rider { bead, lane: onto.lane, flicked_at: @now, lands_at, overtakes }
    @bay(onto.family).riders == was.riders[..ahead] + [rider] + was.riders[ahead..]
  }

  // It leaves the hopper, and no other bead does.
  claim if result {
    @hopper.line == old @hopper.line[1..]
      and @hopper.in_tray == old @hopper.in_tray - 1
      and @hopper.taken == old @hopper.taken + 1
  }

  // Nothing else changes.
  claim every family: Family {
    family == onto.family or identical(@bay(family), old @bay(family))
  }

  claim identical(@bay(onto.family).necklace, was.necklace)
  claim @hopper.pace == old @hopper.pace and @hopper.running_ms() == old @hopper.running_ms()
  claim @now == old @now and identical(@rail, old @rail)

  if @is_shut() { return false }
  bead = @hopper.take_front() else return false
  @bays[Int(onto.family)].launch(bead, onto.lane, @now)
  spec arrival = Threaded { bead, landed_at: promised.lands_at, overtook: promised.overtakes }
  @departures = proof_only(@departures + [Departure { family: onto.family, promised: arrival }])
  prove every family: Family {
    promised_in(@departures, family)
      == promised_in(old @departures, family) + (if family == onto.family { [arrival] } else { [] })
  }

  prove is_permutation(
    procession(@bays[Int(onto.family)], @rail),
    procession(was, @rail) + [arrival],
  )
  true
}

// Gives a slide a new shape, and returns false if it's occupied.
pub fn Game.bend(edit self, id: SlideId, take bent: Slide) -> Bool {
  claim result == not (old self).is_occupied(id)
  claim result == every rider in old @bay(id.family).riders { rider.lane != id.lane }
  claim if result { identical(@slide(id), bent) } else { identical(self, old self) }

  // Nothing else changes.
  claim every family: Family {
    family == id.family or identical(@bay(family), old @bay(family))
  }

  claim every other: SlideId { other == id or identical(@slide(other), old @slide(other)) }
  claim identical(@bay(id.family).riders, old @bay(id.family).riders)
  claim identical(@bay(id.family).necklace, old @bay(id.family).necklace)
  claim @now == old @now and identical(@rail, old @rail) and identical(@hopper, old @hopper)

  @bays[Int(id.family)].bend(id.lane, bent)
}

// Time passes a millisecond at a time, so the frame rate can't change what happens.
pub fn Game.advance(edit self, ms: Int) -> List<Event> {
  claim @now == old @now + max(ms, 0)

  // A bead stays on its slide until its time comes, and is then threaded in that bay.
  claim every family: Family {
    are_on_schedule(old @bay(family).riders, @bay(family), @rail, @now)
  }

  // Unless a spill joins them, the beads keep exactly their order, even in a dead heat.
  claim if spills(result) == 0 { @has_same_processions(old self) }

  // The hopper keeps time with the clock until it shuts, and only a full tray spills.
  claim @is_shut() or @hopper.running_ms() == old @hopper.running_ms() + max(ms, 0)
  claim @hopper.taken == old @hopper.taken or @hopper.in_tray == tray_size
  claim @hopper.taken == old @hopper.taken + spills(result)

  // A spill has a whole beat's warning. If the tray doesn't show as jammed, the next beat is safe.
  claim old @hopper.is_jammed() or spills(result) == 0 or @hopper.beats >= old @hopper.beats + 2

  var events = List<Event>()
  for elapsed in 0..ms {
    invariant @now == old @now + elapsed
    invariant every family: Family {
      are_on_schedule(old @bay(family).riders, @bay(family), @rail, @now)
    }

    invariant @hopper.beats >= old @hopper.beats
    invariant old @hopper.is_jammed()
      or not @hopper.is_jammed()
      or @hopper.beats > old @hopper.beats
    invariant old @hopper.is_jammed()
      or spills(events) == 0
      or @hopper.beats >= old @hopper.beats + 2

    @tick(edit events)
  }

  events
}

spec fn spills(events: [Event]) -> Int { events.count(event => event is :spilled(_)) }

spec fn Game.has_same_processions(self, other: Game) -> Bool {
  every family: Family {
    procession(@bay(family), @rail) == procession(other.bay(family), other.rail)
  }
}

// One millisecond of `advance`.
fn Game.tick(edit self, edit events: List<Event>) {
  claim @now == old @now + 1
  claim every family: Family {
    are_on_schedule(old @bay(family).riders, @bay(family), @rail, @now)
  }

  claim @is_shut() or @hopper.running_ms() == old @hopper.running_ms() + 1
  claim @hopper.taken - old @hopper.taken == spills(events) - spills(old events)
  claim @hopper.taken >= old @hopper.taken and @hopper.in_tray >= old @hopper.in_tray
  claim if @hopper.taken == old @hopper.taken {
    @has_same_processions(old self)
  } else {
    old @hopper.is_jammed()
  }

  // Only a beat can jam the tray or spill a bead.
  claim @hopper.beats > old @hopper.beats
    or (@hopper.beats == old @hopper.beats
      and @hopper.taken == old @hopper.taken
      and @hopper.is_jammed() == old @hopper.is_jammed())

  @tick_bays(edit events)
  if not @is_shut() and @hopper.tick() { @drop_bead(edit events) }
}

fn Game.tick_bays(edit self, edit events: List<Event>) {
  claim @now == old @now + 1 and identical(@hopper, old @hopper)
  claim @has_same_processions(old self)
  claim every family: Family {
    are_on_schedule(old @bay(family).riders, @bay(family), @rail, @now)
  }

  claim spills(events) == spills(old events)

  @now += 1
  for i in 0..3 {
    land_due(edit @bays[i], edit @rail, @now, edit @rng, edit events)
  }
}

// Threads a bay's beads that are due at `now`, and hangs any necklace that they finish.
fn land_due(
  edit bay: Bay,
  edit rail: List<Necklace>,
  now: Int,
  edit rng: Rng,
  edit events: List<Event>,
) {
  spec family = old bay.necklace.family
  proved require every rider in bay.riders { rider.lands_at >= now }
  proved require came_in_order(landed(bay, rail), now)
  proved require every hung in rail { hung.is_finished() }

  // Just the beads that are due move from the slides to the end of the thread.
  claim every rider in bay.riders { rider.lands_at > now }
  claim are_on_schedule(old bay.riders, bay, rail, now)
  claim procession(bay, rail) == old procession(bay, rail)
  claim came_in_order(landed(bay, rail), now)
  claim begins_with(landed(bay, rail), old landed(bay, rail))

  // The rail gains only this bay's finished necklaces, and nothing else changes.
  claim begins_with(rail, old rail) and every hung in rail { hung.is_finished() }
  claim every hung in rail[old rail.size..] { hung.family == family }
  claim begins_with(patterns(bay, rail), old patterns(bay, rail))
  claim every other: Family {
    other == family or hanging(rail, other) == hanging(old rail, other)
  }

  claim every lane: Lane { identical(bay.slide(lane), (old bay).slide(lane)) }
  claim bay.necklace.family == family and spills(events) == spills(old events)

  while bay.land(now, edit rng) is some(strung) {
    invariant procession(bay, rail) == old procession(bay, rail)

    if strung.is_finished() { rail.push(strung) }
    events.push(:landed(strung))
  }
}

// If the tray is jammed, its front bead is pushed out onto its own bay's gold slide.
fn Game.drop_bead(edit self, edit events: List<Event>) {
  claim every family: Family {
    every rider in old @bay(family).riders { @bay(family).riders.has(rider) }
  }

  claim @hopper.taken - old @hopper.taken == spills(events) - spills(old events)
  claim @hopper.taken == old @hopper.taken or old @hopper.is_jammed()
  claim spills(events) > spills(old events)
    or (spills(events) == spills(old events) and identical(@bays, old @bays))
  claim @hopper.in_tray >= old @hopper.in_tray and @hopper.running_ms() == old @hopper.running_ms()
  claim @now == old @now and identical(@rail, old @rail) and @hopper.beats == old @hopper.beats

  // A jam that the restocking causes hasn't been seen yet, so it doesn't spill until the next beat.
  was_jammed = @hopper.is_jammed()
  @restock()
  if was_jammed and @next_bead() is some(bead) {
    _ = @flick(SlideId { family: bead.family, lane: :gold })
    events.push(:spilled(bead))
  }

  in_tray = @hopper.in_tray
  @hopper.drop_bead()
  if @hopper.in_tray > in_tray { events.push(:dropped) }
}

// Handfuls go to the bays at random, but not to the same bay twice running if that can be helped.
fn Game.restock(edit self) {
  claim identical(@bays, old @bays) and identical(@rail, old @rail) and @now == old @now

  while @hopper.line.size < low_stock {
    needy = Family.all.filter(family => not @undealt(family).is_empty())
    others = needy.filter(family => @hopper.line.last()?.family != family)
    family = @rng.choice(if others.is_empty() { needy } else { others }) else return
    @hopper.load(jumble.handful(@undealt(family), @bay(family).necklace.level, edit @rng))
  }
}

// How many of a necklace's places have a bead, or one on its way. It goes by counts, so the deal
// falls back into step by itself after a bead is sent to the wrong bay.
pub fn Game.dealt_count(self, family: Family) -> Int {
  bay = @bay(family)
  coming = bay.riders.size + @hopper.line.count(bead => bead.family == family)
  min(bay.necklace.threaded.size + coming, bay.necklace.pattern.size)
}

fn Game.undealt(self, family: Family) -> List<Bead> {
  @bay(family).necklace.pattern[@dealt_count(family)..]
}
