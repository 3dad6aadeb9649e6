// The hopper holds a line of beads, and drops them into a tray to a beat that quickens.
import ./bead { Bead }

pub const tray_size = 3

const shortest_beat_ms = 600

// After this many beats, the hopper is twice as fast as it began.
const beats_to_double = 60

pub table Pace | title: Str | first_beat_ms: Int {
  gentle       | "Gentle"   | 3600
  brisk        | "Brisk"    | 2400
  frantic      | "Frantic"  | 1500
}

// How long a beat lasts, when `beats` have gone before it.
pub fn beat_ms(pace: Pace, beats: Size) -> Int {
  max(pace.first_beat_ms * beats_to_double / (beats_to_double + beats), shortest_beat_ms)
}

// The hopper never slows down, and no beat is over 2% shorter than the one before.
pub proof fn speeds_up_gradually(pace: Pace, beats: Size, next: Size) {
  require next == beats + 1
  claim beat_ms(pace, next) <= beat_ms(pace, beats)
  claim beat_ms(pace, next) * 100 >= beat_ms(pace, beats) * 98
  claim beat_ms(pace, 60) * 2 == beat_ms(pace, 0)
}

pub type Hopper {
  pub readonly pace: Pace,
  // The first `in_tray` of these have dropped, and can be flicked in turn.
  pub readonly line: List<Bead> = [],
  pub readonly in_tray: Int = 0,
  pub readonly taken: Size = 0,
  pub readonly beats: Size = 0,
  ms_into_beat: Int = 0,
}
  claim 0 <= @in_tray <= tray_size and @in_tray <= @line.size
  claim 0 <= @ms_into_beat < beat_ms(@pace, @beats)

pub fn Hopper.new(pace: Pace) -> Hopper { Hopper { pace } }

// The beat starts over, since it may already have run for longer than the new pace allows.
pub fn Hopper.set_pace(edit self, pace: Pace) {
  @pace = pace
  @ms_into_beat = 0
}

pub fn Hopper.load(edit self, beads: [Bead]) { @line.extend(beads) }

// The bead that's ready to be flicked.
pub fn Hopper.front(self) -> Bead? {
  if @in_tray > 0 { @line[0] } else { none }
}

pub fn Hopper.take_front(edit self) -> Bead? {
  if @in_tray == 0 { return none }
  @in_tray -= 1
  @taken += 1
  @line.remove(0)
}

// Whether the next bead to drop would find no room in the tray.
pub fn Hopper.is_jammed(self) -> Bool { @in_tray == tray_size and @line.size > tray_size }

pub fn Hopper.drop_bead(edit self) { @in_tray = min(@in_tray + 1, min(tray_size, @line.size)) }

// How long the hopper must have run, if each of its beats lasted as long as the formula says.
pub spec fn Hopper.running_ms(self) -> Int { ms_for_beats(@pace, @beats) + @ms_into_beat }

spec fn ms_for_beats(pace: Pace, beats: Size) -> Int {
  if beats == 0 { 0 } else { ms_for_beats(pace, beats - 1) + beat_ms(pace, beats - 1) }
}

// Lets a millisecond pass, and returns true if a beat falls on it.
pub fn Hopper.tick(edit self) -> Bool {
  claim @running_ms() == old @running_ms() + 1
  claim @beats == old @beats + (if result { 1 } else { 0 })
  claim identical(self, Hopper { ..old self, beats: @beats, ms_into_beat: @ms_into_beat })

  length = @beat_length()
  @ms_into_beat += 1
  if @ms_into_beat < length { return false }
  @ms_into_beat = 0
  @beats += 1
  true
}

pub fn Hopper.beat_length(self) -> Int { beat_ms(@pace, @beats) }

// How much of this beat has gone, from 0 to 1.
pub fn Hopper.beat_progress(self) -> F64 { F64(@ms_into_beat) / F64(@beat_length()) }

// How long it is until the bead at `position` in the line drops. It's 0 for one that's in the tray.
pub fn Hopper.ms_until_drop(self, position: Int) -> Int {
  spec its_beat = @beats + position - @in_tray
  claim result >= 0 and (result == 0) == (position < @in_tray)
  claim if position >= @in_tray {
    @running_ms() + result == ms_for_beats(@pace, its_beat) + beat_ms(@pace, its_beat)
  }

  if position < @in_tray { return 0 }
  var ms = @beat_length() - @ms_into_beat
  for beat in @beats..@beats + position - @in_tray {
    invariant @running_ms() + ms == ms_for_beats(@pace, beat) + beat_ms(@pace, beat)

    ms += beat_ms(@pace, beat + 1)
  }

  ms
}
