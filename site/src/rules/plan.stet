// A plan for a puzzle: the slide that each bead takes, and the shape of each slide.
import ./bay { Lane, first_slide, hop_ms }
import ./puzzle { Limit, Puzzle, limit_on }
import ./slide { Slide }

// `lanes` has each bead's slide, in the order that the beads leave.
pub type Plan { pub readonly puzzle: Puzzle, pub readonly lanes: List<Lane>, slides: [Slide; 3] }
  claim @lanes.size == @puzzle.beads().size
  // No bead is given a closed slide, and a slide that's fixed or closed has its first shape.
  claim every lane in @lanes { limit_on(@puzzle, lane) != some(Limit.closed) }
  claim every lane: Lane {
    limit_on(@puzzle, lane) is none or @slides[Int(lane)].shape == lane.first_shape
  }
  claim every method { @puzzle == old @puzzle }

// A bead's turn is its place in the order of leaving, counting from 0.
pub type Change = send(turn: Int, lane: Lane) | bend(lane: Lane, bent: Slide) | hint | start_over

pub fn Plan.new(puzzle: Puzzle) -> Plan {
  claim result.puzzle == puzzle and result.is_first()

  Plan {
    puzzle,
    lanes: List.filled(puzzle.beads().size, Lane.gold),
    slides: [first_slide(:silver), first_slide(:gold), first_slide(:copper)],
  }
}

pub spec fn Plan.is_first(self) -> Bool {
  (every lane in @lanes { lane == :gold })
    and every lane: Lane { @slide(lane).shape == lane.first_shape }
}

pub fn Plan.slide(self, lane: Lane) -> read Slide { @slides[Int(lane)] }

// The time from a flick to the landing.
pub fn Plan.trip_ms(self, lane: Lane) -> Int { hop_ms + @slide(lane).ride_ms }

// Makes the change, or else returns the limit that forbids it.
pub fn Plan.apply(edit self, change: Change) -> Limit? {
  claim result is none or identical(self, old self)
  claim match change {
    :send(turn, lane) => if limit_on(@puzzle, lane) == some(Limit.closed) {
      result == some(Limit.closed)
    } else {
      result is none
        and @lanes == old @lanes[..turn] + [lane] + old @lanes[turn + 1..]
        and identical(@slides, old @slides)
    }
    :bend(lane, bent) => result == limit_on(@puzzle, lane)
      and (result is not none or identical(@slide(lane), bent))
      and @lanes == old @lanes
      and every other: Lane { other == lane or identical(@slide(other), old @slide(other)) }
    :hint => result is none and @lanes == @puzzle.hinted_lanes() and identical(@slides, old @slides)
    :start_over => result is none and @is_first()
  }

  match change {
    :send(turn, lane) => {
      if limit_on(@puzzle, lane) is some(:closed) { return :closed }
      @lanes[turn] = lane
    }
    :bend(lane, bent) => {
      if limit_on(@puzzle, lane) is some(limit) { return limit }
      @slides[Int(lane)] = bent
    }
    :hint => @lanes = @puzzle.hinted_lanes()
    :start_over => self = Plan(@puzzle)
  }

  none
}
