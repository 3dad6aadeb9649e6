// A plan as it's kept between visits. It has no times, since those come from the shapes, and it may
// have been changed by hand.
import json { Json }
import ./bay { Lane }
import ./curve { Curve }
import ./plan { Plan }
import ./puzzle { Limit, Puzzle, limit_on }
import ./slide { Slide }

pub data Sketch { lanes: List<Lane>, silver: Curve, gold: Curve, copper: Curve }
Sketch is Json { is_saved = true }

pub fn Sketch.of(plan: Plan) -> Sketch {
  claim result.lanes == plan.lanes
    and every lane: Lane { result.shape(lane) == plan.slide(lane).shape }

  Sketch {
    lanes: plan.lanes,
    silver: plan.slide(:silver).shape,
    gold: plan.slide(:gold).shape,
    copper: plan.slide(:copper).shape,
  }
}

pub fn Sketch.shape(self, lane: Lane) -> Curve {
  match lane {
    :silver => @silver
    :gold => @gold
    :copper => @copper
  }
}

// It's none if the sketch breaks any rule.
pub fn Sketch.plan_for(self, puzzle: Puzzle) -> Plan? {
  claim if result is some(plan) {
    plan.puzzle == puzzle
      and plan.lanes == @lanes
      and every lane: Lane { plan.slide(lane).shape == @shape(lane) }
  }

  claim (result is not none)
    == (@lanes.size == puzzle.beads().size
      and (every lane in @lanes { limit_on(puzzle, lane) != some(Limit.closed) })
      and every lane: Lane {
        @shape(lane) == lane.first_shape
          or (limit_on(puzzle, lane) is none and Slide.along(@shape(lane)) is not none)
      })

  var plan = Plan(puzzle)
  if @lanes.size != plan.lanes.size { return none }
  for turn, lane in @lanes {
    invariant plan.puzzle == puzzle
      and every earlier in 0..turn { plan.lanes[earlier] == @lanes[earlier] }
    invariant every other: Lane { plan.slide(other).shape == other.first_shape }

    if plan.apply(:send(turn, lane)) is not none { return none }
  }

  for lane in Lane.all {
    if @shape(lane) == lane.first_shape { continue }
    if plan.apply(:bend(lane, try Slide.along(@shape(lane)))) is not none { return none }
  }

  plan
}

// Undo remembers only a plan's sketch, which gives back that very plan, with its times.
pub proof fn comes_back_from_its_sketch(plan: Plan) {
  claim if Sketch.of(plan).plan_for(plan.puzzle) returns found {
    found is some(again)
      and again.lanes == plan.lanes
      and every lane: Lane { identical(again.slide(lane), plan.slide(lane)) }
  }
}
