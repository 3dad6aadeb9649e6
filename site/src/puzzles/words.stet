// What the page says of a puzzle.
import ../advice { Advice }
import ../board/drawing { hundredths }
import ../rules/bay { Lane }
import ../rules/bench { Refusal, UndoRefusal }
import ../rules/forecast { Miss, finish_ms, first_miss }
import ../rules/plan { Change, Plan }
import ../rules/puzzle { Limit }

pub type Notice =
  | usual
  | hinted
  | started
  | running
  | stranding
  | limited(Lane, Limit)
  | no_step
  | unsaved

pub fn notice_of(change: Change, refusal: Refusal?) -> Notice {
  match (change, refusal) {
    (_, some(:running)) => :running
    (:send(_, lane) | :bend(lane, _), some(:limited(limit))) => :limited(lane, limit)
    (:hint, _) => :hinted
    else => :usual
  }
}

pub fn notice_of_undo(refusal: UndoRefusal?) -> Notice {
  match refusal {
    some(:running) => :running
    some(:no_step) => :no_step
    none => :usual
  }
}

pub fn Notice.sentence(self) -> Text {
  match self {
    :usual => "Give each bead a slide, and bend by the handles."
    :hinted => "With these slides, some bending makes par."
    :started => "The plan is running."
    :running => "The plan can't change during a run."
    :stranding => "That would strand a bead."
    :limited(lane, :fixed) => "{title_of(lane)} is fixed, so it can't be bent."
    :limited(lane, :closed) => "{title_of(lane)} is closed, so it can't be bent or used."
    :no_step => "There's nothing to undo."
    :unsaved => "This browser won't keep your puzzles after you leave."
  }
}

pub fn Notice.is_refusal(self) -> Bool { self is not :usual | :hinted | :started }

pub table title_of(lane: Lane) -> Str {
  :silver => "Silver"
  :gold   => "Gold"
  :copper => "Copper"
}

pub fn on_forecast(plan: Plan) -> Advice {
  finish = "{hundredths(finish_ms(plan))} s"

  // "Within par" reads as success, so it isn't said of a plan that has a mistake.
  if first_miss(plan) is some(Miss { place, late_ms }) {
    wanted = plan.puzzle.pattern()[place]
    reason = if late_ms == 0 { " A dead heat goes to the earlier flick." } else { "" }
    return Advice {
      headline: "The first mistake is in place {place + 1}.",
      detail: "The {wanted.name} is {hundredths(late_ms)} s too late.{reason} The run finishes at {finish}.",
      mood: :bad,
    }
  }

  is_in_par = finish_ms(plan) <= plan.puzzle.par_ms
  standing = if is_in_par { "within par" } else { "over par" }
  Advice {
    headline: "It finishes at {finish}, {standing}.",
    detail: "Every place is right.",
    mood: if is_in_par { :good } else { :hopeful },
  }
}
