// What the page says of a puzzle.
import ../advice { Advice }
import ../board/drawing { hundredths }
import ../rules/forecast { Miss, finish_ms, first_miss }
import ../rules/plan { Plan }

pub fn on_forecast(plan: Plan) -> Advice {
  is_in_par = finish_ms(plan) <= plan.puzzle.par_ms
  standing = if is_in_par { "within par" } else { "over par" }
  headline = "It finishes at {hundredths(finish_ms(plan))} s, {standing}."
  Miss { place, late_ms } = first_miss(plan) else return Advice {
    headline,
    detail: "Every place is right.",
    mood: if is_in_par { :good } else { :hopeful },
  }

  wanted = plan.puzzle.pattern()[place]
  reason = if late_ms == 0 { " A dead heat goes to the earlier flick." } else { "" }
  Advice {
    headline,
    detail: "The first mistake is in place {place + 1}, where the {wanted.name} is {hundredths(late_ms)} s too late.{reason}",
    mood: :bad,
  }
}
