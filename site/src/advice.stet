// The words beside the hopper, which say what the next bead needs and what a slide would do with
// it.
import ./board/drawing { seconds }
import ./rules/bay { Lane }
import ./rules/bead { Family }
import ./rules/bends { UndoRefusal }
import ./rules/game { Game, SlideId }
import ./rules/outlook { Fit, Outlook, awaits_earlier_bead, outlook_for, wanted_place }

pub type Mood = calm | good | hopeful | bad
pub data Advice { headline: Text, detail: Text, mood: Mood = :calm }

const spare_detail = "A mistake left it no place. Send it anyway, to keep the rest in step."
const none_is_quick_enough = "None of these slides is quick enough now."

pub fn on_next_bead(game: Game) -> Advice {
  if game.is_shut() {
    return Advice { headline: "The rail is full.", detail: "The last beads are sliding home." }
  }

  bead = game.next_bead() else return Advice {
    headline: "The tray is empty.",
    detail: if game.has_run_out() {
      "These necklaces have had all their beads."
    } else {
      "Another bead drops when the dial is full."
    },
  }

  place = wanted_place(game) else return Advice {
    headline: "This {bead.name} is {bead.family.title}'s.",
    detail: spare_detail,
  }

  bay = game.bay(bead.family)
  last_in_line = bay.necklace.threaded.size + bay.riders.size
  detail = if not game.has_begun() {
    "Drag it onto the shallow silver slide in the lit bay. Then send the {game.hopper.line[1].name} down the copper swoop to overtake it."
  } else if place > last_in_line {
    if slide_where(game, bead.family, is_workable) is none {
      "It has come early. {remedy_for_early(game, bead.family)}"
    } else {
      "It has come early, so buy it time on a slow slide."
    }
  } else if place < last_in_line {
    if slide_where(game, bead.family, is_in_time) is none {
      "It has to overtake. {none_is_quick_enough}"
    } else {
      "It has to overtake, so give it a quicker slide."
    }
  } else {
    "Point at a slide to see where it would land."
  }

  Advice { headline: "{bead.family.title} wants this {bead.name} in place {place + 1}.", detail }
}

pub fn on_preview(game: Game, seen: Outlook) -> Advice {
  is_past_end = seen.place >= game.bay(seen.slide.family).necklace.pattern.size
  place = if is_past_end { "on the next necklace" } else { "in place {seen.place + 1}" }
  landing = "{place}, after {seconds(seen.trip_ms)}"
  passing = if seen.overtakes > 0 { "Overtakes {seen.overtakes} and lands" } else { "Lands" }
  detail: Text = match seen.fit {
    :right => "That's just where a {seen.bead.name} goes."
    :displacing(count) =>
      "A {seen.bead.name} goes there, but it would displace {count.with_noun("bead")}."
    :unsettled => "A {seen.bead.name} goes there, but a bead ahead of it is out of place."
    :early(count) => "It comes right if you send {count.with_noun("bead")} past it."
    :too_early => "That's too early. {remedy_for_early(game, seen.slide.family)}"
    :late => "That's too late. {remedy_for_late(game, seen.slide.family)}"
    :spare => spare_detail
    // The pointer is often just resting in the last bead's bay, so lead with where to go.
    :astray => return Advice {
      ..on_next_bead(game),
      detail: "This slide is {seen.slide.family.title}'s, where it would be a mistake {landing}.",
    }
  }

  Advice { headline: "{passing} {landing}.", detail, mood: mood_of(seen.fit) }
}

// The first of a bay's slides where the next bead's fit passes `is_suitable`.
fn slide_where(game: Game, family: Family, is_suitable: fn(Fit) -> Bool) -> SlideId? {
  for lane in Lane.all {
    slide = SlideId { family, lane }
    if outlook_for(game, slide) is some(seen) and is_suitable(seen.fit) { return slide }
  }

  none
}

fn is_workable(fit: Fit) -> Bool { fit is :right | :early(_) }

fn is_in_time(fit: Fit) -> Bool { fit != :late }

fn remedy_for_early(game: Game, family: Family) -> Text {
  if slide_where(game, family, is_workable) is some(slide) {
    "Try slide {slide.number()}, the {slide.lane.name} one."
  } else if awaits_earlier_bead(game) and not game.hopper.is_jammed() {
    "Hold this bead a moment."
  } else {
    "None of these slides is slow enough."
  }
}

// A slide that's quick enough may be too quick, so one that isn't red comes first.
fn remedy_for_late(game: Game, family: Family) -> Text {
  slide = slide_where(game, family, fit => mood_of(fit) != :bad)
    else slide_where(game, family, is_in_time)
    else return none_is_quick_enough
  "Slide {slide.number()} is quick enough."
}

pub fn on_bending(game: Game, slide: SlideId, is_refused: Bool) -> Advice {
  if game.is_occupied(slide) {
    Advice {
      headline: "Slide {slide.number()} is in use.",
      detail: "You can bend it once it's empty.",
      mood: :bad,
    }
  } else if is_refused {
    Advice {
      headline: "That would strand a bead.",
      detail: "A slide can't be so flat, or climb as high as its start.",
      mood: :bad,
    }
  } else {
    Advice {
      headline: "Slide {slide.number()} takes {seconds(game.trip_ms(slide))}.",
      detail: "Drag the handle to bend it. A steep start is quick, and a shallow one buys time.",
    }
  }
}

// It's none once the reason has passed.
pub fn on_undo(game: Game, refusal: UndoRefusal) -> Advice? {
  match refusal {
    :no_step => Advice {
      headline: "There's nothing to undo.",
      detail: "Undo takes back a bend, but never a flick.",
      mood: :bad,
    }
    :occupied(slide) if game.is_occupied(slide) => Advice {
      headline: "Slide {slide.number()} is in use.",
      detail: "You can undo its bend once it's empty.",
      mood: :bad,
    }
    :occupied(_) => none
  }
}

pub fn mood_of(fit: Fit) -> Mood {
  match fit {
    :right => :good
    :displacing(_) | :unsettled | :early(_) => :hopeful
    :too_early | :late | :spare | :astray => :bad
  }
}
