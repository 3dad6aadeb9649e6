// The words beside the hopper, which say what the next bead needs and what a slide would do with
// it.
import ./board/drawing { seconds }
import ./rules/game { Game }
import ./rules/outlook { Outlook, wanted_place }

pub type Mood = calm | good | hopeful | bad
pub data Advice { headline: Text, detail: Text, mood: Mood = :calm }

const spare_detail = "A mistake took its place. Send it anyway, to keep the rest in step."

pub fn on_next_bead(game: Game) -> Advice {
  if game.is_shut() {
    return Advice { headline: "The rail is full.", detail: "The last beads are sliding home." }
  }

  bead = game.next_bead() else return Advice {
    headline: "The tray is empty.",
    detail: "Another bead drops when the dial is full.",
  }

  place = wanted_place(game) else return Advice {
    headline: "This {bead.name} is {bead.family.title}'s.",
    detail: spare_detail,
  }

  bay = game.bay(bead.family)
  last_in_line = bay.necklace.threaded.size + bay.riders.size
  detail = if not game.has_begun() {
    "It has come early, so buy it time. Drag it onto {bead.family.title}'s shallow silver slide to begin."
  } else if place > last_in_line {
    "It has come early, so buy it time on a slow slide."
  } else if place < last_in_line {
    "It has to overtake, so give it a quicker slide."
  } else {
    "Point at a slide to see where it would land."
  }

  Advice { headline: "{bead.family.title} wants this {bead.name} in place {place + 1}.", detail }
}

pub fn on_preview(seen: Outlook) -> Advice {
  passing = if seen.overtakes > 0 { "Overtakes {seen.overtakes} and lands" } else { "Lands" }
  detail: Text = match seen.fit {
    :right => "That's just where a {seen.bead.name} goes."
    :early(count) => "It comes right if you send {count.with_noun("bead")} past it."
    :late => "That's too late. It needs a quicker slide."
    :spare => spare_detail
    :astray => "That's the wrong necklace. This {seen.bead.name} is {seen.bead.family.title}'s."
  }

  Advice {
    headline: "{passing} in place {seen.place + 1}, after {seconds(seen.trip_ms)}.",
    detail,
    mood: mood_of(seen),
  }
}

pub fn mood_of(seen: Outlook) -> Mood {
  match seen.fit {
    :right => :good
    :early(_) => :hopeful
    :late | :spare | :astray => :bad
  }
}
