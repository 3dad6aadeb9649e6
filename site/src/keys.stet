// The keyboard's shortcuts.
import widgets/shortcuts { Command }
import ./bending
import ./modal
import ./puzzles/workshop
import ./rules/game { SlideId, all_slides }
import ./session

type Action = flick(SlideId) | open(modal.Dialog) | undo

pub const pause_keys = "p"
pub const undo_keys = "mod+z"

const commands: List<Command<Action>> = all_slides.map(flick_command) + [
  Command { id: Action.open(:pause), label: "Pause", keys: pause_keys },
  Command { id: Action.open(:help), label: "How to play", keys: "?" },
  Command { id: Action.undo, label: "Undo", keys: undo_keys },
]

var listener = shortcuts.Listener()

fn flick_command(slide: SlideId) -> Command<Action> {
  Command {
    id: :flick(slide),
    label: "Flick onto slide {slide.number()}",
    keys: "{slide.number()}",
  }
}

pub fn press(key: KeyEvent) {
  // A key that's held a little too long mustn't empty the tray, or undo step after step.
  if key.repeat { return }
  match @listener.press(key, commands) else return {
    :flick(slide) => if not workshop.is_open { session.flick(slide) }
    :open(dialog) => modal.open(dialog)
    :undo => bending.undo()
  }
}
