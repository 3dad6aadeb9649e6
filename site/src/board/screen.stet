// Which layout suits the window.
import ./layout { Layout, tall, wide }

const upright = "(max-aspect-ratio: 4/5)"

pub var is_tall = Window.matches_media(upright)
pub live plan: Layout = if @is_tall { tall } else { wide }

task follow_window {
  loop {
    await Window.wait_for(["resize"])
    @is_tall = Window.matches_media(upright)
  }
}
