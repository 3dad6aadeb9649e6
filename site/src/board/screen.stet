// Which layout suits the window, and where the pointer is on it.
import page
import ../rules/point { Point }
import ./layout { Layout, tall, wide }

const upright = "(max-aspect-ratio: 4/5)"

pub var is_tall = Window.matches_media(upright)
pub live layout: Layout = if @is_tall { tall } else { wide }

// An event gives pixels on the screen, and the board may be drawn at any size.
pub fn place_of(event: PointerEvent) -> Point {
  box = page.rect(".board") else panic("the board isn't drawn")
  Point(event.client_x - box.x, event.client_y - box.y).times(@layout.width / box.width)
}

// Any other press may open a menu, which would swallow the release.
pub fn is_plain_press(event: PointerEvent) -> Bool { event.button == 0 and not event.ctrl }

task follow_window {
  loop {
    await Window.wait_for(["resize"])
    @is_tall = Window.matches_media(upright)
  }
}
