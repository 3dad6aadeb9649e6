// The game that's being played, and the clock that drives it.
import ./rules/game { Game, SlideId }
import ./rules/slide { Slide }

// A hidden tab gets no frames, so a longer gap than this counts as this long.
const longest_frame_ms = 250

pub var current = Game(:gentle, Random.below(1_000_000_000))

// Nothing moves until the first flick, which leaves time to look around.
live is_running = @current.has_begun()

pub fn flick(onto: SlideId) { _ = @current.flick(onto) }

// Returns false if the slide is occupied.
pub fn bend(id: SlideId, take bent: Slide) -> Bool { @current.bend(id, bent) }

task keep_time {
  run while @is_running

  var last_frame = (await Window.next_frame()).to_int_clamped()
  loop {
    frame = (await Window.next_frame()).to_int_clamped()
    _ = @current.advance(min(frame - last_frame, longest_frame_ms))
    last_frame = frame
  }
}
