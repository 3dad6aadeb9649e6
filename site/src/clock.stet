// The clock that drives a game. It stands still while a dialog is open.
import ./modal

// If the page stalls, the game loses no more than this to it.
const longest_frame_ms = 250

// On each frame, `on.tick` gives the milliseconds that have passed.
pub view GameClock(has_begun: Bool, pauses_when_away: Bool, on.tick: Int) {
  live is_running = has_begun and not modal.is_open

  task keep_time {
    run while @is_running

    var last_frame = (await Window.next_frame()).to_int_clamped()
    loop {
      frame = (await Window.next_frame()).to_int_clamped()
      on.tick(min(frame - last_frame, longest_frame_ms))
      last_frame = frame
    }
  }

  task pause_when_away {
    run while @is_running and pauses_when_away

    await Window.wait_for(["blur", "visibilitychange"])
    modal.open(:pause)
  }
}
