// The rail along the top, and the finished necklaces that fly up to hang on it.
import ../rules/game { hooks }
import ../rules/necklace { Necklace }
import ../rules/point { Point }
import ./beads { GlassBead, MistakeMark }
import ./drawing { ease_out, move_to, progress }
import ./layout { Layout }
import ./thread

const rail_y = 10.0
const flight_ms = 800

// A hanging necklace is a loop below its hook.
const loop_center: Point = Point(0.0, 64.0)
const loop_radius = 42.0
const degrees_per_bead = 28.0
const loop_path = "M0 8L27.8 32.5A42 42 0 1 1-27.8 32.5Z"

pub view Rail(finished: [Necklace], now: Int, layout: Layout) {
  // Beads that are still sliding when the hopper shuts may finish an extra necklace.
  live count = max(hooks, finished.size)

  <g class="rail" role="group" aria-label="Finished necklaces">
    <path class="rod" d="M14 {rail_y}H{layout.width - 14.0}"/>
    for index in 0..@count {
      hook = Point(layout.width * (F64(index) + 0.5) / F64(@count), rail_y)
      <g data-hook={index} transform="{move_to(hook)} scale({layout.rail_scale})">
        <Ring/>
        if finished.get(index) is some(hung) {
          <Hanging
            hung={hung}
            bay={layout.bay(hung.family).minus(hook).times(1.0 / layout.rail_scale)}
            age_ms={age_of(hung, now)}
          />
        } else {
          <Vacancy/>
        }
      </g>
    }
  </g>
}

pub view Ring() {
  <circle class="hook" cy="3" r="6"/>
}

pub view Vacancy() {
  <path class="vacancy" d={loop_path}/>
}

// This stops growing once the necklace is at rest, so that it isn't drawn again on every frame.
fn age_of(hung: Necklace, now: Int) -> Int {
  min(now - hung.threaded[hung.threaded.size - 1].landed_at, thread.run_ms + flight_ms)
}

fn verdict(hung: Necklace) -> Text {
  if hung.is_flawless() { "flawless" } else { "{hung.mistakes()} wrong" }
}

// `bay` is where it flies from, as seen from its hook.
pub view Hanging(
  hung: Necklace,
  bay: Point = Point(0.0, 0.0),
  age_ms: Int = thread.run_ms + flight_ms,
) {
  live flown = ease_out(progress(age_ms - thread.run_ms, flight_ms))
  live length = hung.threaded.size

  <g
    class="hanging"
    class.flawless={hung.is_flawless()}
    role="img"
    aria-label="{hung.family.title} necklace, {verdict(hung)}"
  >
    <g opacity={@flown.powi(4)}>
      <path class="string" d={loop_path}/>
      <text y="60">{verdict(hung)}</text>
    </g>
    for place, arrival in reverse hung.threaded key place {
      // The last bead runs along the thread before they all leave.
      run = if place == @length - 1 { ease_out(progress(age_ms, thread.run_ms)) } else { 1.0 }
      spot = bay.plus(thread.on_way_to(place, @length, run)).toward(on_loop(place, @length), @flown)
      <g class="hung" data-place={place} transform="{move_to(spot)} scale({1.0 - 0.38 * @flown})">
        <GlassBead kind={arrival.bead}/>
        if not hung.is_right_at(place) { <MistakeMark/> }
      </g>
    }
  </g>
}

fn on_loop(place: Int, length: Int) -> Point {
  angle = ((F64(place) - F64(length - 1) / 2.0) * degrees_per_bead).to_radians()
  loop_center.plus(Point(angle.sin(), angle.cos()).times(loop_radius))
}
