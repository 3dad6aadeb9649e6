// A bay's slides, the buttons that flick onto them, and the beads that ride them.
import ../hand
import ../rules/bay { Bay, Rider, hop_ms }
import ../rules/curve
import ../rules/game { SlideId }
import ../rules/point { Point }
import ../session
import ./beads { GlassBead }
import ./drawing { move_to, path_of, progress, seconds }
import ./layout { button_height, button_width }

const hop_height = 50.0

pub view Wire(id: SlideId) {
  live shape = session.current.slide(id).shape
  live path = path_of(@shape)

  // The slide that the opening advice speaks of glows until the game begins.
  live is_suggested = not session.current.has_begun()
    and id.lane == :silver
    and session.current.next_bead()?.family == id.family

  <g class="slide {id.lane.name}" class.aimed={hand.aim == id} class.suggested={@is_suggested}>
    <path class="halo" d={@path}/>
    <path class="shadow" d={@path} transform="translate(0 5)"/>
    <path class="wire" d={@path}/>
    <path class="gleam" d={@path} transform="translate(0 -1)"/>
  </g>
}

pub view SlideButton(id: SlideId) {
  var was_touched = false
  live shape = session.current.slide(id).shape
  live trip_ms = session.current.trip_ms(id)

  // A browser sends no click for a second finger, so a finger flicks as soon as it comes down.
  fn press(event: PointerEvent) {
    event.stop_propagation()
    @was_touched = event.touch
    if event.touch { session.flick(id) }
  }

  fn click() {
    if not @was_touched { session.flick(id) }
    @was_touched = false
  }

  <g
    class="slide-button {id.lane.name}"
    class.aimed={hand.aim == id or hand.gripped?.slide == id}
    role="button"
    tabindex="0"
    aria-label="Flick onto slide {id.number()}"
    aria-description="{id.family.title}'s {id.lane.name} slide, {seconds(@trip_ms)}"
    on.focus={hand.look_at(:slide(id))}
    on.blur={hand.look_away()}
    on.pointerdown={press(event)}
    on.click={click()}
    on.keydown.enter={if not event.repeat { session.flick(id) }}
    on.keydown.space.prevent={if not event.repeat { session.flick(id) }}
  >
    <rect width={button_width} height={button_height} rx="18"/>
    <circle cx="18" cy="18" r="11"/>
    <text class="key" x="18" y="23">"{id.number()}"</text>
    <path d={path_of(@shape)} transform="translate(34 11) scale(0.055 0.085)"/>
    <text class="trip" x="96" y="23">{seconds(@trip_ms)}</text>
  </g>
}

// `tray` is where a bead hops from, as seen from this bay.
pub view Riders(track: Bay, now: Int, tray: Point) {
  for turn, rider in track.riders key turn {
    <g class="rider" data-turn={turn} transform={move_to(place_of(rider, track, now, tray))}>
      <GlassBead kind={rider.bead}/>
    </g>
  }
}

fn place_of(rider: Rider, track: Bay, now: Int, tray: Point) -> Point {
  elapsed = now - rider.flicked_at
  if elapsed >= hop_ms { return track.slide(rider.lane).place_after(elapsed - hop_ms) }

  share = progress(elapsed, hop_ms)
  tray.toward(curve.start, share).minus(Point(0.0, hop_height * 4.0 * share * (1.0 - share)))
}
