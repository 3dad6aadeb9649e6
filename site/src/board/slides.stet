// A bay's slides, the buttons that flick onto them, and the beads that ride them.
import ../bending
import ../hand
import ../rules/bay { Bay, Lane, hop_ms }
import ../rules/bead { Bead }
import ../rules/curve { Curve }
import ../rules/game { SlideId }
import ../rules/point { Point }
import ../rules/slide { Slide }
import ../session
import ./beads { GlassBead }
import ./drawing { move_to, path_of, progress, seconds }
import ./layout { button_height, button_width }

const hop_height = 50.0

pub view GameWire(id: SlideId) {
  live shape = session.current.slide(id).shape

  // The slide that the opening advice speaks of glows until the game begins.
  live is_suggested = not session.current.has_begun()
    and id.lane == :silver
    and session.current.next_bead()?.family == id.family

  <Wire lane={id.lane} shape={@shape} is_aimed={hand.aim == id} is_suggested={@is_suggested}/>
}

pub view Wire(lane: Lane, shape: Curve, is_aimed: Bool = false, is_suggested: Bool = false) {
  live path = path_of(shape)

  <g class="slide {lane.name}" class.aimed={is_aimed} class.suggested={is_suggested}>
    <path class="halo" d={@path}/>
    <path class="shadow" d={@path} transform="translate(0 5)"/>
    <path class="wire" d={@path}/>
    <path class="gleam" d={@path} transform="translate(0 -1)"/>
  </g>
}

pub view SlideButton(id: SlideId) {
  live shape = session.current.slide(id).shape
  live trip_ms = session.current.trip_ms(id)

  <g
    class="slide-button {id.lane.name}"
    class.aimed={hand.aim == id or bending.gripped?.slide == id}
    role="button"
    tabindex="0"
    aria-label="Flick onto slide {id.number()}"
    aria-description="{id.family.title}'s {id.lane.name} slide, {seconds(@trip_ms)}"
    on.focus={hand.look_at(:slide(id))}
    on.blur={hand.look_away()}
    on.pointerdown={hand.press_button(id, event)}
    on.click={hand.click_button(id, event)}
    on.keydown.enter={if not event.repeat { session.flick(id) }}
    on.keydown.space.prevent={if not event.repeat { session.flick(id) }}
  >
    <rect width={button_width} height={button_height} rx="18"/>
    <circle cx="18" cy="18" r="11"/>
    <text class="key" x="18" y="23">"{id.number()}"</text>
    <path d={path_of(@shape)} transform="translate(34 11) scale(0.055 0.085)"/>
    <text class="trip" x="96" y="23">{seconds(@trip_ms)}</text>
  </g>
}

// `tray` is where a bead hops from, as seen from this bay.
pub view Riders(track: Bay, now: Int, tray: Point) {
  for turn, rider in track.riders key turn {
    place = place_on(track.slide(rider.lane), now - rider.flicked_at, tray)
    <RidingBead kind={rider.bead} turn={turn} place={place}/>
  }
}

pub view RidingBead(kind: Bead, turn: Int, place: Point) {
  <g class="rider" data-turn={turn} transform={move_to(place)}><GlassBead kind={kind}/></g>
}

// Where a bead is, `elapsed` milliseconds after it was flicked from `tray`.
pub fn place_on(ride: Slide, elapsed: Int, tray: Point) -> Point {
  if elapsed >= hop_ms { return ride.place_after(elapsed - hop_ms) }

  share = progress(elapsed, hop_ms)
  tray.toward(curve.start, share).minus(Point(0.0, hop_height * 4.0 * share * (1.0 - share)))
}
