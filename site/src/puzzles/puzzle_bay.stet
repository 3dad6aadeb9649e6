// A puzzle's bay: the beads that wait, the slides, and the necklace with its forecast.
import ../bending
import ../board/beads { GlassBead, Gloss, MistakeMark }
import ../board/board { Cushion, RefusedShape, Studs }
import ../board/drawing { hundredths, move_to, pair, path_of }
import ../board/grip { Grip }
import ../board/handles { HandleView }
import ../board/necklace_view { NecklaceView }
import ../board/preview { Arrival, Strobe }
import ../board/screen { is_plain_press }
import ../board/slides { RidingBead, Wire, place_on }
import ../board/thread
import ../rules/bay { Lane }
import ../rules/curve { Handle }
import ../rules/forecast { departures, landings }
import ../rules/necklace { Necklace }
import ../rules/point { Point }
import ../rules/puzzle { limit_on }
import ../rules/run { Run }
import ./puzzle_hand
import ./words { title_of }
import ./workshop

// The picture is measured from the top of the slides.
const corner: Point = Point(-34.0, -66.0)
const size: Point = Point(408.0, 400.0)

// An event gives pixels on the screen, and the bay may be drawn at any size.
fn place_of(event: PointerEvent) -> Point {
  Point(event.x, event.y).times(size.x / event.width).plus(corner)
}

pub view PuzzleBay() {
  live family = workshop.puzzle.family
  live strung = workshop.current.necklace()

  <svg
    class="puzzle-bay {@family.name}"
    viewBox="{pair(corner)} {pair(size)}"
    role="group"
    aria-label={@family.title}
    on.pointerdown={if is_plain_press(event) { puzzle_hand.press(event.id, place_of(event)) }}
    on.pointermove={puzzle_hand.move(event.id, place_of(event))}
    on.pointerup={puzzle_hand.release(event.id)}
    on.pointercancel={puzzle_hand.release(event.id)}
    on.pointerleave={puzzle_hand.look_at(none)}
  >
    <defs><Gloss/></defs>
    <Cushion corner={corner} size={size}/>
    <NecklaceView
      strung={@strung}
      wanted={none}
      now={workshop.current.run?.now else 0}
      is_scored={false}
    />
    for lane in Lane.all { <PuzzleWire lane={lane}/> }
    <Studs/>
    <ForecastTags strung={@strung}/>
    <WaitingBeads/>
    if bending.gripped is some(grip) and not bending.is_locked(grip.slide) {
      <Strobe ride={workshop.plan.slide(grip.slide.lane)} kind={none}/>
    }
    if bending.refused is some(shape) { <RefusedShape shape={shape}/> }
    for slide in workshop.slides key slide.lane {
      for handle in Handle.all { <PuzzleHandle grip={Grip { slide, handle }}/> }
    }
    if workshop.current.run is some(run) { <Riders run={run}/> }
  </svg>
}

view PuzzleHandle(grip: Grip) {
  live trip_ms = workshop.plan.trip_ms(grip.slide.lane)

  <HandleView
    grip={grip}
    aria-label="{title_of(grip.slide.lane)}'s {grip.handle.name} handle"
    aria-valuenow={F64(@trip_ms) / 1000.0}
    aria-valuetext="{hundredths(@trip_ms)} s"
    on.focus={puzzle_hand.look_at(grip)}
    on.blur={puzzle_hand.look_at(none)}
  />
}

view PuzzleWire(lane: Lane) {
  live shape = workshop.plan.slide(lane).shape

  if limit_on(workshop.puzzle, lane) is some(limit) {
    <g class="limited {limit.name} {lane.name}">
      <g class="metal"><Wire lane={lane} shape={@shape}/></g>
      <path class="bands" d={path_of(@shape)}/>
      <g class="sign" transform={move_to(@shape.at(0.5))}>
        <rect x="-25" y="-10" width="50" height="20" rx="5"/>
        <text y="4.5">{limit.name}</text>
      </g>
    </g>
  } else {
    <Wire lane={lane} shape={@shape}/>
  }
}

// Over each place is the bead that would land there, with its time, and a tick or a cross.
view ForecastTags(strung: Necklace) {
  live trips = landings(workshop.plan)

  for place, trip in @trips key place {
    time = hundredths(trip.lands_at)
    is_right = strung.pattern[place] == trip.bead
    verdict = if is_right { "right" } else { "wrong" }
    <g
      class="foretold"
      data-place={place}
      role="img"
      aria-label="Place {place + 1} gets the {trip.bead.name} at {time} s, which is {verdict}"
    >
      <Arrival strung={strung} place={place} kind={trip.bead} time={time}/>
      <g transform={move_to(thread.spot(place, @trips.size).plus(Point(-11.0, -63.0)))}>
        if is_right { <path class="tick" d="M5.5-12L9.5-8 16.5-16"/> } else { <MistakeMark/> }
      </g>
    </g>
  }
}

fn waiting_place(turn: Int) -> Point { Point(41.0 * F64(turn), -40.0) }

// Each bead waits in a ring of its slide's metal.
view WaitingBeads() {
  live gone = workshop.current.run?.flicked_count() else 0

  for turn, trip in departures(workshop.plan) key turn {
    if turn < @gone { continue }
    <g class="queued {trip.lane.name}" data-turn={turn} transform={move_to(waiting_place(turn))}>
      <circle r="18"/>
      <g transform="scale(0.8)"><GlassBead kind={trip.bead}/></g>
    </g>
  }
}

view Riders(run: Run) {
  for trip in run.riders() key trip.flicked_at {
    turn = trip.flicked_at / run.plan.puzzle.beat_ms
    place = place_on(run.plan.slide(trip.lane), run.now - trip.flicked_at, waiting_place(turn))
    <RidingBead kind={trip.bead} turn={turn} place={place}/>
  }
}
