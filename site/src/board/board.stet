// The whole picture.
import ../bending
import ../hand
import ../rules/bay { Lane }
import ../rules/bead { Family }
import ../rules/curve { Curve, Handle }
import ../rules/game { SlideId }
import ../rules/outlook { Outlook, wanted_place }
import ../rules/point { Point }
import ../session
import ./beads { GlassBead, Gloss }
import ./drawing { move_to, pair, path_of }
import ./grip { Grip }
import ./handles { GameHandle }
import ./hopper_view { HopperView }
import ./necklace_view { NecklaceView }
import ./preview { Arrivals, Strobe }
import ./rail { Rail }
import ./screen
import ./slides { GameWire, Riders, SlideButton }

pub view Board() {
  <svg
    class="board"
    viewBox="0 0 {screen.layout.width} {screen.layout.height}"
    role="group"
    aria-label="The workbench"
    class.aiming={hand.preview is not none}
    on.pointerdown={hand.press(event)}
    on.pointermove={hand.move(event)}
    on.pointerup={hand.release(event)}
    on.pointerleave={hand.look_away()}
    on.pointercancel={hand.let_go()}
  >
    <defs><Gloss/></defs>
    for family in Family.all { <BayView family={family}/> }
    <g transform={move_to(screen.layout.hopper)}><HopperView supply={session.current.hopper}/></g>
    <Rail finished={session.current.rail} now={session.current.now} layout={screen.layout}/>

    // The riders come last, so that a bead hops over the other bays and not under them.
    for family in Family.all {
      <g class={family.name} transform={move_to(screen.layout.bay(family))}>
        <Riders
          track={session.current.bay(family)}
          now={session.current.now}
          tray={screen.layout.hopper.minus(screen.layout.bay(family))}
        />
      </g>
    }
    if hand.carried_to is some(place) and session.current.next_bead() is some(kind) {
      <path class="tether" d="M {pair(screen.layout.hopper)} L {pair(place)}"/>
      <g class="carried" transform={move_to(place)}><GlassBead kind={kind}/></g>
    }
  </svg>
}

view BayView(family: Family) {
  live is_wanting = session.current.next_bead()?.family == family
  live strung = session.current.bay(family).necklace
  live wanted: Int? = if @is_wanting { wanted_place(session.current) } else { none }
  live aimed: Outlook? = if hand.aim?.family == family { hand.preview } else { none }

  <g
    class="bay {family.name}"
    class.wanting={@is_wanting}
    transform={move_to(screen.layout.bay(family))}
    role="group"
    aria-label={family.title}
  >
    <Cushion corner={screen.layout.cushion_corner} size={screen.layout.cushion_size}/>
    <text class="bay-name" x="-12" y="186">{family.title}</text>
    <NecklaceView key={@strung.level} strung={@strung} wanted={@wanted} now={session.current.now}/>
    for lane in Lane.all {
      id = SlideId { family, lane }
      corner = screen.layout.button(id).minus(screen.layout.bay(family))
      <GameWire id={id}/>
      <g transform="{move_to(corner)} scale({screen.layout.button_scale})">
        <SlideButton id={id}/>
      </g>
    }
    <Studs/>
    if @aimed is some(seen) {
      <Strobe ride={session.current.slide(seen.slide)} kind={seen.bead}/>
    }
    if bending.gripped is some(grip) and grip.slide.family == family {
      <Strobe ride={session.current.slide(grip.slide)} kind={none}/>
      if bending.refused is some(shape) { <RefusedShape shape={shape}/> }
    }
    <Arrivals track={session.current.bay(family)} now={session.current.now} aimed={@aimed}/>
    for lane in Lane.all {
      for handle in Handle.all {
        <GameHandle grip={Grip { slide: SlideId { family, lane }, handle }}/>
      }
    }
  </g>
}

pub view Cushion(corner: Point, size: Point) {
  <rect class="cushion" transform={move_to(corner)} width={size.x} height={size.y} rx="24"/>
}

pub view Studs() {
  <circle class="stud" r="7" transform={move_to(curve.start)}/>
  <circle class="stud" r="7" transform={move_to(curve.finish)}/>
}

pub view RefusedShape(shape: Curve) {
  <path class="refused" d={path_of(shape)}/>
}
