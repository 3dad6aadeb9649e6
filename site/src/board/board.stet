// The whole picture.
import page
import ../hand
import ../rules/bay { Lane }
import ../rules/bead { Family }
import ../rules/curve { Curve, Handle }
import ../rules/game { SlideId }
import ../rules/outlook { Outlook, wanted_place }
import ../rules/point { Point }
import ../session
import ./beads { GlassBead, Gloss }
import ./drawing { move_to, pair, path_of }
import ./handles { GameHandle }
import ./hopper_view { HopperView }
import ./layout { Grip }
import ./necklace_view { NecklaceView }
import ./preview { Arrivals, Strobe }
import ./rail { Rail }
import ./screen
import ./slides { GameWire, Riders, SlideButton }

// An event gives pixels on the screen, and the board may be drawn at any size.
pub fn place_of(event: PointerEvent) -> Point {
  box = page.rect(".board") else panic("the board isn't drawn")
  Point(event.client_x - box.x, event.client_y - box.y).times(screen.plan.width / box.width)
}

// Any other press may open a menu, which would swallow the release.
pub fn is_plain_press(event: PointerEvent) -> Bool { event.button == 0 and not event.ctrl }

fn press(event: PointerEvent) {
  if event.touch {
    _ = hand.touch(screen.plan, event.id, place_of(event))
  } else if is_plain_press(event) {
    hand.press(screen.plan, event.id, place_of(event))
  }
}

pub view Board() {
  <svg
    class="board"
    viewBox="0 0 {screen.plan.width} {screen.plan.height}"
    role="group"
    aria-label="The workbench"
    class.aiming={hand.preview is not none}
    on.pointerdown={press(event)}
    on.pointermove={hand.move(screen.plan, event.id, place_of(event))}
    on.pointerup={hand.release(event.id)}
    on.pointerleave={hand.look_away()}
    on.pointercancel={hand.let_go()}
  >
    <defs><Gloss/></defs>
    for family in Family.all { <BayView family={family}/> }
    <g transform={move_to(screen.plan.hopper)}><HopperView supply={session.current.hopper}/></g>
    <Rail finished={session.current.rail} now={session.current.now} plan={screen.plan}/>

    // The riders come last, so that a bead hops over the other bays and not under them.
    for family in Family.all {
      <g class={family.name} transform={move_to(screen.plan.bay(family))}>
        <Riders
          track={session.current.bay(family)}
          now={session.current.now}
          tray={screen.plan.hopper.minus(screen.plan.bay(family))}
        />
      </g>
    }
    if hand.carried_to is some(place) and session.current.next_bead() is some(kind) {
      <path class="tether" d="M {pair(screen.plan.hopper)} L {pair(place)}"/>
      <g class="carried" transform={move_to(place)}><GlassBead kind={kind}/></g>
    }
  </svg>
}

view BayView(family: Family) {
  live is_wanting = session.current.next_bead()?.family == family
  live strung = session.current.bay(family).necklace
  live wanted: Int? = if @is_wanting { wanted_place(session.current) } else { none }
  live aimed: Outlook? = if hand.aim?.family == family { hand.preview } else { none }

  <g
    class="bay {family.name}"
    class.wanting={@is_wanting}
    transform={move_to(screen.plan.bay(family))}
    role="group"
    aria-label={family.title}
  >
    <Cushion corner={screen.plan.cushion_corner} size={screen.plan.cushion_size}/>
    <text class="bay-name" x="-12" y="186">{family.title}</text>
    <NecklaceView key={@strung.level} strung={@strung} wanted={@wanted} now={session.current.now}/>
    for lane in Lane.all {
      id = SlideId { family, lane }
      corner = screen.plan.button(id).minus(screen.plan.bay(family))
      <GameWire id={id}/>
      <g transform="{move_to(corner)} scale({screen.plan.button_scale})"><SlideButton id={id}/></g>
    }
    <Studs/>
    if @aimed is some(seen) {
      <Strobe ride={session.current.slide(seen.slide)} kind={seen.bead}/>
    }
    if hand.gripped is some(grip) and grip.slide.family == family {
      <Strobe ride={session.current.slide(grip.slide)} kind={none}/>
      if hand.refused is some(shape) { <RefusedShape shape={shape}/> }
    }
    <Arrivals track={session.current.bay(family)} now={session.current.now} aimed={@aimed}/>
    for lane in Lane.all {
      for handle in Handle.all {
        <GameHandle grip={Grip { slide: SlideId { family, lane }, handle }}/>
      }
    }
  </g>
}

pub view Cushion(corner: Point, size: Point) {
  <rect class="cushion" transform={move_to(corner)} width={size.x} height={size.y} rx="24"/>
}

pub view Studs() {
  <circle class="stud" r="7" transform={move_to(curve.start)}/>
  <circle class="stud" r="7" transform={move_to(curve.finish)}/>
}

pub view RefusedShape(shape: Curve) {
  <path class="refused" d={path_of(shape)}/>
}
