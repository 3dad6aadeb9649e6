// The whole picture.
import ../rules/bay { Lane }
import ../rules/bead { Family }
import ../rules/curve
import ../rules/game { SlideId }
import ../session
import ./beads { Gloss }
import ./drawing { move_to }
import ./hopper_view { HopperView }
import ./layout { wide }
import ./necklace_view { NecklaceView }
import ./rail { Rail }
import ./slides { Riders, SlideButton, Wire }

pub view Board() {
  <svg
    class="board"
    viewBox="0 0 {wide.width} {wide.height}"
    role="group"
    aria-label="The workbench"
  >
    <defs><Gloss/></defs>
    for family in Family.all { <BayView family={family}/> }
    <g transform={move_to(wide.hopper)}><HopperView supply={session.current.hopper}/></g>
    <Rail finished={session.current.rail} now={session.current.now} plan={wide}/>

    // The riders come last, so that a bead hops over the other bays and not under them.
    for family in Family.all {
      <g class={family.name} transform={move_to(wide.bay(family))}>
        <Riders
          track={session.current.bay(family)}
          now={session.current.now}
          tray={wide.hopper.minus(wide.bay(family))}
        />
      </g>
    }
  </svg>
}

view BayView(family: Family) {
  live is_wanting = session.current.next_bead()?.family == family
  live strung = session.current.bay(family).necklace

  <g
    class="bay {family.name}"
    class.wanting={@is_wanting}
    transform={move_to(wide.bay(family))}
    role="group"
    aria-label={family.title}
  >
    <rect class="cushion" x="-34" y="-66" width="408" height="400" rx="24"/>
    <text class="bay-name" x="-12" y="186">{family.title}</text>
    <NecklaceView key={@strung.level} strung={@strung} now={session.current.now}/>
    for lane in Lane.all {
      id = SlideId { family, lane }
      <Wire id={id}/>
      <g transform="translate({34 + Int(lane) * 111} -54)"><SlideButton id={id}/></g>
    }
    <circle class="eyelet" r="8" transform={move_to(curve.start)}/>
    <circle class="eyelet" r="8" transform={move_to(curve.finish)}/>
  </g>
}
