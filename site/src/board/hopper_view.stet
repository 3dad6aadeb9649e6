// The hopper's funnel and tube, the gate that keeps its beat, and the tray.
import ../rules/bead { Bead }
import ../rules/hopper { Hopper }
import ../rules/point { Point }
import ./beads { GlassBead }
import ./drawing { move_to }

const tray_places: List<Point> = [Point(0.0, 0.0), Point(47.0, 4.0), Point(83.0, 1.0)]

// These run up the tube to the neck of the funnel. Any further beads are out of sight.
const tube_places: List<Point> = [
  Point(142.0, -12.0), Point(177.0, -15.0), Point(212.0, -18.0), Point(247.0, -21.0),
  Point(282.0, -24.0), Point(317.0, -27.0), Point(352.0, -31.0), Point(379.0, -51.0),
]

fn place_of(position: Int, in_tray: Int) -> Point? {
  if position < in_tray { tray_places[position] } else { tube_places.get(position - in_tray) }
}

pub view HopperView(supply: Hopper) {
  live line = supply.line
  live taken = supply.taken
  live in_tray = supply.in_tray
  live names = @line.map(bead => bead.name).join(", ")

  <g class="hopper" class.jammed={supply.is_jammed()} role="img" aria-label="The hopper: {@names}">
    <path
      class="glassware"
      d="M120-31L340-50Q354-52 350-62L306-116H448L400-58Q396-12 350-9L120 11"
    />
    <Heap/>
    <path class="shine" d="M132-26L320-42"/>
    <path class="brass" d="M302-117H452M341-69H412"/>
    <circle class="spotlight" r="33"/>
    <path class="brass tray" d="M-31 8Q-26 28 0 27L104 19 120 11"/>
    for position, bead in @line key @taken + position {
      place = place_of(position, @in_tray) else continue
      <g
        class="waiting"
        class.dropped={position < @in_tray}
        class.front={position == 0 and @in_tray > 0}
        data-position={position}
        style.translate="{place.x}px {place.y}px"
      >
        <GlassBead kind={bead}/>
      </g>
    }
    <Gate share={supply.beat_progress()}/>
  </g>
}

// The beads that are heaped in the funnel are only for show.
view Heap() {
  for row in 0..3 {
    for column in 0..row + 3 {
      place = Point(356.0 - 10.5 * F64(row) + 21.0 * F64(column), -82.0 - 18.0 * F64(row))
      turn = (row * 7 + column * 4) % Bead.all.size
      <g class="heaped" transform="{move_to(place)} rotate({turn * 50}) scale(0.68)">
        <GlassBead kind={Bead.all[turn]}/>
      </g>
    }
  }
}

// The dial fills up, and then the next bead drops.
view Gate(share: F64) {
  <g transform="translate(120 -54)">
    <path class="brass gate" d="M0 17V52"/>
    <circle class="dial" r="17"/>
    <circle
      class="sweep"
      r="6.5"
      pathLength="1"
      stroke-dasharray="{share} 1"
      transform="rotate(-90)"
    />
  </g>
}
