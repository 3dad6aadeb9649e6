// Every kind of bead has a shape of its own, so that nobody has to go by color.
import ../rules/bead { Bead }

table outline(kind: Bead) -> Str {
  :heart     => "M0 14C-20 1-17-13-7.5-13C-3-13-1-10 0-8C1-10 3-13 7.5-13C17-13 20 1 0 14Z"
  :star      => "M0-16L5.3-6.3 15.7-4 8.6 3.8 9.7 14.3 0 10-9.7 14.3-8.6 3.8-15.7-4-5.3-6.3Z"
  :hexagon   => "M15 0L7.5 13H-7.5L-15 0-7.5-13H7.5Z"
  :drop      => "M0-17C4-10 12-4 12 3A12 12 0 0 1-12 3C-12-4-4-10 0-17Z"
  :pearl     => "M-13.5 0A13.5 13.5 0 0 1 13.5 0A13.5 13.5 0 0 1-13.5 0Z"
  :diamond   => "M-8-12H8L16-3 0 15-16-3Z"
  :leaf      => "M-13 13C-17-6-5-15 13-13C15 5 6 17-13 13Z"
  :flower    => "M-5.3-7.3A6 6 0 1 1 5.3-7.3A6 6 0 1 1 8.6 2.8A6 6 0 1 1 0 9A6 6 0 1 1-8.6 2.8A6 6 0 1 1-5.3-7.3Z"
  :butterfly => "M0-5C10-22 24-6 9 1C20 9 7 20 0 7C-7 20-20 9-9 1C-24-6-10-22 0-5Z"
}

table color(kind: Bead) -> Literal {
  :heart     => "#f5384f"
  :star      => "#ffe14d"
  :hexagon   => "#ff8c26"
  :drop      => "#3d82ff"
  :pearl     => "#edf1fb"
  :diamond   => "#38e0e6"
  :leaf      => "#58cf4a"
  :flower    => "#ff8fcb"
  :butterfly => "#a671ff"
}

// The board draws this once, for every bead to share.
pub view Gloss() {
  <radialGradient id="gloss" cx="0.36" cy="0.3" r="0.75">
    <stop offset="0" stop-color="white" stop-opacity="0.85"/>
    <stop offset="0.3" stop-color="white" stop-opacity="0.1"/>
    <stop offset="0.6" stop-color="#1a0b30" stop-opacity="0.03"/>
    <stop offset="1" stop-color="#1a0b30" stop-opacity="0.5"/>
  </radialGradient>
}

pub view GlassBead(kind: Bead) {
  <g class="bead" data-bead={kind.name} style.color={color(kind)}>
    <path class="glass" d={outline(kind)}/>
    <path fill="url(#gloss)" d={outline(kind)}/>
  </g>
}

// A place in a pattern that's waiting for its bead.
pub view WantedBead(kind: Bead) {
  <path class="wanted" data-bead={kind.name} style.color={color(kind)} d={outline(kind)}/>
}

pub view MistakeMark() {
  <g class="mistake" transform="translate(11 -11)">
    <circle r="7.5"/>
    <path d="M-3-3L3 3M3-3L-3 3"/>
  </g>
}
