// What's going to happen in a bay: the order of the beads that are coming, and the ride being
// aimed.
import ../advice { mood_of }
import ../rules/bay { Bay }
import ../rules/bead { Bead }
import ../rules/necklace { Necklace }
import ../rules/outlook { Outlook }
import ../rules/slide { Slide }
import ./beads { GlassBead }
import ./drawing { move_to, seconds }
import ./thread

const strobe_ms = 500

// The bead as a strobe light would catch it, so the gaps show where it's quick and where it's slow.
pub view Strobe(ride: Slide, kind: Bead?) {
  for flash in 1..=ride.ride_ms / strobe_ms {
    <g
      class="flash"
      data-ms={flash * strobe_ms}
      transform="{move_to(ride.place_after(flash * strobe_ms))} scale(0.55)"
    >
      if kind is some(bead) { <GlassBead kind={bead}/> } else { <circle r="8" fill="white"/> }
    </g>
  }
}

// Each bead that's on its way hovers over the place that it's set to take, with the time it has
// left.
pub view Arrivals(track: Bay, now: Int, aimed: Outlook?) {
  live first_place = track.necklace.threaded.size

  for turn, rider in track.riders key turn {
    is_overtaken = aimed is some(seen) and seen.place <= @first_place + turn
    <Arrival
      strung={track.necklace}
      place={@first_place + turn + (if is_overtaken { 1 } else { 0 })}
      kind={rider.bead}
      time={seconds(rider.lands_at - now)}
    />
  }
  if aimed is some(seen) {
    <g class="proposed {mood_of(seen.fit).name}">
      <Arrival
        strung={track.necklace}
        place={seen.place}
        kind={seen.bead}
        time={seconds(seen.trip_ms)}
      />
    </g>
  }
}

pub view Arrival(strung: Necklace, place: Int, kind: Bead, time: Str) {
  // A bead that's past the end is bound for the next necklace, which isn't drawn yet.
  if strung.pattern.get(place) is some(wanted) {
    <g
      class="arrival"
      class.matching={wanted == kind}
      data-place={place}
      transform={move_to(thread.spot(place, strung.pattern.size))}
    >
      <path d="M-11-68H11Q18-68 18-61V-32Q18-25 11-25H5L0-20-5-25H-11Q-18-25-18-32V-61Q-18-68-11-68Z"/>
      <g transform="translate(0 -39) scale(0.62)"><GlassBead kind={kind}/></g>
      <text y="-54">{time}</text>
    </g>
  }
}
