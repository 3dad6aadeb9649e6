// A column for each bead, in the order that they leave, and a row for each slide. A bead sits in
// the row of the slide that it's to take.
import ../board/beads { GlassBead }
import ../board/drawing { hundredths }
import ../rules/bay { Lane }
import ../rules/forecast { Trip, departures }
import ../rules/puzzle { Limit, limit_on }
import ./words { title_of }
import ./workshop

pub view Picker() {
  <div class="picker" role="group" aria-label="Each bead's slide">
    <div class="column names">
      <span class="leaves" aria-hidden="true">"Leaves at"</span>
      for lane in Lane.all {
        <span class="name {lane.name}">
          <span>
            {title_of(lane)}
            if limit_on(workshop.puzzle, lane) is some(limit) { " {limit.name}" }
          </span>
          <b class="time">"{hundredths(workshop.plan.trip_ms(lane))} s"</b>
        </span>
      }
    </div>
    for turn, trip in departures(workshop.plan) key turn { <Column turn={turn} trip={trip}/> }
  </div>
}

view Column(turn: Int, trip: Trip) {
  <div
    class="column"
    data-turn={turn}
    role="radiogroup"
    aria-label="Bead {turn + 1}, the {trip.bead.name}"
  >
    <span class="leaves">{(F64(trip.flicked_at) / 1000.0).to_fixed(1)}</span>
    for lane in Lane.all {
      is_closed = limit_on(workshop.puzzle, lane) == Limit.closed

      // A choice that would be refused can still be tried, so that the page can say why.
      <span class="cell {lane.name}" class.closed={is_closed}>
        <input
          type="radio"
          name="bead-{turn}"
          aria-label={if is_closed { "{title_of(lane)}, closed" } else { "{title_of(lane)}" }}
          checked={trip.lane == lane}
          on.click={if not workshop.apply(:send(turn, lane)) { event.prevent_default() }}
        />
        if trip.lane == lane {
          <svg viewBox="-20 -20 40 40" aria-hidden="true"><GlassBead kind={trip.bead}/></svg>
        }
      </span>
    }
  </div>
}
