// The necklace that a bay is working on.
import ../rules/necklace { Necklace }
import ./beads { GlassBead, MistakeMark, WantedBead }
import ./drawing { ease_out, move_to, progress }
import ./thread

// `wanted` is the place that the next bead was dealt for.
pub view NecklaceView(strung: Necklace, wanted: Int?, now: Int, is_scored: Bool = true) {
  live length = strung.pattern.size
  live needs = strung.pattern[strung.threaded.size..].map(bead => bead.name).join(", ")

  <g class="necklace" role="img" aria-label="{strung.family.title} still needs: {@needs}">
    <path class="thread" d={thread.path()}/>
    <circle class="knot" r="4.5" transform={move_to(thread.knot)}/>
    <g class.fresh={strung.level > 0}>
      for place, bead in strung.pattern key place {
        <g class="slot" data-place={place} transform={move_to(thread.spot(place, @length))}>
          if wanted == place { <circle class="target" r="21"/> }
          <g class.filled={place < strung.threaded.size}><WantedBead kind={bead}/></g>
          <text y="35" class.next={place == strung.threaded.size}>"{place + 1}"</text>
        </g>
      }
    </g>
    for place, arrival in strung.threaded key place {
      <ThreadedBead
        strung={strung}
        place={place}
        share={progress(now - arrival.landed_at, thread.run_ms)}
        is_scored={is_scored}
      />
    }
  </g>
}

view ThreadedBead(strung: Necklace, place: Int, share: F64, is_scored: Bool) {
  live spot = thread.on_way_to(place, strung.pattern.size, ease_out(share))

  <g class="threaded" data-place={place} transform={move_to(@spot)}>
    <GlassBead kind={strung.threaded[place].bead}/>
    if not strung.is_right_at(place) {
      <MistakeMark/>
    } else if is_scored {
      <text class="points" y="-22">"+{strung.points_at(place)}"</text>
    }
  </g>
}
