import test_tabs { BrowserTab, css, open_tab, wait }
import ../reading {
  attribute, coaching, flick, flick_onto, lit_bay, numbers_in, pattern, place_of, point_in,
  threaded, tray,
}
import ../rules/curve { Curve }
import ../rules/game { SlideId, all_slides }

with test_tabs

// The bays start out alike, which would hide a mix-up between them.
fn open_with_nine_different_slides() -> BrowserTab {
  tab = open_tab("/")
  for id in all_slides {
    for _ in 0..Int(id.family) { tab.press_in("Slide {id.number()}'s upper handle", "down") }
  }

  tab
}

// The ride along the wire as the page draws it.
fn drawn_slide(tab: BrowserTab, id: SlideId) -> Slide {
  path = attribute(tab, ".{id.family.name} .{id.lane.name} .wire", "d")
  numbers = numbers_in(path).map(number => number.to_int_clamped())
  Slide.along(Curve(numbers[2], numbers[3], numbers[4], numbers[5])) else panic("it strands a bead")
}

fn expect_strobe_of(tab: BrowserTab, id: SlideId) {
  ride = drawn_slide(tab, id)
  expect tab.count(css(".flash")) == ride.ride_ms / 500
  for ms in 500..=ride.ride_ms by 500 {
    flash = place_of(tab, ".{id.family.name} .flash[data-ms='{ms}']")
    expect flash.distance_to(ride.place_after(ms)) < 0.01
  }
}

fn drawn_trip(tab: BrowserTab, id: SlideId) -> Text {
  tenths = (drawn_slide(tab, id).ride_ms + 400 + 50) / 100
  "{tenths / 10}.{tenths % 10} s"
}

test "each handle's strobe and time are those of its own slide" {
  set_time_limit(120s)
  tab = open_with_nine_different_slides()
  for id in all_slides {
    handle = "Slide {id.number()}'s lower handle"
    tab.focus(handle)
    expect_strobe_of(tab, id)
    expect tab.texts(css(".coach strong")) == ["Slide {id.number()} takes {drawn_trip(tab, id)}."]
    expect tab.attribute(handle, "aria-valuetext") == drawn_trip(tab, id)
  }
}

test "the strobe follows a held handle's slide as it bends, and goes when the pointer leaves" {
  tab = open_tab("/")
  id = SlideId { family: :ocean, lane: :gold }
  point_in(tab, :ocean, 110.0, 50.0)
  tab.pointer_down()
  expect_strobe_of(tab, id)
  expect tab.count(css(".flash")) == 7

  point_in(tab, :ocean, 70.0, 110.0)
  expect_strobe_of(tab, id)
  expect tab.count(css(".flash")) == 5

  tab.pointer_up()
  tab.point_at(css(".board"), 1200.0, 200.0)
  expect tab.count(css(".flash")) == 0
}

test "aiming at each slide shows that slide's strobe, and its time in the tag and the words" {
  set_time_limit(120s)
  tab = open_with_nine_different_slides()
  for id in all_slides {
    tab.focus("Flick onto slide {id.number()}")
    expect_strobe_of(tab, id)
    trip = drawn_trip(tab, id)
    expect tab.count(css(".arrival")) == 1
      and tab.texts(css(".{id.family.name} .arrival")) == [trip]
    expect tab.texts(css(".{id.family.name} .{id.lane.name} .trip")) == [trip]
    expect tab.has_text(css(".coach"), "in place 1, after {trip}.")
  }
}

test "two beads in a race each ride the wire that they were flicked onto" {
  set_time_limit(120s)
  (slow, quick) = each((all_slides[3], all_slides[5]), (all_slides[7], all_slides[8]))
  tab = open_with_nine_different_slides()
  beads = tray(tab)
  flick(tab, slow.number())
  flick(tab, quick.number())
  wait(2400ms)
  for turn, (id, bead) in [(quick, beads[1]), (slow, beads[0])] {
    rider = ".{id.family.name} .rider[data-turn='{turn}']"
    expect attribute(tab, "{rider} .bead", "data-bead") == bead

    // It has had two seconds since its hop, and the picture may be two frames behind.
    (place, ride) = (place_of(tab, rider), drawn_slide(tab, id))
    expect List
      .filled_by(35, lag => ride.place_after(2000 - lag))
      .any(it => it.distance_to(place) < 0.01)
  }
}

test "tags count on from the beads already threaded, and show where beads then land" {
  tab = open_tab("/")
  bay = lit_bay(tab)
  first = tray(tab)[0]
  flick_onto(tab, bay, :copper)
  wait(4s)
  (slow, quick) = (tray(tab)[0], tray(tab)[1])
  flick_onto(tab, bay, :silver)
  point_in(tab, bay, 107.0, 148.0)
  expect tab.has_text(css(".coach"), "in place 2, after 3.3 s.")
  for (place, bead, time) in [(1, quick, "3.3 s"), (2, slow, "7.1 s")] {
    tag = ".{bay.name} .arrival[data-place='{place}']"
    expect attribute(tab, "{tag} .bead", "data-bead") == bead and tab.texts(css(tag)) == [time]
    expect place_of(tab, tag) == place_of(tab, ".{bay.name} .slot[data-place='{place}']")

    // The first bead took the wrong place, so neither of these is lit as a match.
    expect pattern(tab, bay)[place] != bead and tab.count(css("{tag}.matching")) == 0
  }

  flick_onto(tab, bay, :copper)
  tab.set_frame_rate(5)
  wait(7500ms)
  expect threaded(tab, bay) == [first, quick, slow]
}

test "a new game shows the lit bay's copper slide in red, and names a slower one" {
  tab = open_tab("/")
  first = Int(lit_bay(tab)) * 3 + 1
  for number in [first, first + 1] {
    tab.focus("Flick onto slide {number}")
    expect tab.count(css(".proposed.hopeful, .coach.hopeful")) == 2
    expect coaching(tab)[1] == "It comes right if you send 1 bead past it."
  }

  tab.focus("Flick onto slide {first + 2}")
  expect tab.count(css(".proposed.bad, .coach.bad")) == 2
  expect coaching(tab)
    == ["Lands in place 1, after 3.3 s.", "That's too early. Try slide {first}, the silver one."]
}

test "the preview changes under a still pointer, once it's too late to overtake" {
  tab = open_tab("/")
  bay = lit_bay(tab)
  flick_onto(tab, bay, :gold)
  point_in(tab, bay, 107.0, 148.0)
  wait(700ms)
  expect tab.count(css(".proposed.good [data-place='0']")) == 1
  wait(200ms)
  expect tab.count(css(".proposed.bad [data-place='1']")) == 1
  expect coaching(tab)[1] == "That's too late. None of these slides is quick enough now."
}

test "the bead passes through the places where the strobe showed it" {
  set_time_limit(120s)
  tab = open_tab("/")
  point_in(tab, :ember, 190.0, 35.0)
  flashes = [2000, 4000, 6000].map(ms => place_of(tab, ".flash[data-ms='{ms}']"))
  flick(tab, 1)
  wait(400ms)
  for flash in flashes {
    wait(2s)
    expect place_of(tab, ".rider").distance_to(flash) < 2.0
  }
}
