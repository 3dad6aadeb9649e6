// Where things go on the board. A bay is drawn from the top of its slides, and the hopper from its
// front bead.
import ../rules/bead { Family }
import ../rules/game { Game, SlideId, all_slides }
import ../rules/point { Point }
import ./grip { Grip, nearest_grip }

pub const button_width = 104.0
pub const button_height = 36.0

// How near the pointer has to be to a thing, to be on it.
const slide_reach = 40.0
const tray_reach = 40.0

pub data Layout {
  width: F64,
  height: F64,
  hopper: Point,
  first_bay: Point,
  bay_step: Point,
  cushion_corner: Point,
  cushion_size: Point,
  rail_scale: F64,
  first_button: Point,
  button_step: Point,
  button_scale: F64,
  handle_reach: F64,
}

pub const wide: Layout = Layout {
  width: 1280.0,
  height: 730.0,
  hopper: Point(640.0, 262.0),
  first_bay: Point(48.0, 386.0),
  bay_step: Point(422.0, 0.0),
  cushion_corner: Point(-34.0, -66.0),
  cushion_size: Point(408.0, 400.0),
  rail_scale: 1.0,
  first_button: Point(34.0, -54.0),
  button_step: Point(111.0, 0.0),
  button_scale: 1.0,
  handle_reach: 16.0,
}

// On a phone the bays are stacked, with large buttons down the side for a thumb.
pub const tall: Layout = Layout {
  width: 740.0,
  height: 1380.0,
  hopper: Point(160.0, 236.0),
  first_bay: Point(44.0, 302.0),
  bay_step: Point(0.0, 368.0),
  cushion_corner: Point(-34.0, -26.0),
  cushion_size: Point(720.0, 360.0),
  rail_scale: 0.7,
  first_button: Point(396.0, -2.0),
  button_step: Point(0.0, 109.0),
  button_scale: 2.6,
  handle_reach: 30.0,
}

pub fn Layout.bay(self, family: Family) -> Point {
  @first_bay.plus(@bay_step.times(F64(Int(family))))
}

// The top left corner of a slide's button.
pub fn Layout.button(self, id: SlideId) -> Point {
  @bay(id.family).plus(@first_button).plus(@button_step.times(F64(Int(id.lane))))
}

pub fn Layout.is_on_tray(self, place: Point) -> Bool { place.distance_to(@hopper) < tray_reach }

// The slide whose button is at `place`, or else the nearest one that's within reach.
pub fn Layout.slide_at(self, game: Game, place: Point) -> SlideId? {
  if @button_at(place) is some(id) { return id }
  nearest = try all_slides.min_by(id => @distance_to_slide(game, id, place))
  if @distance_to_slide(game, nearest, place) < slide_reach { nearest } else { none }
}

pub fn Layout.button_at(self, place: Point) -> SlideId? {
  all_slides.first_where(id => @is_on_button(id, place))
}

fn Layout.is_on_button(self, id: SlideId, place: Point) -> Bool {
  inside = place.minus(@button(id)).times(1.0 / @button_scale)
  0.0 <= inside.x <= button_width and 0.0 <= inside.y <= button_height
}

fn Layout.distance_to_slide(self, game: Game, id: SlideId, place: Point) -> F64 {
  game.slide(id).shape.distance_to(place.minus(@bay(id.family)))
}

pub fn Layout.grip_at(self, game: Game, place: Point) -> Grip? {
  nearest_grip(
    all_slides,
    @handle_reach,
    grip => @distance_to_grip(game, grip, place),
    id => game.is_occupied(id),
  )
}

fn Layout.distance_to_grip(self, game: Game, grip: Grip, place: Point) -> F64 {
  @bay(grip.slide.family).plus(grip.place_on(game.slide(grip.slide))).distance_to(place)
}
