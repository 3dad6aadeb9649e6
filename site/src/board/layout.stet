// Where things go on the board. A bay is drawn from the top of its slides, and the hopper from its
// front bead.
import ../rules/bead { Family }
import ../rules/point { Point }

pub data Layout {
  width: F64,
  height: F64,
  hopper: Point,
  first_bay: Point,
  bay_step: Point,
  rail_scale: F64,
}

pub const wide: Layout = Layout {
  width: 1280.0,
  height: 730.0,
  hopper: Point(640.0, 262.0),
  first_bay: Point(48.0, 386.0),
  bay_step: Point(422.0, 0.0),
  rail_scale: 1.0,
}

pub fn Layout.bay(self, family: Family) -> Point {
  @first_bay.plus(@bay_step.times(F64(Int(family))))
}
