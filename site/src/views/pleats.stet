// The geometry of the drawn bellows, in the units of the picture's viewBox.
import math { tau }
import ../rules/bellows { travel }

pub const left = 290.0
pub const middle = 116.0
pub const face_count = 28

const shut_width = 76.0
const travel_width = 340.0
const half_height = 98.0

// Bellows open like a fan, more at the top. This is the far end's tilt at its greatest, in radians.
const widest_fan = 0.15

// `opening` runs from 0, which is shut, to 1.
pub data Shape { opening: F64 }

pub fn Shape.at(position: Int) -> Shape { Shape { opening: F64(position) / F64(travel) } }

pub fn width_of(air: Int) -> F64 { F64(air) * travel_width / F64(travel) }

pub fn air_in(width: F64) -> Int {
  (width * F64(travel) / travel_width).to_int_clamped(-100 * travel, 100 * travel)
}

// Where the moving end of the bellows is.
pub fn x_of(position: Int) -> F64 { left + shut_width + width_of(position) }

// A point on a crease. `height` runs from -1 at its top to 1 at its bottom.
fn Shape.point(self, crease: Int, height: F64) -> Text {
  along = F64(crease) / F64(face_count)
  width = shut_width + travel_width * @opening
  tilt = widest_fan * @opening * along

  // Every other crease is a valley, which gets shallower as the pleats are pulled flat.
  depth = if crease % 2 == 0 { 15.0 - 6.0 * @opening } else { 0.0 }
  reach = height * (half_height - depth)
  x = left + width * along - reach * tilt.sin()
  y = middle + width * along * tilt / 3.0 + reach * tilt.cos()
  "{x.to_fixed(1)},{y.to_fixed(1)}"
}

// The corners of the part of a pleat's face that lies between two heights.
pub fn Shape.band(self, face: Int, top: F64, bottom: F64) -> Text {
  "{@point(face, top)} {@point(face + 1, top)} {@point(face + 1, bottom)} {@point(face, bottom)}"
}

pub fn Shape.crease(self, crease: Int, half_length: F64) -> Text {
  "{@point(crease, -half_length)} {@point(crease, half_length)}"
}

// The transform that carries the bass end along with the last crease.
pub fn Shape.end_placement(self) -> Text {
  "translate({@point(face_count, 0.0)}) rotate({(widest_fan * @opening * 360.0 / tau).to_fixed(2)})"
}
