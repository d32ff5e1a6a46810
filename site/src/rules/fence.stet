// A straight fence, and which side of it a point is on. Sides are worked out in whole numbers, so
// that they don't depend on how a browser rounds.
import json { Json }

// The lawn is a circle round (0, 0), and y grows downward, as it does in SVG.
pub const lawn_radius = 326
pub const max_offset = 220

pub type Coordinate = Int where -lawn_radius <= it <= lawn_radius
pub data Point is Json { x: Coordinate, y: Coordinate }

pub type Side = sunny | shady
pub Side is Json

pub table Side.opposite(self) -> Side {
  :sunny => :shady
  :shady => :sunny
}

pub type Angle = Int where 0 <= it < 360
pub type Offset = Int where -max_offset <= it <= max_offset

// Start with a level fence through the middle, whose sunny side is the top. Move it down by
// `offset`, and then turn it clockwise round the lawn's center by `angle` degrees.
pub data Fence is Json { angle: Angle, offset: Offset }

const sine_scale = 10_000
const sines = List.filled_by(360, degrees => scaled_sine(degrees))

fn scaled_sine(degrees: Int) -> Int {
  (F64(degrees).to_radians().sin() * F64(sine_scale)).round().to_int_clamped()
}

// How far the point is into the shady side, times `sine_scale`. It's negative on the sunny side.
fn Fence.scaled_distance(self, point: Point) -> Int {
  (sine, cosine) = (sines[@angle], sines[(@angle + 90) % 360])
  point.y * cosine - point.x * sine - @offset * sine_scale
}

// A point that's exactly on the line is on the shady side.
pub fn Fence.side_of(self, point: Point) -> Side {
  if @scaled_distance(point) < 0 { :sunny } else { :shady }
}

// As a fence at this angle slides down, the point turns sunny at this offset, and stays so.
pub fn first_sunny_offset(angle: Angle, point: Point) -> Int {
  claim every offset: Offset {
    (Fence { angle, offset }.side_of(point) == :sunny) == (offset >= result)
  }

  Fence { angle, offset: 0 }.scaled_distance(point).floor_div(sine_scale) + 1
}

pub fn Fence.distance_to(self, point: Point) -> F64 {
  F64(@scaled_distance(point).abs()) / F64(sine_scale)
}
