// Where things are drawn on the lawn, and how dragging moves the fence. No side is decided here.
import ./fence { Angle, Fence, Point, Side, lawn_radius, max_offset }

// The lawn's picture is a square of this size, round (0, 0).
pub const picture_size = 744.0
pub const gate_radius = 34.0

pub data Spot { x: F64, y: F64 }

pub fn Spot.distance_to(self, other: Spot) -> F64 { (@x - other.x).hypot(@y - other.y) }

// The spot that's `along` a line through the center at this angle, and `depth` to its shady side.
fn turned(angle: Angle, along: F64, depth: F64) -> Spot {
  turn = F64(angle).to_radians()
  Spot { x: along * turn.cos() - depth * turn.sin(), y: along * turn.sin() + depth * turn.cos() }
}

fn depth_of(spot: Spot, angle: Angle) -> F64 {
  turn = F64(angle).to_radians()
  spot.y * turn.cos() - spot.x * turn.sin()
}

fn toward(side: Side) -> F64 {
  if side == :sunny { -1.0 } else { 1.0 }
}

// The SVG transform that carries a level line through the center onto the fence.
pub fn placement(fence: Fence) -> Text { "rotate({fence.angle}) translate(0 {fence.offset})" }

pub fn half_length(fence: Fence) -> F64 {
  F64(lawn_radius * lawn_radius - fence.offset * fence.offset).sqrt()
}

fn posts(fence: Fence) -> (Spot, Spot) {
  (half, offset) = (half_length(fence), F64(fence.offset))
  (turned(fence.angle, -half, offset), turned(fence.angle, half, offset))
}

// The middle of a side's stretch of hedge.
pub fn gate(fence: Fence, side: Side) -> Spot {
  turned(fence.angle, 0.0, toward(side) * F64(lawn_radius + 8))
}

const clearance = 44.0
const nudge_reach = 190.0

// Apples near the fence roll away from it, so that none is ever drawn on the line. The push fades
// with distance, which keeps one apple from rolling onto the next.
pub fn resting_spot(point: Point, fence: Fence) -> Spot {
  push = clearance * max(1.0 - fence.distance_to(point) / nudge_reach, 0.0)
  shift = turned(fence.angle, 0.0, toward(fence.side_of(point)) * push)
  Spot { x: F64(point.x) + shift.x, y: F64(point.y) + shift.y }
}

pub type Grip = pivot(anchor: Spot) | slide(depth: F64)

const post_reach = 52.0
const rail_reach = 26.0
const shortest_stroke = 30.0

// Dragging a post swings the fence round the other post, dragging the rail slides it, and dragging
// on the grass draws it afresh.
pub fn grip_at(spot: Spot, fence: Fence) -> Grip {
  (first, second) = posts(fence)
  if spot.distance_to(first) < post_reach { return :pivot(second) }
  if spot.distance_to(second) < post_reach { return :pivot(first) }

  depth = depth_of(spot, fence.angle) - F64(fence.offset)
  if depth.abs() < rail_reach { :slide(depth) } else { :pivot(spot) }
}

pub fn dragged(fence: Fence, grip: Grip, to: Spot) -> Fence {
  match grip {
    :slide(depth) => fence_at(fence.angle, depth_of(to, fence.angle) - depth)
    :pivot(anchor) if anchor.distance_to(to) < shortest_stroke => fence
    :pivot(anchor) => {
      angle = nearest_heading(anchor, to, fence.angle)
      fence_at(angle, depth_of(anchor, angle))
    }
  }
}

fn fence_at(angle: Angle, offset: F64) -> Fence {
  Fence { angle, offset: offset.round().to_int_clamped(-max_offset, max_offset) }
}

// A line has two headings. Taking the nearer one keeps the sides from swapping during a drag.
fn nearest_heading(from: Spot, to: Spot, previous: Angle) -> Angle {
  heading = (to.y - from.y).atan2(to.x - from.x).to_degrees().round().to_int_clamped(-180, 180)
  is_backward = 90 < (heading - previous).floor_mod(360) < 270
  (if is_backward { heading + 180 } else { heading }).floor_mod(360)
}
