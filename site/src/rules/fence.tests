test "a level fence has the sun above it, and turns clockwise" {
  (top, right) = (Point { x: 0, y: -100 }, Point { x: 100, y: 0 })
  expect Fence { angle: 0, offset: 0 }.side_of(top) == :sunny
  expect Fence { angle: 90, offset: 0 }.side_of(right) == :sunny
  expect Fence { angle: 180, offset: 0 }.side_of(top) == :shady
  expect Fence { angle: 270, offset: 0 }.side_of(right) == :shady
}

test "a point on the line is on the shady side" {
  fence = Fence { angle: 0, offset: 40 }
  expect fence.side_of(Point { x: 7, y: 39 }) == :sunny
  expect fence.side_of(Point { x: 7, y: 40 }) == :shady
  expect Fence { angle: 45, offset: 0 }.side_of(Point { x: 90, y: 90 }) == :shady
}

test "sides and distances agree with plain trigonometry" (fence: Fence, point: Point) {
  turn = F64(fence.angle).to_radians()
  depth = F64(point.y) * turn.cos() - F64(point.x) * turn.sin() - F64(fence.offset)
  expect fence.distance_to(point).is_near(depth.abs(), 0.05)
  if depth < -0.05 { expect fence.side_of(point) == :sunny }
  if depth > 0.05 { expect fence.side_of(point) == :shady }
}
