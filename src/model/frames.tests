// A frame at zero, which may move by `room` either way on every axis.
fn centered(room: Component) -> Frame {
  var limits = Limits {}
  for axis in Axis.all { limits.set(axis, -room, room) }
  Frame.new(Offset {}, limits) catch _ { panic("zero is within the limits") }
}

fn along(axis: Axis, value: Component) -> Offset {
  var offset = Offset {}
  offset.set(axis, value)
  offset
}

test "small jogs reach a limit exactly, and can't pass it" {
  axis = each(Axis.all)
  sign = each(1, -1)
  frame =
    centered(0.3).jogged(along(axis, Amount(0.1) * sign)).jogged(along(axis, Amount(0.2) * sign))
  expect frame.offset == along(axis, Amount(0.3) * sign)
  breach = Breach { axis, value: Amount(0.301) * sign, low: -0.3, high: 0.3 }
  expect frame.jogged(along(axis, Amount(0.001) * sign)) fails Breach(found) and found == breach
}

test "the first axis that's out of its limits is named" {
  expect centered(1).jogged(Offset { x: 1, z: 2, rz: 2 }) fails Breach { axis: :z, .. }
}

test "the largest jog from the largest offset is rejected, and doesn't overflow" {
  far = Offset { y: 1_000_000_000_000 }
  expect centered(far.y).jogged(far).jogged(far) fails Breach { axis: :y, .. }
}

test "a frame can't start outside its limits" {
  expect Frame.new(Offset { ry: 0.001 }, Limits {}) fails Breach { axis: :ry, .. }
}

test "new limits have to include the present offset" {
  frame = centered(5).jogged(Offset { x: 3 })
  expect frame.limited(:x, 3, 9).jogged(Offset { x: 6 }).offset == Offset { x: 9 }
  expect frame.limited(:x, -2, 2) fails Breach { axis: :x, .. }
  expect frame.limited(:x, 4, 2) fails Breach { axis: :x, .. }
}

test "new limits on one axis leave the other axes' alone" {
  axis = each(Axis.all)
  limits = centered(5).limited(axis, -1, 2).limits
  for other in Axis.all {
    expect limits.low.on(other) == if other == axis { -1 } else { -5 }
    expect limits.high.on(other) == if other == axis { 2 } else { 5 }
  }
}
