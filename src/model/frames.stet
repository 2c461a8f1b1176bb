// A frame's offset from the robot's base, and the limits that it has to stay within.
pub module

pub type Axis = x | y | z | rx | ry | rz

// Millimeters along x, y and z, or degrees about them. These are decimals because floats drift:
// with those, jogs of 0.1 and 0.2 would overshoot a limit of 0.3.
pub type Amount = Decimal(3)

// The range is far beyond any cell. It's there so that sums and differences can't overflow.
pub type Component = Amount where -1_000_000_000_000 <= it <= 1_000_000_000_000

// A position and a rotation, or a correction to them.
pub data Offset {
  x: Component = 0,
  y: Component = 0,
  z: Component = 0,
  rx: Component = 0,
  ry: Component = 0,
  rz: Component = 0,
}

pub fn Offset.on(self, axis: Axis) -> Component {
  match axis {
    :x => @x
    :y => @y
    :z => @z
    :rx => @rx
    :ry => @ry
    :rz => @rz
  }
}

pub fn Offset.set(edit self, axis: Axis, value: Component) {
  claim every other: Axis {
    @on(other) == if other == axis { value } else { (old self).on(other) }
  }

  match axis {
    :x => @x = value
    :y => @y = value
    :z => @z = value
    :rx => @rx = value
    :ry => @ry = value
    :rz => @rz = value
  }
}

// The lowest and the highest value that each axis may have.
pub data Limits { low: Offset = Offset {}, high: Offset = Offset {} }

pub fn Limits.on(self, axis: Axis) -> (Component, Component) { (@low.on(axis), @high.on(axis)) }

pub fn Limits.allow(self, axis: Axis, value: Amount) -> Bool {
  @low.on(axis) <= value <= @high.on(axis)
}

pub fn Limits.set(edit self, axis: Axis, low: Component, high: Component) {
  @low.set(axis, low)
  @high.set(axis, high)
}

// An axis would have had this value, which is outside these limits.
pub data Breach { axis: Axis, value: Amount, low: Component, high: Component }

// The ledger keeps a frame as each session found it and left it. Those versions share their limits,
// which seldom change.
pub type Frame { pub readonly offset: Offset, pub readonly limits: Frozen<Limits> }
  // No offset is ever outside its axis limits.
  claim every axis: Axis {
    @limits.low.on(axis) <= @offset.on(axis) <= @limits.high.on(axis)
  }

pub Frame is Equal

// A breach has the first axis that's out, with the value and the limits that it would have had.
pub spec fn Breach.describes(self, offset: Offset, correction: Offset, limits: Limits) -> Bool {
  @value == offset.on(@axis) + correction.on(@axis)
    and @low == limits.low.on(@axis)
    and @high == limits.high.on(@axis)
    and not (@low <= @value <= @high)
    and every axis: Axis {
      if Int(axis) < Int(@axis) {
        limits.low.on(axis) <= offset.on(axis) + correction.on(axis) <= limits.high.on(axis)
      }
    }
}

// Fails with the first axis that the correction would take outside the limits.
fn check_limits(offset: Offset, correction: Offset, limits: Limits) {
  claim succeeds == every axis: Axis { limits.allow(axis, offset.on(axis) + correction.on(axis)) }
  claim if fails Breach(breach) { breach.describes(offset, correction, limits) }

  for axis in Axis.all {
    value = offset.on(axis) + correction.on(axis)
    if not limits.allow(axis, value) {
      fail Breach { axis, value, low: limits.low.on(axis), high: limits.high.on(axis) }
    }
  }
}

pub fn Frame.new(offset: Offset, limits: Limits) -> Frame fails Breach {
  claim succeeds == every axis: Axis {
    limits.low.on(axis) <= offset.on(axis) <= limits.high.on(axis)
  }

  claim if fails Breach(breach) { breach.describes(offset, Offset {}, limits) }
  claim if succeeds { result.offset == offset and result.limits == limits }

  check_limits(offset, Offset {}, limits)
  Frame { offset, limits: Frozen.of(limits) }
}

pub fn Frame.jogged(self, correction: Offset) -> Frame fails Breach {
  // A correction is rejected only if it would exceed a limit, and then that axis is named.
  claim succeeds == every axis: Axis {
    @limits.low.on(axis) <= @offset.on(axis) + correction.on(axis) <= @limits.high.on(axis)
  }

  claim if fails Breach(breach) { breach.describes(@offset, correction, @limits) }

  // Otherwise each axis moves by exactly its correction.
  claim if succeeds {
    result.limits == @limits and every axis: Axis {
      result.offset.on(axis) == @offset.on(axis) + correction.on(axis)
    }
  }

  check_limits(@offset, correction, @limits)
  offset = Offset {
    x: @offset.x + correction.x,
    y: @offset.y + correction.y,
    z: @offset.z + correction.z,
    rx: @offset.rx + correction.rx,
    ry: @offset.ry + correction.ry,
    rz: @offset.rz + correction.rz,
  }

  Frame { offset, limits: @limits }
}

// Returns the frame with new limits on one axis, which have to include its present value.
pub fn Frame.limited(self, axis: Axis, low: Component, high: Component) -> Frame fails Breach {
  claim succeeds == (low <= @offset.on(axis) <= high)
  claim if fails Breach(breach) {
    breach == Breach { axis, value: @offset.on(axis), low, high }
  }

  // That axis gets exactly these limits. The offset and the other axes' limits stay as they were.
  claim if succeeds {
    result.offset == @offset
      and result.limits.low.on(axis) == low
      and result.limits.high.on(axis) == high
      and every other: Axis {
        if other != axis {
          result.limits.low.on(other) == @limits.low.on(other)
            and result.limits.high.on(other) == @limits.high.on(other)
        }
      }
  }

  var limits = @limits.value
  limits.set(axis, low, high)
  Frame.new(@offset, limits)
}
