// Takes back what a committed session changed.
part of ledger

// A frame as it was just before a session, and as that session's commit left it.
data Difference { before: Frame, after: Frame }

// Returns the first axis on which a value or a pair of limits that would go back isn't as the
// session left it.
fn Difference.first_conflict(self, now: Frame) -> Axis? {
  for axis in Axis.all {
    value = @after.offset.on(axis)
    limits = @after.limits.on(axis)
    if value != @before.offset.on(axis) and value != now.offset.on(axis) { return axis }
    if limits != @before.limits.on(axis) and limits != now.limits.on(axis) { return axis }
  }

  none
}

// A frame as a revert left it, and whether that changed each axis.
pub data Restored { frame: Frame, is_changed: [Bool; 6] }

// Values and limits go back together, so only the result has to be within limits.
fn Difference.undone(self, now: Frame) -> Restored fails Breach {
  var offset = now.offset, limits = now.limits, is_changed = [false; 6]
  for axis in Axis.all {
    if @before.offset.on(axis) != @after.offset.on(axis) {
      offset.set(axis, @before.offset.on(axis))
      is_changed[Int(axis)] = true
    }

    if @before.limits.on(axis) != @after.limits.on(axis) {
      limits.set(axis, @before.limits.low.on(axis), @before.limits.high.on(axis))
      is_changed[Int(axis)] = true
    }
  }

  Restored { frame: Frame.new(offset, limits), is_changed }
}
