// Takes back what a committed session changed.
part of ledger

// A frame as it was just before a session, and as that session's commit left it.
data Difference { before: Frame, after: Frame }

// What a session did to the cell. It's worked out once, at the commit, so that replaying a revert
// costs no more for a long session or a long journal.
data Changes { frames: Map<Text, Difference> = Map(), added: List<Text> = [] }

fn changes_of(committed: Map<Text, Frame>, edited: Map<Text, Frame>) -> Changes {
  var changes = Changes {}
  changes.frames.reserve(edited.size)
  for name, after in edited {
    if committed.get(name) is some(before) {
      if before != after { changes.frames[name] = Difference { before, after } }
    } else {
      changes.added.push(name)
    }
  }

  changes
}

// Returns the frames that a session added to the cell.
pub fn Ledger.added_by(self, session: Size) -> [Text] {
  require 1 <= session <= @sessions.size

  @changes[session - 1].added
}

// Returns the first axis on which a value or a pair of limits that would go back isn't as the
// session left it.
fn Difference.first_conflict(self, now: Frame) -> Axis? {
  for axis in Axis.all {
    value = @after.offset.on(axis)
    limits = @after.limits.on(axis)
    if value != @before.offset.on(axis) and value != now.offset.on(axis) { return axis }
    if limits != @before.limits.on(axis) and limits != now.limits.on(axis) { return axis }
  }

  none
}

// A frame as a revert left it, and whether that changed each axis.
pub data Restored { frame: Frame, is_changed: [Bool; 6] }

// Values and limits go back together, so only the result has to be within limits.
fn Difference.undone(self, now: Frame) -> Restored fails Breach {
  var offset = now.offset, limits = now.limits.value, is_changed = [false; 6]
  for axis in Axis.all {
    if @before.offset.on(axis) != @after.offset.on(axis) {
      offset.set(axis, @before.offset.on(axis))
      is_changed[Int(axis)] = true
    }

    if @before.limits.on(axis) != @after.limits.on(axis) {
      limits.set(axis, @before.limits.low.on(axis), @before.limits.high.on(axis))
      is_changed[Int(axis)] = true
    }
  }

  Restored { frame: Frame.new(offset, limits), is_changed }
}

// Why a revert is rejected. If several apply, it's the first of these.
pub type Obstacle =
  | not_committed
  | nothing_to_revert
  | nothing_in(frame: Text)
  | changed_since(frame: Text, axis: Axis)
  | out_of_limits(frame: Text, breach: Breach)

// Returns the frames that a revert would change, by name. It changes nothing.
pub fn Ledger.preview_revert(self, wanted: Revert) -> Map<Text, Restored> fails Obstacle {
  if @sessions.get(wanted.session - 1)?.outcome is not some(:committed(_)) {
    fail Obstacle.not_committed
  }

  differences = @changes[wanted.session - 1].frames
  names = covered(differences, wanted.names)
  for name in names {
    axis = differences[name].first_conflict(@known_frame(name)) else continue
    fail Obstacle.changed_since(name, axis)
  }

  var restored = Map<Text, Restored>()
  for name in names {
    restored[name] = differences[name].undone(@known_frame(name)) catch Breach(breach) {
      fail Obstacle.out_of_limits(name, breach)
    }
  }

  restored
}

// Returns the frames that a revert covers, in the order that `show` has them.
fn covered(differences: Map<Text, Difference>, typed: [Text]) -> List<Text> fails Obstacle {
  if typed.first_where(name => not differences.has(name)) is some(name) {
    fail Obstacle.nothing_in(name)
  }

  if differences.is_empty() { fail Obstacle.nothing_to_revert }
  var names = if typed.is_empty() { differences.keys() } else { copy typed }
  names.sort()
  names
}

fn Ledger.known_frame(self, name: Str) -> Frame {
  @working_frame(name) else panic("a frame that was committed is never removed")
}
