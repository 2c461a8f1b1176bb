// Takes back what a committed session changed.
part of ledger

// A frame as it was just before a session, and as that session's commit left it.
type Difference { before: Frame, after: Frame }
  claim @before != @after

spec fn Difference.on(self, axis: Axis) -> Shift? {
  shift_between(setting_of(@before, axis), setting_of(@after, axis))
}

// What a session did to the cell. It's worked out once, at the commit, so that replaying a revert
// costs no more for a long session or a long journal.
data NetEffect { frames: Map<Text, Difference> = Map(), added: List<Text> = [] }

spec fn NetEffect.on(self, name: Str, axis: Axis) -> Shift? { (try @frames.get(name)).on(axis) }

spec fn kept_shift(effects: [NetEffect], session: Int, name: Str, axis: Axis) -> Shift? {
  if 1 <= session <= effects.size { effects[session - 1].on(name, axis) } else { none }
}

fn net_effect(committed: Map<Text, Frame>, edited: Map<Text, Frame>) -> NetEffect {
  claim every name: Text, axis: Axis {
    result.on(name, axis)
      == shift_between(setting_of(committed.get(name), axis), setting_of(edited.get(name), axis))
  }

  var effect = NetEffect {}
  effect.frames.reserve(edited.size)
  for name, after in edited {
    invariant every other: Text {
      if effect.frames.get(other) is some(found) {
        committed.get(other) == found.before and edited.get(other) == found.after
      } else {
        _rest.has(other)
          or not edited.has(other)
          or not committed.has(other)
          or committed.get(other) == edited.get(other)
      }
    }

    if committed.get(name) is some(before) {
      if before != after { effect.frames[name] = Difference { before, after } }
    } else {
      effect.added.push(name)
    }
  }

  effect
}

// Returns the frames that a session added to the cell.
pub fn Ledger.added_by(self, session: Size) -> [Text] {
  require 1 <= session <= @sessions.size

  @effects[session - 1].added
}

// Returns the first axis on which a value or a pair of limits that would go back isn't as the
// session left it.
fn Difference.first_conflict(self, now: Frame) -> Axis? {
  claim (result is none) == every axis: Axis { is_intact(setting_of(now, axis), @on(axis)) }
  claim if result is some(axis) { not is_intact(setting_of(now, axis), @on(axis)) }

  for axis in Axis.all {
    value = @after.offset.on(axis)
    limits = @after.limits.on(axis)
    if value != @before.offset.on(axis) and value != now.offset.on(axis) { return axis }
    if limits != @before.limits.on(axis) and limits != now.limits.on(axis) { return axis }
  }

  none
}

// A frame as a revert left it, and whether that changed each axis.
pub data Restored { frame: Frame, is_changed: [Bool; 6] }

// Values and limits go back together, so only the result has to be within limits.
fn Difference.reverted(self, now: Frame) -> Restored fails Breach {
  claim succeeds == every axis: Axis { fits(taken_back(setting_of(now, axis), @on(axis))) }
  claim if fails Breach(Breach { axis, value, low, high }) {
    not (low <= value <= high)
      and taken_back(setting_of(now, axis), @on(axis)) == Setting { value, low, high }
  }

  claim if succeeds {
    every axis: Axis {
      setting_of(result.frame, axis) == taken_back(setting_of(now, axis), @on(axis))
        and result.is_changed[Int(axis)] == (@on(axis) is not none)
    }
  }

  var offset = now.offset, limits = now.limits.value, is_changed = [false; 6]
  for axis in Axis.all {
    if @before.offset.on(axis) != @after.offset.on(axis) {
      offset.set(axis, @before.offset.on(axis))
      is_changed[Int(axis)] = true
    }

    if @before.limits.on(axis) != @after.limits.on(axis) {
      limits.set(axis, @before.limits.low.on(axis), @before.limits.high.on(axis))
      is_changed[Int(axis)] = true
    }
  }

  Restored { frame: Frame.new(offset, limits), is_changed }
}

// This is worded apart from `taken_back` and `is_intact`, so that a slip in those would show.
spec fn Shift.is_reverted_by(self, from: Setting, to: Setting) -> Bool {
  (if @before.value == @after.value {
    to.value == from.value
  } else {
    from.value == @after.value and to.value == @before.value
  })
    and if @before.limits() == @after.limits() {
      to.limits() == from.limits()
    } else {
      from.limits() == @after.limits() and to.limits() == @before.limits()
    }
}

spec fn Setting.limits(self) -> (Amount, Amount) { (@low, @high) }

// Why a revert is rejected. If several apply, it's the first of these.
pub type Obstacle =
  | not_committed
  | nothing_in(frame: Text)
  | nothing_to_revert
  | changed_since(frame: Text, axis: Axis)
  | out_of_limits(frame: Text, breach: Breach)

spec fn Ledger.is_obstacle(self, obstacle: Obstacle, wanted: Revert) -> Bool {
  (entries, session) = (@entries(), wanted.session)
  match obstacle {
    :not_committed => @sessions.get(session - 1)?.outcome is not some(:committed(_))
    :nothing_to_revert => every name: Text { not has_changes(entries, session, name) }
    :nothing_in(name) => wanted.covers(name) and not has_changes(entries, session, name)
    :changed_since(name, axis) => wanted.covers(name)
      and not is_intact(
        session_setting(entries, name, axis),
        shift_in(entries, session, name, axis),
      )
    :out_of_limits(name, Breach { axis, value, low, high }) => wanted.covers(name)
      and not (low <= value <= high)
      and taken_back(session_setting(entries, name, axis), shift_in(entries, session, name, axis))
        == Setting { value, low, high }
  }
}

// Returns the frames that a revert would change, by name. It changes nothing.
pub fn Ledger.preview_revert(self, wanted: Revert) -> Map<Text, Restored> fails Obstacle {
  require @is_open()

  spec entries = @entries()

  // It's only rejected for one of the reasons that the rule gives.
  claim succeeds == may_revert(entries, wanted)
  claim if fails Obstacle(obstacle) { @is_obstacle(obstacle, wanted) }

  // It has just the covered frames that the session changed, with those changes taken back.
  claim if succeeds {
    every name: Text, axis: Axis {
      shift = shift_in(entries, wanted.session, name, axis)
      if result.get(name) is some(restored) {
        wanted.covers(name)
          and setting_of(restored.frame, axis)
            == taken_back(session_setting(entries, name, axis), shift)
          and restored.is_changed[Int(axis)] == (shift is not none)
      } else {
        shift is none or not wanted.covers(name)
      }
    }
  }

  if @sessions.get(wanted.session - 1)?.outcome is not some(:committed(_)) {
    fail Obstacle.not_committed
  }

  differences = @effects[wanted.session - 1].frames
  prove every name: Text, axis: Axis {
    shift_in(entries, wanted.session, name, axis) == @effects[wanted.session - 1].on(name, axis)
  }

  prove every name: Text {
    has_changes(entries, wanted.session, name) == differences.has(name)
  } by {
    if differences.get(name) is some(found) { differs(found) }
  }

  names = covered(differences, wanted.names)
  for at, name in names {
    invariant every earlier in names[..at] {
      every axis: Axis {
        is_intact(
          session_setting(entries, earlier, axis),
          shift_in(entries, wanted.session, earlier, axis),
        )
      }
    }

    axis = differences[name].first_conflict(@known_frame(name)) else continue
    fail Obstacle.changed_since(name, axis)
  }

  var restored = Map<Text, Restored>()
  for at, name in names {
    invariant every other: Text { restored.has(other) == names[..at].has(other) }
    invariant every other, each in restored {
      every axis: Axis {
        shift = shift_in(entries, wanted.session, other, axis)
        setting_of(each.frame, axis) == taken_back(session_setting(entries, other, axis), shift)
          and each.is_changed[Int(axis)] == (shift is not none)
      }
    }

    restored[name] = differences[name].reverted(@known_frame(name)) catch Breach(breach) {
      fail Obstacle.out_of_limits(name, breach)
    }
  }

  restored
}

// Returns the frames that a revert covers, in the order that `show` has them.
fn covered(differences: Map<Text, Difference>, typed: [Text]) -> List<Text> fails Obstacle {
  claim succeeds
    == ((every name in typed { differences.has(name) })
      and any name: Text { differences.has(name) })
  claim if succeeds {
    every name: Text {
      result.has(name) == (differences.has(name) and (typed.size == 0 or typed.has(name)))
    }
  }

  if typed.first_where(name => not differences.has(name)) is some(name) {
    fail Obstacle.nothing_in(name)
  }

  if differences.is_empty() { fail Obstacle.nothing_to_revert }
  var names = if typed.is_empty() { differences.keys() } else { copy typed }
  names.sort()
  names
}

fn Ledger.known_frame(self, name: Str) -> Frame {
  claim @working_frame(name) == result

  @working_frame(name) else panic("a frame that was committed is never removed")
}

fn put_back(edit frames: Map<Text, Frame>, restored: Map<Text, Restored>) {
  claim every name: Text {
    frames.get(name) == (restored.get(name)?.frame else (old frames).get(name))
  }

  for name, each in restored { frames[name] = each.frame }
}

proof fn differs(difference: Difference) {
  claim any axis: Axis { difference.on(axis) is not none }

  if every axis: Axis { difference.on(axis) is none } {
    same_settings(difference.before, difference.after)
  }
}
