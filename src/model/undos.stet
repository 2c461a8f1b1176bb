// Takes back the open session's edits and reverts, latest first.
part of ledger

// What an edit or a revert replaced among the draft's frames. A frame is none if the draft didn't
// have it yet. A replay makes one of these for each edit, so that kind doesn't copy its name.
type Replaced = by_edit(step: Size, frame: Frame?) | by_revert(List<(Text, Frame?)>)

spec fn Replaced.holds(self, steps: [Step], name: Str, frame: Frame?) -> Bool {
  match self {
    :by_edit(_, kept) => @has(steps, name) and kept == frame
    :by_revert(frames) => any pair in frames { pair.0 == name and pair.1 == frame }
  }
}

spec fn Replaced.has(self, steps: [Step], name: Str) -> Bool {
  match self {
    :by_edit(step, _) =>
      step < steps.size and steps[step].action is :change(made, _) and made.frame == name
    :by_revert(frames) => any pair in frames { pair.0 == name }
  }
}

fn replaced_by(restored: Map<Text, Restored>, frames: Map<Text, Frame>) -> Replaced {
  claim result is :by_revert(pairs)
    and (every pair in pairs { restored.has(pair.0) and pair.1 == frames.get(pair.0) })
    and every name, _ in restored {
      any pair in pairs { pair.0 == name }
    }

  :by_revert(restored.map((name, _) => (name, frames.get(name))))
}

fn Replaced.by_name(self, steps: [Step]) -> Map<Text, Frame?> {
  claim every name: Text { result.has(name) == @has(steps, name) }
  claim every name, frame in result { @holds(steps, name, frame) }

  match self {
    :by_edit(step, frame) => {
      :change(made, _) = steps[step].action else panic("that step is an edit")
      Map.of_pairs([(made.frame, frame)])
    }
    :by_revert(frames) => Map.of_pairs(frames)
  }
}

pub data NothingToUndo {}

// Returns the offset that an undo would give each frame that the undone line edited, or none for a
// frame that it added. It changes nothing.
pub fn Ledger.preview_undo(self) -> Map<Text, Offset?> fails NothingToUndo {
  // It's only rejected if the open session has no edit or revert left.
  claim succeeds == @accepts(:undo)

  claim if succeeds {
    undo_point(@entries()) is some(at) and every name: Text, axis: Axis {
      earlier = session_setting(@entries()[..at], name, axis)
      if result.get(name) is some(offset) {
        offset?.on(axis) == earlier?.value
      } else {
        earlier == session_setting(@entries(), name, axis)
      }
    }
  }

  draft = @draft else fail NothingToUndo {}
  latest = draft.standing.last() else fail NothingToUndo {}
  var offsets = Map<Text, Offset?>()
  replaced = latest.by_name(draft.steps)
  for name, frame in replaced { offsets[name] = (frame else @frames.get(name))?.offset }
  prove every name: Text { offsets.has(name) == replaced.has(name) }
  prove every name, frame in replaced { offsets[name] == (frame else @frames.get(name))?.offset }
  prove undo_point(@entries()) is some(at) and every name, frame in replaced {
    every axis: Axis {
      setting_of(frame else @frames.get(name), axis)
        == session_setting(@entries()[..at], name, axis)
    }
  }

  offsets
}

fn Draft.undo(edit self) {
  claim identical(self, Draft { ..old self, frames: @frames, standing: @standing })
  claim @standing.size == (old @standing).size - 1
  claim identical(@standing[..], (old @standing)[..@standing.size])
  claim every name: Text {
    latest = (old @standing)[@standing.size]
    if latest.has(@steps, name) {
      latest.holds(@steps, name, @frames.get(name))
    } else {
      @frames.get(name) == (old @frames).get(name)
    }
  }

  latest = @standing.pop() else panic("an undo is previewed first")
  for name, was in latest.by_name(@steps) {
    if was is some(frame) { @frames[name] = frame } else { @frames.swap_remove(name) }
  }
}

// Returns the positions of the session's edits and reverts that weren't undone, in order.
pub fn Session.standing_steps(self) -> List<Size> {
  claim @keeps(result, @steps.size)

  var standing = List<Size>()
  for at, step in @steps {
    invariant @keeps(standing, at)

    if step.action is :undo(_) {
      _ = standing.pop() else panic("an undo has a line to take back")
    } else {
      standing.push(at)
    }
  }

  standing
}

// Of the session's first `count` steps, these are the ones left once undone lines are taken out.
spec fn Session.keeps(self, positions: [Size], count: Int) -> Bool {
  kept = without_undone(session_entries(@technician, @began, @steps[..count]))
  kept.size == positions.size + 1 and every index, at in positions {
    at < count
      and kept[index + 1] == Entry { at: @steps[at].at, event: event_of(@steps[at].action) }
  }
}

// Each of these leads back to just before its line, from just before the next one that stands.
spec fn rewinds(
  standing: [Replaced],
  steps: [Step],
  committed: Map<Text, Frame>,
  entries: [Entry],
) -> Bool {
  latest = standing.last() else return undo_point(entries) is none
  at = undo_point(entries) else return false
  latest.leads_back(steps, committed, entries, entries[..at])
    and rewinds(standing[..standing.size - 1], steps, committed, entries[..at])
}

spec fn Replaced.leads_back(
  self,
  steps: [Step],
  committed: Map<Text, Frame>,
  from: [Entry],
  to: [Entry],
) -> Bool {
  (if self is :by_edit(step, _) { step < steps.size })
    and (every name: Text, frame: Frame?, axis: Axis {
      if @holds(steps, name, frame) {
        setting_of(frame else committed.get(name), axis) == session_setting(to, name, axis)
      }
    })
    and every name: Text, axis: Axis {
      @has(steps, name) or session_setting(from, name, axis) == session_setting(to, name, axis)
    }
}
