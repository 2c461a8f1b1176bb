// Takes back the open session's edits and reverts, latest first. Only the draft's stack decides
// which one is next. The undo's step then names it, for whoever reports on the session.
part of ledger

// An edit or a revert that hasn't been undone, by its position among the session's steps.
data Standing { step: Size, replaced: Replaced }

// What an edit or a revert replaced among the draft's frames. A frame is none if the draft didn't
// have it yet. A replay makes one of these for each edit, so that kind doesn't copy its name.
type Replaced = by_edit(Frame?) | by_revert(List<(Text, Frame?)>)

spec fn Standing.holds(self, steps: [Step], name: Str, frame: Frame?) -> Bool {
  match @replaced {
    :by_edit(kept) => @has(steps, name) and kept == frame
    :by_revert(frames) => any pair in frames { pair.0 == name and pair.1 == frame }
  }
}

spec fn Standing.has(self, steps: [Step], name: Str) -> Bool {
  match @replaced {
    :by_edit(_) =>
      @step < steps.size and steps[@step].action is :change(made, _) and made.frame == name
    :by_revert(frames) => any pair in frames { pair.0 == name }
  }
}

fn replaced_by(restored: Map<Text, Restored>, frames: Map<Text, Frame>) -> Replaced {
  claim result is :by_revert(pairs)
    and (every pair in pairs { restored.has(pair.0) and pair.1 == frames.get(pair.0) })
    and every name, _ in restored {
      any pair in pairs { pair.0 == name }
    }

  :by_revert(restored.map((name, _) => (name, frames.get(name))))
}

fn Standing.replaced_frames(self, steps: [Step]) -> Map<Text, Frame?> {
  claim every name: Text { result.has(name) == @has(steps, name) }
  claim every name, frame in result { @holds(steps, name, frame) }

  match @replaced {
    :by_edit(frame) => {
      :change(made, _) = steps[@step].action else panic("that step is an edit")
      Map.of_pairs([(made.frame, frame)])
    }
    :by_revert(frames) => Map.of_pairs(frames)
  }
}

// Puts the draft's next step on the stack.
fn Draft.keep_for_undo(edit self, take replaced: Replaced) {
  @standing.push(Standing { step: @steps.size, replaced })
}

// What an undo takes back.
pub data Undone {
  step: Size,                   // its position among the session's steps
  offsets: Map<Text, Offset?>,  // of each frame that it edited, or none for one that it added
}

pub data NothingToUndo {}

// Returns what an undo would take back, and the offsets that it would give. It changes nothing.
pub fn Ledger.preview_undo(self) -> Undone fails NothingToUndo {
  // It's only rejected if the open session has no edit or revert left.
  claim succeeds == @accepts(:undo)

  claim if succeeds {
    undo_point(@entries()) == ended_entries(@sessions).size + 1 + result.step
  }

  claim if succeeds {
    undo_point(@entries()) is some(at) and every name: Text, axis: Axis {
      earlier = session_setting(@entries()[..at], name, axis)
      if result.offsets.get(name) is some(offset) {
        offset?.on(axis) == earlier?.value
      } else {
        earlier == session_setting(@entries(), name, axis)
      }
    }
  }

  draft = @draft else fail NothingToUndo {}
  latest = draft.standing.last() else fail NothingToUndo {}
  var offsets = Map<Text, Offset?>()
  replaced = latest.replaced_frames(draft.steps)
  for name, frame in replaced { offsets[name] = (frame else @frames.get(name))?.offset }
  prove every name: Text { offsets.has(name) == replaced.has(name) }
  prove every name, frame in replaced { offsets[name] == (frame else @frames.get(name))?.offset }
  prove undo_point(@entries()) is some(at) and every name, frame in replaced {
    every axis: Axis {
      setting_of(frame else @frames.get(name), axis)
        == session_setting(@entries()[..at], name, axis)
    }
  }

  Undone { step: latest.step, offsets }
}

fn Draft.undo(edit self) {
  claim identical(self, Draft { ..old self, frames: @frames, standing: @standing })
  claim @standing.size == (old @standing).size - 1
  claim identical(@standing[..], (old @standing)[..@standing.size])
  claim every name: Text {
    latest = (old @standing)[@standing.size]
    if latest.has(@steps, name) {
      latest.holds(@steps, name, @frames.get(name))
    } else {
      @frames.get(name) == (old @frames).get(name)
    }
  }

  latest = @standing.pop() else panic("an undo is previewed first")
  for name, was in latest.replaced_frames(@steps) {
    if was is some(frame) { @frames[name] = frame } else { @frames.swap_remove(name) }
  }
}

// Each undo names the step that it takes back. A session's entries have its begin before its steps.
spec fn names_undone_steps(technician: Text, began: Moment, steps: [Step]) -> Bool {
  every at in 0..steps.size {
    if steps[at].action is :undo(undone) {
      undone.step < at
        and undo_point(session_entries(technician, began, steps[..at])) == undone.step + 1
    }
  }
}

// Returns the positions of the session's edits and reverts that weren't undone, in order.
pub fn Session.standing_steps(self) -> List<Size> {
  claim @keeps(result)

  // Nothing stands between an undo and the step that it took back, so this skips all of that.
  var standing = List<Size>(), count = @steps.size
  while count > 0 {
    invariant 0 <= count <= @steps.size
    invariant every at in standing { at < @steps.size }
    invariant @kept(@steps.size).size == @kept(count).size + standing.size
    invariant @kept(@steps.size)[..@kept(count).size] == @kept(count)
    invariant every index, at in standing {
      @kept(@steps.size)[@kept(@steps.size).size - 1 - index] == @entry(at)
    }

    proof kept_before(self, count)
    if @steps[count - 1].action is :undo(undone) {
      count = undone.step
    } else {
      count -= 1
      standing.push(count)
    }
  }

  standing.reverse()
  standing
}

// These steps are the ones left once undone lines are taken out.
spec fn Session.keeps(self, positions: [Size]) -> Bool {
  kept = @kept(@steps.size)
  kept.size == positions.size + 1
    and every index, at in positions { at < @steps.size and kept[index + 1] == @entry(at) }
}

// The session's begin, and what's left of its first `count` steps without the undone lines.
spec fn Session.kept(self, count: Int) -> [Entry] {
  without_undone(session_entries(@technician, @began, @steps[..count]))
}

spec fn Session.entry(self, at: Int) -> Entry {
  Entry { at: @steps[at].at, event: event_of(@steps[at].action) }
}

// Each of these leads back to just before its line, from just before the next one that stands.
// `begun` is the position of the session's begin among the entries.
spec fn rewinds(
  standing: [Standing],
  steps: [Step],
  committed: Map<Text, Frame>,
  entries: [Entry],
  begun: Int,
) -> Bool {
  latest = standing.last() else return undo_point(entries) is none
  at = undo_point(entries) else return false
  at == begun + 1 + latest.step
    and latest.leads_back(steps, committed, entries, entries[..at])
    and rewinds(standing[..standing.size - 1], steps, committed, entries[..at], begun)
}

spec fn Standing.leads_back(
  self,
  steps: [Step],
  committed: Map<Text, Frame>,
  from: [Entry],
  to: [Entry],
) -> Bool {
  @step < steps.size
    and (every name: Text, frame: Frame?, axis: Axis {
      if @holds(steps, name, frame) {
        setting_of(frame else committed.get(name), axis) == session_setting(to, name, axis)
      }
    })
    and every name: Text, axis: Axis {
      @has(steps, name) or session_setting(from, name, axis) == session_setting(to, name, axis)
    }
}
