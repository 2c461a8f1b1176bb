// Takes back the open session's edits and reverts, latest first.
part of ledger

// What an edit or a revert replaced among the draft's frames. A frame is none if the draft didn't
// have it yet. A replay makes one of these for each edit, so that kind doesn't copy its name.
type Replaced = by_edit(step: Size, frame: Frame?) | by_revert(List<(Text, Frame?)>)

fn Replaced.by_name(self, steps: [Step]) -> Map<Text, Frame?> {
  match self {
    :by_edit(step, frame) => {
      :change(made, _) = steps[step].action else panic("that step is an edit")
      Map.of_pairs([(made.frame, frame)])
    }
    :by_revert(frames) => Map.of_pairs(frames)
  }
}

pub data NothingToUndo {}

// Returns the offset that an undo would give each frame that the undone line edited, or none for a
// frame that it added. It changes nothing.
pub fn Ledger.preview_undo(self) -> Map<Text, Offset?> fails NothingToUndo {
  draft = @draft else fail NothingToUndo {}
  latest = draft.standing.last() else fail NothingToUndo {}
  var offsets = Map<Text, Offset?>()
  for name, frame in latest.by_name(draft.steps) {
    offsets[name] = (frame else @frames.get(name))?.offset
  }

  offsets
}

fn Draft.undo(edit self) {
  latest = @standing.pop() else panic("an undo is previewed first")
  for name, was in latest.by_name(@steps) {
    if was is some(frame) { @frames[name] = frame } else { @frames.swap_remove(name) }
  }
}
