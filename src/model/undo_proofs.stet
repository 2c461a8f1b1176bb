// The proofs about undos: that undone lines leave no trace in the frames, and that a session keeps
// what it needs to take each line back. Only claims use this.
part of ledger

// The journal as it would be had the undone lines, and their undos, never been typed. This is
// worded apart from `undo_point`, so that a slip in that would show.
pub spec fn without_undone(entries: [Entry]) -> [Entry] {
  if entries.size == 0 { return [] }
  (kept, last) = (without_undone(entries[..entries.size - 1]), entries[entries.size - 1])
  if last.event is :undo { kept[..max(kept.size - 1, 0)] } else { kept + [last] }
}

// A cell whose sessions had undos can't be told from one where those lines were never typed.
pub proof fn undone_lines_leave_no_trace(actual: Ledger, tidy: Ledger, name: Text, wanted: Revert) {
  require tidy.entries() == without_undone(actual.entries())

  // That's so of what `show` reads, and of what `compare` finds at the end of the latest session.
  claim actual.frames.get(name) == tidy.frames.get(name)
  claim actual.offsets_after(actual.sessions.size).get(name)
    == tidy.offsets_after(tidy.sessions.size).get(name)

  // It's so of the open session's frames.
  claim if actual.is_open() and tidy.is_open() {
    actual.working_frame(name) == tidy.working_frame(name)
  }

  // A revert is accepted in both or in neither, and has the same changes to take back.
  claim may_follow(actual.entries(), :revert(wanted)) == may_follow(tidy.entries(), :revert(wanted))
  claim every axis: Axis {
    shift_in(actual.entries(), wanted.session, name, axis)
      == shift_in(tidy.entries(), wanted.session, name, axis)
  }

  means_the_same(actual.entries())
  same_events_follow(actual.entries(), tidy.entries(), :revert(wanted))
  same_settings(actual.frames.get(name), tidy.frames.get(name))
  if actual.is_open() and tidy.is_open() {
    same_settings(actual.working_frame(name), tidy.working_frame(name))
  }
}

// There always is such a cell: each line that stands would have been accepted without the others.
pub proof fn standing_lines_are_accepted(entries: [Entry]) {
  require is_replayable(entries)
  claim is_replayable(without_undone(entries))

  means_the_same(entries)
}

spec fn has_same_past(a: [Entry], b: [Entry]) -> Bool {
  sessions_begun(a) == sessions_begun(b)
    and ends_in_session(a) == ends_in_session(b)
    and (every name: Text, axis: Axis {
      committed_setting(a, name, axis) == committed_setting(b, name, axis)
    })
    and every session: Int, name: Text, axis: Axis {
      shift_in(a, session, name, axis) == shift_in(b, session, name, axis)
    }
}

spec fn has_same_meaning(a: [Entry], b: [Entry]) -> Bool {
  has_same_past(a, b) and every name: Text, axis: Axis {
    session_setting(a, name, axis) == session_setting(b, name, axis)
  }
}

proof fn same_events_follow(a: [Entry], b: [Entry], event: Event) {
  require has_same_meaning(a, b), event is not :undo
  claim may_follow(a, event) == may_follow(b, event)

  if event is :revert(made) {
    prove every name: Text {
      has_changes(a, made.session, name) == has_changes(b, made.session, name)
    }

    prove may_revert(a, made) == may_revert(b, made) by {
      unfold may_revert(a, made) 1
      unfold may_revert(b, made) 1
    }
  }
}

proof fn prefix_is_replayable(entries: [Entry], count: Int) {
  require is_replayable(entries), 0 <= count <= entries.size
  claim is_replayable(entries[..count])
}

// The line that an undo would take back is the last one that's kept, and is in the same session.
proof fn undo_point_is_last_kept(entries: [Entry]) {
  claim if undo_point(entries) is some(at) {
    without_undone(entries) == without_undone(entries[..at]) + [entries[at]]
      and if is_replayable(entries) { has_same_past(entries, entries[..at]) }
  }

  decreases entries.size

  if entries.size > 0 {
    (earlier, last) = (entries[..entries.size - 1], entries[entries.size - 1])
    prove entries == earlier + [last]
    one_more(earlier, last)
    if last.event is :undo and undo_point(earlier) is some(at) {
      prove earlier[..at] == entries[..at]
      undo_point_is_last_kept(earlier)
      if is_replayable(entries) { prefix_is_replayable(entries, at) }
      undo_point_is_last_kept(entries[..at])
      prove without_undone(entries) == without_undone(entries[..at])
      if undo_point(entries[..at]) is some(next) { prove entries[..at][..next] == entries[..next] }
    }
  }
}

proof fn means_the_same(entries: [Entry]) {
  require is_replayable(entries)
  claim has_same_meaning(entries, without_undone(entries))
  claim is_replayable(without_undone(entries))
  decreases entries.size

  if entries.size > 0 {
    (earlier, last) = (entries[..entries.size - 1], entries[entries.size - 1])
    prove entries == earlier + [last]
    one_more(earlier, last)
    if last.event is not :undo {
      means_the_same(earlier)
      same_events_follow(earlier, without_undone(earlier), last.event)
      one_more(without_undone(earlier), last)
      prove without_undone(entries) == without_undone(earlier) + [last]
    } else if undo_point(earlier) is some(at) {
      undo_point_is_last_kept(earlier)
      prefix_is_replayable(earlier, at)
      means_the_same(earlier[..at])
      prove without_undone(entries) == without_undone(earlier[..at])
    }
  }
}

proof fn rewinds_longer(
  standing: [Standing],
  steps: [Step],
  longer: [Step],
  committed: Map<Text, Frame>,
  entries: [Entry],
  begun: Int,
) {
  require rewinds(standing, steps, committed, entries, begun)
  require steps.size <= longer.size, identical(longer[..steps.size], steps)
  claim rewinds(standing, longer, committed, entries, begun)

  if standing.size > 0 and undo_point(entries) is some(at) {
    rewinds_longer(standing[..standing.size - 1], steps, longer, committed, entries[..at], begun)
  }
}

proof fn rewinds_edit(
  from: Draft,
  to: Draft,
  committed: Map<Text, Frame>,
  entries: [Entry],
  entry: Entry,
  begun: Int,
) {
  require rewinds(from.standing, from.steps, committed, entries, begun)
  require entry.event is :change(_) | :revert(_)
  require from.steps.size <= to.steps.size, identical(to.steps[..from.steps.size], from.steps[..])
  require to.standing.size == from.standing.size + 1
  require identical(to.standing[..from.standing.size], from.standing[..])
  require entries.size == begun + 1 + to.standing[from.standing.size].step
  require to.standing[from.standing.size].leads_back(
    to.steps,
    committed,
    entries + [entry],
    entries,
  )
  claim rewinds(to.standing, to.steps, committed, entries + [entry], begun)

  rewinds_longer(from.standing, from.steps, to.steps, committed, entries, begun)
  prove (entries + [entry])[..entries.size] == entries
}

proof fn rewinds_undo(
  from: Draft,
  to: Draft,
  committed: Map<Text, Frame>,
  entries: [Entry],
  entry: Entry,
  begun: Int,
) {
  require rewinds(from.standing, from.steps, committed, entries, begun)
  require entry.event is :undo
  require from.steps.size <= to.steps.size, identical(to.steps[..from.steps.size], from.steps[..])
  require to.standing.size == from.standing.size - 1
  require identical(from.standing[..to.standing.size], to.standing[..])
  claim rewinds(to.standing, to.steps, committed, entries + [entry], begun)

  one_more(entries, entry)
  if undo_point(entries) is some(at) {
    rewinds_longer(to.standing, from.steps, to.steps, committed, entries[..at], begun)
    if undo_point(entries[..at]) is some(next) {
      prove (entries + [entry])[..next] == entries[..at][..next]
    }
  }
}

// What came before a session makes no difference to which of its lines an undo takes back.
proof fn undo_point_is_local(earlier: [Entry], session: [Entry]) {
  require session.size > 0, session[0].event is :begin(_)
  claim if undo_point(session) is some(at) {
    at > 0 and undo_point(earlier + session) == earlier.size + at
  } else {
    undo_point(earlier + session) is none
  }

  decreases session.size

  if session.size > 1 {
    rest = session[..session.size - 1]
    prove (earlier + session)[..earlier.size + rest.size] == earlier + rest
    undo_point_is_local(earlier, rest)
    if undo_point(rest) is some(at) {
      prove (earlier + session)[..earlier.size + at] == earlier + session[..at]
      undo_point_is_local(earlier, session[..at])
    }
  }
}

proof fn names_one_more(technician: Text, began: Moment, steps: [Step], longer: [Step]) {
  require names_undone_steps(technician, began, steps)
  require longer.size == steps.size + 1, identical(longer[..steps.size], steps)
  require if longer[steps.size].action is :undo(undone) {
    undo_point(session_entries(technician, began, steps)) == undone.step + 1
  }

  claim names_undone_steps(technician, began, longer)

  prove every at in 0..steps.size { identical(longer[..at], steps[..at]) }
}

// An undo leaves what was kept just before the step that it names. Any other step is kept.
proof fn kept_before(session: Session, count: Int) {
  require 1 <= count <= session.steps.size
  claim session.kept(count)
    == if session.steps[count - 1].action is :undo(undone) {
      session.kept(undone.step)
    } else {
      session.kept(count - 1) + [session.entry(count - 1)]
    }

  steps = session.steps[..count - 1]
  earlier = session_entries(session.technician, session.began, steps)
  prove identical(session.steps[..count][..count - 1], steps)
  prove session_entries(session.technician, session.began, session.steps[..count])
    == earlier + [session.entry(count - 1)]
  if session.steps[count - 1].action is :undo(undone) {
    undo_point_is_last_kept(earlier)
    first_entries(session.technician, session.began, steps, undone.step)
    prove identical(steps[..undone.step], session.steps[..undone.step])
  }
}

proof fn first_entries(technician: Text, began: Moment, steps: [Step], count: Int) {
  require 0 <= count <= steps.size
  claim session_entries(technician, began, steps)[..count + 1]
    == session_entries(technician, began, steps[..count])
}
