// What a journal means, worked out from its entries alone. Only claims use this.
part of ledger

// The journal that this history stands for: each session's begin, its edits, and then its commit or
// cancel if it had one.
pub spec fn Ledger.entries(self) -> [Entry] { entries_of(@sessions, @draft) }

spec fn entries_of(sessions: [Session], open: Draft?) -> [Entry] {
  draft = open else return ended_entries(sessions)
  ended_entries(sessions) + session_entries(draft.technician, draft.began, draft.steps)
}

spec fn ended_entries(sessions: [Session]) -> [Entry] {
  last = sessions.last() else return []
  ended_entries(sessions[..sessions.size - 1])
    + session_entries(last.technician, last.began, last.steps)
    + ending_entries(last.outcome)
}

spec fn session_entries(technician: Text, began: Moment, steps: [Step]) -> [Entry] {
  claim result.size == steps.size + 1 and result[0].event is :begin(_)

  last = steps.last() else return [Entry { at: began, event: :begin(technician) }]
  session_entries(technician, began, steps[..steps.size - 1])
    + [Entry { at: last.at, event: event_of(last.action) }]
}

spec fn event_of(action: Action) -> Event {
  match action {
    :change(made, _) => :change(made)
    :revert(made, _) => :revert(made)
    :undo(_) => :undo
  }
}

spec fn ending_entries(outcome: Outcome) -> [Entry] {
  match outcome {
    :committed(at) => [Entry { at, event: :commit }]
    :canceled(at) => [Entry { at, event: :cancel }]
    :unfinished => []
  }
}

// One axis of a frame.
pub spec data Setting { value: Amount, low: Amount, high: Amount }

pub spec fn setting_of(frame: Frame?, axis: Axis) -> Setting? {
  known = try frame
  Setting {
    value: known.offset.on(axis),
    low: known.limits.low.on(axis),
    high: known.limits.high.on(axis),
  }
}

// What a change asks an axis to become, or none if there's no such frame, or one to add exists.
spec fn asked(before: Setting?, change: Change, axis: Axis) -> Setting? {
  match (before, change) {
    (none, :add(offset, limits)) => Setting {
      value: offset.on(axis),
      low: limits.low.on(axis),
      high: limits.high.on(axis),
    }
    (some(known), :jog(correction)) => Setting { ..known, value: known.value + correction.on(axis) }
    (some(known), :limit(named, low, high)) => if named == axis {
      Setting { ..known, low, high }
    } else {
      known
    }
    else => none
  }
}

// An axis just before a session, and at its commit.
pub spec data Shift { before: Setting, after: Setting }

spec fn shift_between(before: Setting?, after: Setting?) -> Shift? {
  if before == after { none } else { Shift { before: try before, after: try after } }
}

spec fn sessions_begun(entries: [Entry]) -> Int { entries.count(entry => entry.event is :begin(_)) }

// How a session changed an axis, or none if it didn't, it added the frame or it isn't committed.
pub spec fn shift_in(entries: [Entry], session: Int, name: Str, axis: Axis) -> Shift? {
  if entries.size == 0 { return none }
  (earlier, last) = (entries[..entries.size - 1], entries[entries.size - 1])
  if last.event is :commit and sessions_begun(earlier) == session {
    shift_between(committed_setting(earlier, name, axis), session_setting(earlier, name, axis))
  } else {
    shift_in(earlier, session, name, axis)
  }
}

spec fn Shift.has_value(self) -> Bool { @before.value != @after.value }
spec fn Shift.has_limits(self) -> Bool { @before.low != @after.low or @before.high != @after.high }

// What an axis becomes if a shift is taken back.
pub spec fn taken_back(now: Setting?, shift: Shift?) -> Setting? {
  known = try now
  made = shift else return known
  Setting {
    value: if made.has_value() { made.before.value } else { known.value },
    low: if made.has_limits() { made.before.low } else { known.low },
    high: if made.has_limits() { made.before.high } else { known.high },
  }
}

// Whatever a shift changed is still as the shift left it.
spec fn is_intact(now: Setting?, shift: Shift?) -> Bool {
  made = shift else return true
  known = now else return false
  (not made.has_value() or known.value == made.after.value)
    and (not made.has_limits() or (known.low == made.after.low and known.high == made.after.high))
}

spec fn fits(setting: Setting?) -> Bool {
  if setting is some(known) { known.low <= known.value <= known.high }
}

pub spec fn Revert.covers(self, name: Str) -> Bool {
  @names.size == 0 or any typed in @names { typed == name }
}

spec fn has_changes(entries: [Entry], session: Int, name: Str) -> Bool {
  any axis: Axis { shift_in(entries, session, name, axis) is not none }
}

spec fn may_revert(entries: [Entry], wanted: Revert) -> Bool {
  opaque
  (every name in wanted.names { has_changes(entries, wanted.session, name) })
    and (any name: Text { has_changes(entries, wanted.session, name) })
    and every name: Text, axis: Axis {
      now = session_setting(entries, name, axis)
      shift = shift_in(entries, wanted.session, name, axis)
      if wanted.covers(name) { is_intact(now, shift) and fits(taken_back(now, shift)) }
    }
}

// An axis as the journal's last commit left it.
pub spec fn committed_setting(entries: [Entry], name: Str, axis: Axis) -> Setting? {
  if entries.size == 0 { return none }
  (earlier, last) = (entries[..entries.size - 1], entries[entries.size - 1])
  if last.event is :commit {
    session_setting(earlier, name, axis)
  } else {
    committed_setting(earlier, name, axis)
  }
}

// The position of the last session's latest edit or revert that hasn't been undone.
pub spec fn undo_point(entries: [Entry]) -> Int? {
  claim if result is some(at) { 0 <= at < entries.size }

  if entries.size == 0 { return none }
  (earlier, last) = (entries[..entries.size - 1], entries[entries.size - 1])
  match last.event {
    :change(_) | :revert(_) => earlier.size
    :undo => undo_point(entries[..try undo_point(earlier)])
    :begin(_) | :commit | :cancel => none
  }
}

// An axis as the journal's last session has it.
spec fn session_setting(entries: [Entry], name: Str, axis: Axis) -> Setting? {
  if entries.size == 0 { return none }
  (earlier, last) = (entries[..entries.size - 1], entries[entries.size - 1])
  before = session_setting(earlier, name, axis)
  match last.event {
    :change(made) if made.frame == name => asked(before, made.change, axis)
    :revert(made) if made.covers(name) =>
      taken_back(before, shift_in(earlier, made.session, name, axis))
    :undo if undo_point(earlier) is some(at) => session_setting(entries[..at], name, axis)
    :change(_) | :revert(_) | :undo => before
    :begin(_) | :commit | :cancel => committed_setting(earlier, name, axis)
  }
}

pub spec fn ends_in_session(entries: [Entry]) -> Bool {
  entries.size > 0
    and entries[entries.size - 1].event is :begin(_) | :change(_) | :revert(_) | :undo
}

pub spec fn may_follow(entries: [Entry], event: Event) -> Bool {
  match event {
    :begin(_) => true
    :commit | :cancel => ends_in_session(entries)
    :revert(made) => ends_in_session(entries) and may_revert(entries, made)
    :undo => ends_in_session(entries) and undo_point(entries) is not none
    :change(made) => ends_in_session(entries) and every axis: Axis {
      asked(session_setting(entries, made.frame, axis), made.change, axis) is some(after)
        and after.low <= after.value <= after.high
    }
  }
}

pub spec fn Ledger.accepts(self, event: Event) -> Bool {
  event is :begin(_) or (@is_open() and may_follow(@entries(), event))
}

// A replay accepts every entry.
pub spec fn is_replayable(entries: [Entry]) -> Bool {
  if entries.size == 0 { return true }
  (earlier, last) = (entries[..entries.size - 1], entries[entries.size - 1])
  is_replayable(earlier) and may_follow(earlier, last.event)
}

// A replay never refuses an entry that a session accepted.
pub proof fn replay_accepts(live: Ledger, replayed: Ledger) {
  spec count = replayed.entries().size

  require count < live.entries().size, replayed.entries() == live.entries()[..count]
  require replayed.is_open() == ends_in_session(replayed.entries())

  claim replayed.accepts(live.entries()[count].event)

  each_may_follow(live.entries(), count)
}

// A replay gives exactly the frames that were in memory at the last commit, limits included,
// whatever was journaled after it.
pub proof fn replay_gives_last_commit(at_commit: Ledger, replayed: Ledger, name: Text) {
  spec count = at_commit.entries().size

  require count <= replayed.entries().size, replayed.entries()[..count] == at_commit.entries()
  require every at in count..replayed.entries().size { replayed.entries()[at].event is not :commit }

  claim replayed.frames.get(name) == at_commit.frames.get(name)

  prove every axis: Axis {
    setting_of(replayed.frames.get(name), axis) == setting_of(at_commit.frames.get(name), axis)
  } by {
    only_commits_count(replayed.entries(), count, name, axis)
  }

  same_settings(replayed.frames.get(name), at_commit.frames.get(name))
}

proof fn each_may_follow(entries: [Entry], at: Int) {
  require is_replayable(entries), 0 <= at < entries.size
  claim may_follow(entries[..at], entries[at].event)
}

proof fn only_commits_count(entries: [Entry], count: Int, name: Str, axis: Axis) {
  require 0 <= count <= entries.size
  require every at in count..entries.size { entries[at].event is not :commit }
  claim committed_setting(entries, name, axis) == committed_setting(entries[..count], name, axis)
}

proof fn same_settings(a: Frame?, b: Frame?) {
  require every axis: Axis { setting_of(a, axis) == setting_of(b, axis) }
  claim a == b
}

// What one more entry does.
proof fn one_more(entries: [Entry], entry: Entry) {
  spec longer = entries + [entry]
  claim is_replayable(longer) == (is_replayable(entries) and may_follow(entries, entry.event))
  claim sessions_begun(longer)
    == sessions_begun(entries) + if entry.event is :begin(_) { 1 } else { 0 }
  claim every session: Int, name: Text, axis: Axis {
    shift_in(longer, session, name, axis)
      == if entry.event is :commit and sessions_begun(entries) == session {
        shift_between(committed_setting(entries, name, axis), session_setting(entries, name, axis))
      } else {
        shift_in(entries, session, name, axis)
      }
  }

  claim ends_in_session(longer) == (entry.event is :begin(_) | :change(_) | :revert(_) | :undo)
  claim every name: Text, axis: Axis {
    committed_setting(longer, name, axis)
      == if entry.event is :commit {
        session_setting(entries, name, axis)
      } else {
        committed_setting(entries, name, axis)
      }
  }

  claim every name: Text, axis: Axis {
    session_setting(longer, name, axis)
      == if entry.event is :change(made) {
        if made.frame == name {
          asked(session_setting(entries, name, axis), made.change, axis)
        } else {
          session_setting(entries, name, axis)
        }
      } else if entry.event is :revert(made) {
        if made.covers(name) {
          taken_back(
            session_setting(entries, name, axis),
            shift_in(entries, made.session, name, axis),
          )
        } else {
          session_setting(entries, name, axis)
        }
      } else if entry.event is :undo {
        session_setting(entries[..undo_point(entries) else entries.size], name, axis)
      } else {
        committed_setting(entries, name, axis)
      }
  }

  claim undo_point(longer) == match entry.event {
    :change(_) | :revert(_) => some(entries.size)
    :undo => if undo_point(entries) is some(at) { undo_point(entries[..at]) } else { none }
    else => none
  }
}
