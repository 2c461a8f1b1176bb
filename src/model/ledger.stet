// The cell's state in memory. It changes only by applying entries, both while a technician works
// and when the journal is replayed, so the two can't disagree.
pub module

part meaning, reverts, undo_proofs, undos

import bytes { Bytes }
import ./frames { Amount, Axis, Breach, Component, Frame, Limits, Offset }

pub type Change =
  | add(offset: Offset, limits: Limits)
  | jog(correction: Offset)
  | limit(axis: Axis, low: Component, high: Component)

pub data Edit { frame: Text, change: Change }

// Takes back a session's changes to the frames with these names, or to all if there are none.
pub data Revert { session: Size, names: List<Text> }

pub type Event = begin(technician: Text) | change(Edit) | commit | cancel | revert(Revert) | undo

// One record of the journal.
pub data Entry { at: Moment, event: Event }
pub Entry is Bytes { is_saved = true }

// An entry reads back as it was written.
claim every entry: Entry { bytes.try_decode<Entry>(bytes.encode(entry)) == entry }

pub type Refusal = no_session | unknown_frame | name_taken | out_of_limits(Breach)

// An edit, a revert or an undo that was accepted, with what it gave its frames. A journal can have
// millions, so it's unique: a reader has to borrow a step or a session, and can't copy one.
pub unique type Action =
  | change(made: Edit, offset: Offset)
  | revert(made: Revert, restored: Map<Text, Restored>)
  | undo(Undone)

pub data Step { at: Moment, action: Action }

// Returns the offset that the step gave this frame, if it edited it and didn't remove it.
pub fn Step.offset_of(self, name: Str) -> Offset? {
  match @action {
    :change(made, offset) => if made.frame == name { offset } else { none }
    :revert(_, restored) => restored.get(name)?.frame.offset
    :undo(undone) => try undone.offsets.get(name)
  }
}

pub fn Step.edits(self, name: Str) -> Bool {
  claim result == match @action {
    :change(made, _) => made.frame == name
    :revert(_, restored) => restored.has(name)
    :undo(undone) => undone.offsets.has(name)
  }

  if @action is :undo(undone) { undone.offsets.has(name) } else { @offset_of(name) is not none }
}

pub type Outcome = committed(at: Moment) | canceled(at: Moment) | unfinished

pub type Session {
  pub readonly technician: Text,
  pub readonly began: Moment,
  pub readonly steps: List<Step>,
  pub readonly outcome: Outcome,
}
  claim names_undone_steps(@technician, @began, @steps)

// The open session. The frames that it has changed are kept apart until it commits.
data Draft {
  technician: Text,
  began: Moment,
  steps: List<Step> = [],
  frames: Map<Text, Frame> = Map(),
  standing: List<Standing> = [],  // the edits and reverts that haven't been undone, oldest first
}

pub type Ledger {
  pub readonly frames: Map<Text, Frame> = Map(),  // as the last commit left them
  pub readonly sessions: List<Session> = [],      // those that have ended, oldest first
  effects: List<NetEffect> = [],                  // what each of those changed
  draft: Draft? = none,
}
  // The offsets are those that the committed sessions recorded, each to its last step, and owe
  // nothing to any other session.
  claim every name: Text { offset_in(@frames, name) == last_committed(@sessions, name) }
  claim if @draft is some(draft) {
    every name: Text {
      (draft.frames.get(name) else @frames.get(name))?.offset
        == last_recorded(draft.steps, name, offset_in(@frames, name))
    }
  }

  // The frames, limits included, follow from the entries alone, and so does a session's work.
  claim every name: Text, axis: Axis {
    setting_of(@frames.get(name), axis)
      == committed_setting(entries_of(@sessions, @draft), name, axis)
  }

  claim if @draft is some(draft) {
    every name: Text, axis: Axis {
      setting_of(draft.frames.get(name) else @frames.get(name), axis)
        == session_setting(entries_of(@sessions, @draft), name, axis)
    }
  }

  claim if @draft is not none { ends_in_session(entries_of(@sessions, @draft)) }
  claim is_replayable(entries_of(@sessions, @draft))

  // What's kept for undos leads back through the session's lines that still stand, and no further.
  claim if @draft is some(draft) {
    begun = ended_entries(@sessions).size
    rewinds(draft.standing, draft.steps, @frames, entries_of(@sessions, @draft), begun)
  }

  claim if @draft is some(draft) {
    names_undone_steps(draft.technician, draft.began, draft.steps)
  }

  // The effects that are kept for reverts are those that the entries give.
  claim @effects.size == @sessions.size
  claim sessions_begun(entries_of(@sessions, @draft))
    == @sessions.size + if @draft is none { 0 } else { 1 }
  claim every session: Int, name: Text, axis: Axis {
    kept_shift(@effects, session, name, axis)
      == shift_in(entries_of(@sessions, @draft), session, name, axis)
  }

  claim every at in 0..@sessions.size {
    @sessions[at].outcome is :committed(_) or @effects[at].frames.is_empty()
  }

spec fn offset_in(frames: Map<Text, Frame>, name: Str) -> Offset? { frames.get(name)?.offset }

// A frame's offset after these steps, given the one that it had before them.
spec fn last_recorded(steps: [Step], name: Str, before: Offset?) -> Offset? {
  last = steps.last() else return before
  if last.edits(name) {
    last.offset_of(name)
  } else {
    last_recorded(steps[..steps.size - 1], name, before)
  }
}

spec fn last_committed(sessions: [Session], name: Str) -> Offset? {
  last = try sessions.last()
  before = last_committed(sessions[..sessions.size - 1], name)
  if last.outcome is :committed(_) { last_recorded(last.steps, name, before) } else { before }
}

pub fn Ledger.new() -> Ledger {
  claim result.frames.is_empty() and not result.is_open() and result.entries().is_empty()

  Ledger {}
}

pub fn Ledger.is_open(self) -> Bool { @draft is not none }

// Returns the number of the last session that committed, or 0 if none has.
pub fn Ledger.last_commit(self) -> Size {
  claim result <= @sessions.size
  claim result == 0 or @sessions[result - 1].outcome is :committed(_)
  claim every at in result..@sessions.size { @sessions[at].outcome is not :committed(_) }

  index = @sessions.find_last_where(session => session.outcome is :committed(_)) else return 0
  index + 1
}

// Returns the frame as the open session sees it, with that session's edits.
pub fn Ledger.working_frame(self, name: Str) -> Frame? {
  if @draft is some(draft) and draft.frames.get(name) is some(frame) { return frame }
  try @frames.get(name)
}

fn changed(frame: Frame?, change: Change) -> Frame fails Refusal {
  claim succeeds == every axis: Axis {
    asked(setting_of(frame, axis), change, axis) is some(after)
      and after.low <= after.value <= after.high
  }

  claim if succeeds {
    every axis: Axis {
      setting_of(result, axis) == asked(setting_of(frame, axis), change, axis)
    }
  }

  match (frame, change) {
    (none, :add(offset, limits)) => Frame.new(offset, limits)
    (none, _) => fail Refusal.unknown_frame
    (some(_), :add(_, _)) => fail Refusal.name_taken
    (some(known), :jog(correction)) => known.jogged(correction)
    (some(known), :limit(axis, low, high)) => known.limited(axis, low, high)
  } catch Breach(breach) {
    fail Refusal.out_of_limits(breach)
  }
}

// Returns the frame that an edit would give, or fails as `apply` would. It changes nothing.
pub fn Ledger.preview(self, wanted: Edit) -> Frame fails Refusal {
  spec before = @working_frame(wanted.frame)

  claim succeeds == @accepts(:change(wanted))

  // Only an add makes a frame, and it never replaces one.
  claim if not @is_open() {
    fails Refusal.no_session
  } else if wanted.change is :add(_, _) {
    if before is not none { fails Refusal.name_taken }
  } else {
    if before is none { fails Refusal.unknown_frame }
  }

  // A new frame has the offset and the limits that were asked for, and only those can stop it.
  claim if @is_open() and wanted.change is :add(offset, limits) and before is none {
    succeeds == (Frame.new(offset, limits) returns _)
      and if succeeds { result.offset == offset and result.limits == limits }
      and if fails Refusal(refusal) {
        refusal is :out_of_limits(breach) and breach.describes(offset, Offset {}, limits)
      }
  }

  // A correction builds on the session's earlier ones, and only a limit can stop it.
  claim if @is_open() and wanted.change is :jog(correction) and before is some(frame) {
    succeeds == (frame.jogged(correction) returns _)
      and if succeeds { result == frame.jogged(correction) }
      and if fails Refusal(refusal) {
        refusal is :out_of_limits(breach)
          and breach.describes(frame.offset, correction, frame.limits)
      }
  }

  // New limits are refused only if they leave out the offset that the session has reached.
  claim if @is_open() and wanted.change is :limit(axis, low, high) and before is some(frame) {
    succeeds == (low <= frame.offset.on(axis) <= high)
      and if succeeds { result == frame.limited(axis, low, high) }
      and if fails Refusal(refusal) {
        refusal == :out_of_limits(Breach { axis, value: frame.offset.on(axis), low, high })
      }
  }

  if not @is_open() { fail Refusal.no_session }
  changed(@working_frame(wanted.frame), wanted.change)
}

pub fn Ledger.apply(edit self, take entry: Entry) fails Refusal | Obstacle | NothingToUndo {
  // An entry that's refused changes nothing, and only a commit changes the cell's frames.
  claim if fails { identical(self, old self) }
  claim if entry.event is not :commit { identical(@frames, old @frames) }

  // Whether it's accepted depends only on the entries before it, so a replay decides as the session
  // did.
  claim succeeds == (old self).accepts(entry.event)
  claim if succeeds { @is_open() == ends_in_session(@entries()) }

  // The history keeps every entry that's accepted, in order, whatever becomes of its session.
  claim if succeeds { @entries() == (old self).entries() + [entry] }

  // A commit applies all of the session, so the frames are exactly those that were in memory.
  claim if entry.event is :commit {
    succeeds == (old self).is_open()
      and every name: Text { @frames.get(name) == (old self).working_frame(name) }
  }

  // Nothing is left of an earlier session that didn't commit.
  claim if entry.event is :begin(_) {
    succeeds and @is_open() and every name: Text { @working_frame(name) == @frames.get(name) }
  }

  // An edit does what its preview said, and leaves the other frames alone.
  claim if entry.event is :change(made) {
    succeeds == ((old self).preview(made) returns _)
      and if (old self).preview(made) returns frame {
        @is_open() and @working_frame(made.frame) == frame
      }
      and every name: Text {
        name == made.frame or @working_frame(name) == (old self).working_frame(name)
      }
  }

  // A revert puts back what it covers, and moves nothing but what is still as that session left it.
  claim if succeeds and entry.event is :revert(made) {
    every name: Text, axis: Axis {
      was = setting_of((old self).working_frame(name), axis)
      now = setting_of(@working_frame(name), axis)
      if made.covers(name)
          and shift_in((old self).entries(), made.session, name, axis) is some(shift) {
        was is some(from) and now is some(to) and shift.is_reverted_by(from, to)
      } else {
        now == was
      }
    }
  }

  // It does what its preview said.
  claim if succeeds and entry.event is :revert(made) {
    (old self).preview_revert(made) returns restored
      and every name, each in restored { @working_frame(name) == each.frame }
  }

  // An undo leaves every frame, value and limit as it was just before the line that it takes back.
  claim if succeeds and entry.event is :undo {
    undo_point((old self).entries()) is some(at) and every name: Text, axis: Axis {
      setting_of(@working_frame(name), axis)
        == session_setting((old self).entries()[..at], name, axis)
    }
  }

  // It does what its preview said, and leaves the other frames alone.
  claim if succeeds and entry.event is :undo {
    (old self).preview_undo() returns undone
      and (every name, offset in undone.offsets { @working_frame(name)?.offset == offset })
      and every name: Text {
        undone.offsets.has(name) or @working_frame(name) == (old self).working_frame(name)
      }
  }

  // No edit, revert or undo rewrites the past, which `history` and `compare` read.
  claim if entry.event is :change(_) | :revert(_) | :undo { identical(@sessions, old @sessions) }

  spec before = @entries()
  spec given = entry
  spec was = @draft
  proof one_more(before, given)
  previewed: Previewed = match take entry.event {
    :begin(technician) => {
      @abandon()
      @draft = Draft { technician, began: entry.at }
      prove entries_of(@sessions, @draft) == before + [given]
      return
    }
    _ if not @is_open() => fail Refusal.no_session
    :commit => return @close(:committed(entry.at))
    :cancel => return @close(:canceled(entry.at))
    :change(made) => :change(made, @preview(made))
    :revert(made) => :revert(made, @preview_revert(made))
    :undo => :undo(@preview_undo())
  }

  edit draft = @draft else never
  draft.add_step(entry.at, previewed)
  prove entries_of(@sessions, @draft) == before + [given]
  proof if was is some(from) and @draft is some(to) {
    spec begun = ended_entries(@sessions).size
    if given.event is :undo {
      rewinds_undo(from, to, @frames, before, given, begun)
    } else {
      rewinds_edit(from, to, @frames, before, given, begun)
    }

    undo_point_is_local(
      ended_entries(@sessions),
      session_entries(from.technician, from.began, from.steps),
    )
    names_one_more(from.technician, from.began, from.steps, to.steps)
  }
}

// An edit, a revert or an undo that's accepted, with what its preview gave.
type Previewed =
  | change(made: Edit, frame: Frame)
  | revert(made: Revert, restored: Map<Text, Restored>)
  | undo(Undone)

fn Draft.add_step(edit self, at: Moment, take previewed: Previewed) {
  action: Action = match take previewed {
    :change(made, frame) => {
      offset = frame.offset
      @keep_for_undo(:by_edit(@frames.get(made.frame)))
      @frames[made.frame] = frame
      :change(made, offset)
    }
    :revert(made, restored) => {
      @keep_for_undo(replaced_by(restored, @frames))
      put_back(edit @frames, restored)
      :revert(made, restored)
    }
    :undo(undone) => {
      @undo()
      :undo(undone)
    }
  }

  @steps.push(Step { at, action })
}

// Discards the open session, if there is one, as a restart does.
pub fn Ledger.abandon(edit self) {
  claim identical(@frames, old @frames) and not @is_open()
  claim @entries() == (old self).entries()

  @close(:unfinished)
}

fn Ledger.close(edit self, outcome: Outcome) {
  claim not @is_open()
  claim @entries()
    == (old self).entries() + if (old self).is_open() { ending_entries(outcome) } else { [] }
  claim if outcome is :committed(_) {
    every name: Text { @frames.get(name) == (old self).working_frame(name) }
  } else {
    identical(@frames, old @frames)
  }

  spec before = @entries()
  Draft { technician, began, steps, frames, .. } = @draft.take() else return
  @effects.push(if outcome is :committed(_) { net_effect(@frames, frames) } else { NetEffect {} })
  if outcome is :committed(_) {
    for name, frame in frames { @frames[name] = frame }
    prove every name: Text {
      @frames.get(name) == (frames.get(name) else (old @frames).get(name))
    }

    prove every name: Text, axis: Axis {
      setting_of(@frames.get(name), axis) == session_setting(before, name, axis)
    }
  }

  @sessions.push(Session { technician, began, steps, outcome })
  prove entries_of(@sessions, @draft) == before + ending_entries(outcome)
  proof if outcome is :committed(at) { one_more(before, Entry { at, event: :commit }) }
  proof if outcome is :canceled(at) { one_more(before, Entry { at, event: :cancel }) }
}

// A session and its number, with the steps that it made to one frame.
pub data Excerpt { number: Size, session: read Session, steps: List<read Step> }

// Returns a frame's history, oldest first.
pub fn Ledger.history(self, name: Str) -> List<Excerpt> {
  // No session that edited the frame is left out, even if it was discarded.
  claim every index, session in @sessions {
    if session.steps.any(step => step.edits(name)) {
      result.any(excerpt => excerpt.number == index + 1)
    }
  }

  // Each comes once, with its own outcome and all of its edits of the frame.
  claim every at in 1..result.size { result[at - 1].number < result[at].number }
  claim every excerpt in result { is_excerpt(excerpt, @sessions, name) }

  var excerpts = List<Excerpt>()
  for index, session in @sessions {
    invariant every earlier in 0..index {
      if @sessions[earlier].steps.any(step => step.edits(name)) {
        excerpts.any(excerpt => excerpt.number == earlier + 1)
      }
    }

    invariant every excerpt in excerpts {
      excerpt.number <= index and is_excerpt(excerpt, @sessions, name)
    }

    invariant every at in 1..excerpts.size { excerpts[at - 1].number < excerpts[at].number }

    steps: List<read Step> =
      session.steps.filter_map(step => if step.edits(name) { step } else { none })
    if steps.is_empty() { continue }
    excerpts.push(Excerpt { number: index + 1, session, steps })
  }

  excerpts
}

spec fn is_excerpt(excerpt: Excerpt, sessions: [Session], name: Str) -> Bool {
  sessions.get(excerpt.number - 1) is some(whole)
    and identical(excerpt.session, whole)
    and excerpt.steps == whole.steps.filter(step => step.edits(name))
    and not excerpt.steps.is_empty()
}

// Returns how many sessions count as over by this time: all those before the first later commit.
// Sessions build on each other, so none is taken out of turn, even if the clock was set back.
pub fn Ledger.sessions_by(self, time: Moment) -> Size {
  claim result <= @sessions.size
  claim every session in @sessions[..result] {
    if session.outcome is :committed(at) { at <= time }
  }

  claim result == @sessions.size or (@sessions[result].outcome is :committed(at) and at > time)

  @sessions.find_where(session => session.outcome is :committed(at) and at > time)
    else @sessions.size
}

// Returns the offsets as they were when this many sessions had ended.
pub fn Ledger.offsets_after(self, count: Size) -> Map<Text, Offset> {
  require count <= @sessions.size

  claim every name: Text { result.get(name) == last_committed(@sessions[..count], name) }

  var offsets = Map<Text, Offset>()
  for index, session in @sessions[..count] {
    invariant every name: Text {
      offsets.get(name) == last_committed(@sessions[..index], name)
    }

    if session.outcome is :committed(_) { record_offsets(edit offsets, session.steps) }
  }

  offsets
}

fn record_offsets(edit offsets: Map<Text, Offset>, steps: [Step]) {
  claim every name: Text {
    offsets.get(name) == last_recorded(steps, name, (old offsets).get(name))
  }

  for index, step in steps {
    invariant every name: Text {
      offsets.get(name) == last_recorded(steps[..index], name, (old offsets).get(name))
    }

    match step.action {
      :change(made, offset) => offsets[made.frame] = offset
      :revert(_, restored) => for name, each in restored { offsets[name] = each.frame.offset }
      :undo(undone) => for name, was in undone.offsets {
        if was is some(offset) { offsets[name] = offset } else { offsets.swap_remove(name) }
      }
    }
  }
}
