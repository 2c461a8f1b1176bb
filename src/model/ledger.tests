import sim
import ./frames { Limits, Offset }

fn edit_of(frame: Str, take change: Change) -> Event { :change(Edit { frame, change }) }

fn add(name: Str) -> Event {
  edit_of(
    name,
    :add(Offset {}, Limits { low: Offset { x: -5, y: -5 }, high: Offset { x: 5, y: 5 } }),
  )
}

fn jog(name: Str, x: Component, y: Component = 0) -> Event { edit_of(name, :jog(Offset { x, y })) }

fn revert(session: Size) -> Event { :revert(Revert { session, names: [] }) }

fn after(events: [Event]) -> Ledger {
  var ledger = Ledger.new()
  for event in events { ledger.apply(Entry { at: Moment.epoch(), event }) }
  ledger
}

fn Ledger.vise_x(self) -> Component? { @frames.get("vise")?.offset.x }

test "a session's edits are its own until it commits" {
  open = after([:begin("ann"), add("vise"), jog("vise", 1), jog("vise", 2)])
  expect open.working_frame("vise")?.offset == Offset { x: 3 }
  expect open.vise_x() is none
  expect after([:begin("ann"), add("vise"), jog("vise", 1), jog("vise", 2), :commit]).vise_x() == 3
}

test "canceled and interrupted sessions change nothing, but are remembered" {
  ledger = after([
    :begin("ann"),
    add("vise"),
    :commit,
    :begin("bob"),
    jog("vise", 1),
    :cancel,
    :begin("cy"),
    jog("vise", 2),
    :begin("di"),
    jog("vise", 4),
    :commit,
  ])

  committed = Outcome.committed(Moment.epoch())
  expect ledger.vise_x() == 4
  expect ledger.sessions.map(session => session.outcome)
    == [committed, :canceled(Moment.epoch()), :unfinished, committed]
  expect ledger.sessions.all(session => session.steps.size == 1)
}

test "limits apply to the sum of a session's corrections" {
  expect after([
    :begin("ann"),
    add("vise"),
    jog("vise", 3),
    jog("vise", 3),
  ]) fails Refusal.out_of_limits(Breach { axis: :x, .. })
}

test "entries that make no sense are refused" {
  expect after([each(add("vise"), revert(1), :undo, :commit, :cancel)]) fails Refusal.no_session
  expect after([:begin("ann"), jog("vise", 1)]) fails Refusal.unknown_frame
  expect after([:begin("ann"), add("vise"), add("vise")]) fails Refusal.name_taken
  expect after([
    :begin("ann"),
    add("vise"),
    :cancel,
    :begin("bob"),
    jog("vise", 1),
  ]) fails Refusal.unknown_frame
}

// A frame whose axes are all at 0 within -5..5, but for this one.
fn frame_with(axis: Axis, value: Component, low: Component, high: Component) -> Frame {
  var offset = Offset {}, limits = Limits {}
  for other in Axis.all { limits.set(other, -5, 5) }
  offset.set(axis, value)
  limits.set(axis, low, high)
  Frame.new(offset, limits) catch _ { panic("the value is within its limits") }
}

test "a value and its limits go back together, though neither could alone" {
  axis = each(Axis.all)
  difference = Difference { before: frame_with(axis, 1, 0, 2), after: frame_with(axis, 8, 7, 9) }
  restored = difference.reverted(difference.after)
  expect restored.frame == difference.before
  expect Axis.all.filter(other => restored.is_changed[Int(other)]) == [axis]
}

test "a value goes back without its limits, and has to be within them" {
  axis = each(Axis.all)
  moved = Difference { before: frame_with(axis, 1, 0, 5), after: frame_with(axis, 3, 0, 5) }
  expect moved.first_conflict(frame_with(axis, 3, 1, 9)) is none
  expect moved.reverted(frame_with(axis, 3, 1, 9)).frame == frame_with(axis, 1, 1, 9)
  expect moved.reverted(frame_with(axis, 3, 2, 9)) fails Breach(breach)
    and breach == Breach { axis, value: 1, low: 2, high: 9 }
  expect moved.first_conflict(frame_with(axis, each(1, 3.001), 0, 5)) == axis
}

test "limits go back as a pair, without their value" {
  axis = each(Axis.all)
  widened = Difference { before: frame_with(axis, 1, 0, 2), after: frame_with(axis, 1, 0, 5) }
  expect widened.first_conflict(frame_with(axis, 2, 0, 5)) is none
  expect widened.reverted(frame_with(axis, 2, 0, 5)).frame == frame_with(axis, 2, 0, 2)
  expect widened.reverted(frame_with(axis, 3, 0, 5)) fails Breach(breach)
    and breach == Breach { axis, value: 3, low: 0, high: 2 }
  expect widened.first_conflict(frame_with(axis, 1, -1, 5)) == axis
}

// Session 2 moves the vise and the tool, and adds the jig. These events follow in session 3.
fn after_calibration(events: [Event]) -> Ledger {
  first: List<Event> = [:begin("ann"), add("vise"), add("tool"), add("table"), :commit]
  second: List<Event> = [
    :begin("bob"),
    jog("vise", 1),
    jog("tool", 2, 2),
    jog("table", 3),
    jog("table", -3),
    add("jig"),
    jog("jig", 4),
    :commit,
    :begin("cy"),
  ]

  after(first + second + events)
}

// Returns the offsets that a revert would give.
fn Ledger.reverted(self, session: Size, names: [Text] = []) -> List<(Text, Offset)> {
  restored = @preview_revert(Revert { session, names })
  restored.map((name, each) => (name, each.frame.offset))
}

test "a revert covers the frames that differ, or those that it names" {
  ledger = after_calibration([jog("vise", 0, 3)])
  expect ledger.reverted(2) == [("tool", Offset {}), ("vise", Offset { y: 3 })]
  expect ledger.reverted(2, ["tool", "tool"]) == [("tool", Offset {})]
  expect ledger.added_by(2) == ["jig"]
}

test "only a committed session can be reverted" {
  ledger = after_calibration([jog("vise", 1), :cancel, :begin("di"), jog("vise", 1), :begin("ed")])
  expect ledger.reverted(each(0, 3, 4, 5, 6), each([], ["vise"])) fails Obstacle.not_committed
}

test "a frame that was added, or whose jogs cancel out, has nothing to revert" {
  ledger = after_calibration([jog("tool", 1)])
  name = Text(each("jig", "table", "vice"))
  expect ledger.reverted(2, ["tool", name, "anvil"]) fails Obstacle.nothing_in(found)
    and found == name
  expect ledger.reverted(1) fails Obstacle.nothing_to_revert
  expect ledger.reverted(1, ["vise"]) fails Obstacle.nothing_in("vise")
}

test "an axis that has changed since is named before one that would be outside its limits" {
  narrow_tool = edit_of("tool", :limit(:y, 1, 2))
  names: List<Text> = each([], ["vise", "tool"])
  expect after_calibration([jog("vise", 1), jog("tool", 1, 1)])
    .reverted(2, names) fails Obstacle.changed_since("tool", :x)
  expect after_calibration([jog("vise", 1), narrow_tool])
    .reverted(2, names) fails Obstacle.changed_since("vise", :x)
  expect after_calibration([edit_of("vise", :limit(:x, 1, 2)), narrow_tool])
    .reverted(2, names) fails Obstacle.out_of_limits("tool", Breach { axis: :y, .. })
}

test "only an axis's present setting can hold up a revert" {
  ledger = after_calibration([jog("vise", 1), :commit, :begin("di"), jog("vise", -1)])
  expect ledger.reverted(2, ["vise"]) == [("vise", Offset {})]
}

test "a revert only applies if its session commits" {
  expect after_calibration([revert(2)]).working_frame("vise")?.offset == Offset {}
  expect after_calibration([revert(2), each(:cancel, :begin("di"))]).vise_x() == 1
  expect after_calibration([revert(2), jog("vise", -2), :commit]).vise_x() == -2
}

test "a revert can't be applied twice, but can be reverted" {
  expect after_calibration([revert(2), revert(2)]) fails Obstacle.changed_since("tool", :x)
  ledger = after_calibration([revert(2), :commit, :begin("di"), revert(3), :commit])
  expect ledger.frames == after_calibration([]).frames
  expect [2, 3, 4].map(count => ledger.offsets_after(count)["vise"].x) == [1, 0, 1]
}

test "reverting a later session clears the way for an earlier one" {
  later: List<Event> = [jog("vise", 2), :commit, :begin("di")]
  expect after_calibration(later + [revert(2)]) fails Obstacle.changed_since("vise", :x)
  expect after_calibration(later + [revert(3), revert(2), :commit]).vise_x() == 0
}

fn Ledger.working_frames(self) -> List<Frame?> {
  ["vise", "tool", "table", "jig", "clamp"].map(name => @working_frame(name))
}

test "each undo goes back to just before one more line" {
  lines: List<Event> = [
    revert(2),
    add("clamp"),
    jog("clamp", 1),
    edit_of("vise", :limit(:x, -9, 9)),
    jog("vise", 8),
    jog("jig", 0),
  ]

  kept = each(0..=lines.size)
  undone = after_calibration(lines + List.filled(lines.size - kept, Event.undo))
  expect undone.working_frames() == after_calibration(lines[..kept]).working_frames()
}

test "an undo passes over what's already undone" {
  ledger = after_calibration([jog("vise", 1), jog("tool", 1), jog("vise", 2), :undo, :undo])
  expect ledger.preview_undo()
    == Undone { step: 0, offsets: Map.of_pairs([("vise", some(Offset { x: 1 }))]) }
}

test "an undo never reaches into an earlier session" {
  ending: List<Event> = each([:undo], [:begin("di")], [:commit, :begin("di")])
  expect after_calibration([jog("vise", 1)].list() + ending + [Event.undo]) fails NothingToUndo {}
}

test "a frame whose add is undone is gone, and its name is free" {
  ledger = after_calibration([add("clamp"), jog("clamp", 1), :undo, :undo, :commit])
  expect not ledger.frames.has("clamp") and not ledger.offsets_after(3).has("clamp")
  expect ledger.added_by(3).is_empty()
  expect after_calibration([add("clamp"), :undo, add("clamp"), :commit]).added_by(3) == ["clamp"]
}

test "what was undone is no part of a later revert" {
  lines: List<Event> = [jog("vise", 0, 1), revert(2), jog("table", 1), :undo, :undo]
  ledger = after_calibration(lines + [:commit, :begin("di")])
  expect ledger.reverted(3) == [("vise", Offset { x: 1 })]
}

// A pointer takes 8 bytes, and a list that grows by doubling asks for up to four times what it
// holds.
test "a frame's history takes no more room than a list of pointers to its steps" {
  lines = [each(jog("vise", 1), revert(2)), :undo].repeat(500)
  ledger = after_calibration(lines + [Event.commit])
  bytes_used = sim.bytes_allocated(() => {
    expect ledger.history("vise").last()?.steps.size == lines.size
  })

  expect bytes_used <= 4 * 8 * lines.size
}
