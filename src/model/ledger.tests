import ./frames { Limits, Offset }

const add_vise: Event = :change(Edit {
  frame: "vise",
  change: :add(Offset {}, Limits { low: Offset { x: -5 }, high: Offset { x: 5 } }),
})

fn jog_vise(x: Component) -> Event { :change(Edit { frame: "vise", change: :jog(Offset { x }) }) }

fn after(events: [Event]) -> Ledger {
  var ledger = Ledger.new()
  for event in events { ledger.apply(Entry { at: Moment.epoch(), event }) }
  ledger
}

fn Ledger.vise_x(self) -> Component? { @frames.get("vise")?.offset.x }

test "a session's edits are its own until it commits" {
  open = after([:begin("ann"), add_vise, jog_vise(1), jog_vise(2)])
  expect open.working_frame("vise")?.offset == Offset { x: 3 }
  expect open.vise_x() is none
  expect after([:begin("ann"), add_vise, jog_vise(1), jog_vise(2), :commit]).vise_x() == 3
}

test "canceled and interrupted sessions change nothing, but are remembered" {
  ledger = after([
    :begin("ann"),
    add_vise,
    :commit,
    :begin("bob"),
    jog_vise(1),
    :cancel,
    :begin("cy"),
    jog_vise(2),
    :begin("di"),
    jog_vise(4),
    :commit,
  ])

  committed = Outcome.committed(Moment.epoch())
  expect ledger.vise_x() == 4
  expect ledger.sessions.map(session => session.outcome)
    == [committed, :canceled(Moment.epoch()), :unfinished, committed]
  expect ledger.sessions.all(session => session.steps.size == 1)
}

test "limits apply to the sum of a session's corrections" {
  expect after([:begin("ann"), add_vise, jog_vise(3), jog_vise(3)]) fails Refusal.out_of_limits(
    Breach { axis: :x, .. }
  )
}

test "entries that make no sense are refused" {
  expect after([each(add_vise, :commit, :cancel)]) fails Refusal.no_session
  expect after([:begin("ann"), jog_vise(1)]) fails Refusal.unknown_frame
  expect after([:begin("ann"), add_vise, add_vise]) fails Refusal.name_taken
  expect after([
    :begin("ann"),
    add_vise,
    :cancel,
    :begin("bob"),
    jog_vise(1),
  ]) fails Refusal.unknown_frame
}

// A frame whose axes are all at 0 within -5..5, but for this one.
fn frame_with(axis: Axis, value: Component, low: Component, high: Component) -> Frame {
  var offset = Offset {}, limits = Limits {}
  for other in Axis.all { limits.set(other, -5, 5) }
  offset.set(axis, value)
  limits.set(axis, low, high)
  Frame.new(offset, limits) catch _ { panic("the value is within its limits") }
}

test "a value and its limits go back together, though neither could alone" {
  axis = each(Axis.all)
  difference = Difference { before: frame_with(axis, 1, 0, 2), after: frame_with(axis, 8, 7, 9) }
  restored = difference.undone(difference.after)
  expect restored.frame == difference.before
  expect Axis.all.filter(other => restored.is_changed[Int(other)]) == [axis]
}

test "a value goes back without its limits, and has to be within them" {
  axis = each(Axis.all)
  moved = Difference { before: frame_with(axis, 1, 0, 5), after: frame_with(axis, 3, 0, 5) }
  expect moved.first_conflict(frame_with(axis, 3, 1, 9)) is none
  expect moved.undone(frame_with(axis, 3, 1, 9)).frame == frame_with(axis, 1, 1, 9)
  expect moved.undone(frame_with(axis, 3, 2, 9)) fails Breach(breach)
    and breach == Breach { axis, value: 1, low: 2, high: 9 }
  expect moved.first_conflict(frame_with(axis, each(1, 3.001), 0, 5)) == axis
}

test "limits go back as a pair, without their value" {
  axis = each(Axis.all)
  widened = Difference { before: frame_with(axis, 1, 0, 2), after: frame_with(axis, 1, 0, 5) }
  expect widened.first_conflict(frame_with(axis, 2, 0, 5)) is none
  expect widened.undone(frame_with(axis, 2, 0, 5)).frame == frame_with(axis, 2, 0, 2)
  expect widened.undone(frame_with(axis, 3, 0, 5)) fails Breach(breach)
    and breach == Breach { axis, value: 3, low: 0, high: 2 }
  expect widened.first_conflict(frame_with(axis, 1, -1, 5)) == axis
}
