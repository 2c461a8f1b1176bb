import ./frames { Limits, Offset }

const add_vise: Event = :change(Edit {
  frame: "vise",
  change: :add(Offset {}, Limits { low: Offset { x: -5 }, high: Offset { x: 5 } }),
})

fn jog_vise(x: Component) -> Event { :change(Edit { frame: "vise", change: :jog(Offset { x }) }) }

fn after(events: [Event]) -> Ledger {
  var ledger = Ledger.new()
  for event in events { ledger.apply(Entry { at: Moment.epoch(), event }) }
  ledger
}

fn Ledger.vise_x(self) -> Component? { @frames.get("vise")?.offset.x }

test "a session's edits are its own until it commits" {
  open = after([:begin("ann"), add_vise, jog_vise(1), jog_vise(2)])
  expect open.working_frame("vise")?.offset == Offset { x: 3 }
  expect open.vise_x() is none
  expect after([:begin("ann"), add_vise, jog_vise(1), jog_vise(2), :commit]).vise_x() == 3
}

test "canceled and interrupted sessions change nothing, but are remembered" {
  ledger = after([
    :begin("ann"),
    add_vise,
    :commit,
    :begin("bob"),
    jog_vise(1),
    :cancel,
    :begin("cy"),
    jog_vise(2),
    :begin("di"),
    jog_vise(4),
    :commit,
  ])

  committed = Outcome.committed(Moment.epoch())
  expect ledger.vise_x() == 4
  expect ledger.sessions.map(session => session.outcome)
    == [committed, :canceled(Moment.epoch()), :unfinished, committed]
  expect ledger.sessions.all(session => session.steps.size == 1)
}

test "limits apply to the sum of a session's corrections" {
  expect after([:begin("ann"), add_vise, jog_vise(3), jog_vise(3)]) fails Refusal.out_of_limits(
    Breach { axis: :x, .. }
  )
}

test "entries that make no sense are refused" {
  expect after([each(add_vise, :commit, :cancel)]) fails Refusal.no_session
  expect after([:begin("ann"), jog_vise(1)]) fails Refusal.unknown_frame
  expect after([:begin("ann"), add_vise, add_vise]) fails Refusal.name_taken
  expect after([
    :begin("ann"),
    add_vise,
    :cancel,
    :begin("bob"),
    jog_vise(1),
  ]) fails Refusal.unknown_frame
}
