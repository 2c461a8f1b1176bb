import time
import model/ledger { Entry, Event }
import ./requests

// Builds a ledger from lines that each have a time, and then `begin` or what a technician types.
fn ledger_of(script: Str) -> Ledger {
  var state = Ledger.new()
  for line in script.lines() {
    (stamp, some(typed)) = line.cut(' ') else panic("a line starts with a time")
    at = time.parse(stamp) else panic("that's a time")
    state.apply(Entry { at, event: event_of(typed) })
  }

  state.abandon()
  state
}

fn event_of(typed: Str) -> Event {
  if typed == "begin" { return :begin("ann") }
  match requests.parse(typed) else panic("no line is blank") {
    :change(made) => :change(made)
    :commit | :commit_anyway => :commit
    :cancel => :cancel
  }
}

const three_days = """
  2027-01-04T08:00:00Z begin
  2027-01-04T08:01:00Z add vise x=0:-5..5
  2027-01-04T08:02:00Z add table z=10:9..11
  2027-01-04T08:03:00Z commit
  2027-01-05T09:00:00Z begin
  2027-01-05T09:01:00Z jog vise x=4
  2027-01-05T09:02:00Z add clamp y=0:0..1
  2027-01-05T09:03:00Z cancel
  2027-01-05T23:50:00Z begin
  2027-01-05T23:51:00Z limit vise rz=-1..1
  2027-01-05T23:52:00Z jog vise x=-1.5 rz=0.125
  2027-01-05T23:53:00Z add gripper z=120:119..121
  2027-01-06T00:00:00Z commit
  """

test "a frame's history has its own edits, with their times" {
  expect history(ledger_of(three_days), "vise") == """
    session 1 by ann, committed at 2027-01-04T08:03:00.000Z
      2027-01-04T08:01:00.000Z add x=0.000:-5.000..5.000
      result x=0.000 y=0.000 z=0.000 rx=0.000 ry=0.000 rz=0.000
    session 2 by ann, canceled, so not applied
      2027-01-05T09:01:00.000Z jog x=4.000
    session 3 by ann, committed at 2027-01-06T00:00:00.000Z
      2027-01-05T23:51:00.000Z limit rz=-1.000..1.000
      2027-01-05T23:52:00.000Z jog x=-1.500 rz=0.125
      result x=-1.500 y=0.000 z=0.000 rx=0.000 ry=0.000 rz=0.125

    """
}

test "a frame that was never committed has a history, but no offset" {
  state = ledger_of(three_days)
  expect history(state, "clamp").starts_with("session 2 by ann, canceled")
  expect show(state, "clamp") fails UnknownFrame { name: "clamp" }
}
