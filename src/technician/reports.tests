import time
import model/ledger { Entry, Event }
import ./requests

// Builds a ledger from lines that each have a time, and then `begin` or what a technician types.
fn ledger_of(script: Str) -> Ledger {
  var state = Ledger.new()
  for line in script.lines() {
    (stamp, some(typed)) = line.cut(' ') else panic("a line starts with a time")
    at = time.parse(stamp) else panic("that's a time")
    state.apply(Entry { at, event: event_of(typed) })
  }

  state.abandon()
  state
}

fn event_of(typed: Str) -> Event {
  if typed == "begin" { return :begin("ann") }
  match requests.parse(typed) else panic("no line is blank") {
    :change(made) => :change(made)
    :revert(made) => :revert(made)
    :undo => :undo
    :commit | :commit_anyway => :commit
    :cancel => :cancel
  }
}

const three_days = """
  2027-01-04T08:00:00Z begin
  2027-01-04T08:01:00Z add vise x=0:-5..5
  2027-01-04T08:02:00Z add table z=10:9..11
  2027-01-04T08:03:00Z commit
  2027-01-05T09:00:00Z begin
  2027-01-05T09:01:00Z jog vise x=4
  2027-01-05T09:02:00Z add clamp y=0:0..1
  2027-01-05T09:03:00Z cancel
  2027-01-05T23:50:00Z begin
  2027-01-05T23:51:00Z limit vise rz=-1..1
  2027-01-05T23:52:00Z jog vise x=-1.5 rz=0.125
  2027-01-05T23:53:00Z add gripper z=120:119..121
  2027-01-06T00:00:00Z commit
  """

test "a frame's history has its own edits, with their times" {
  expect history(ledger_of(three_days), "vise") == """
    session 1 by ann, committed at 2027-01-04T08:03:00.000Z
      2027-01-04T08:01:00.000Z add x=0.000:-5.000..5.000
      result x=0.000 y=0.000 z=0.000 rx=0.000 ry=0.000 rz=0.000
    session 2 by ann, canceled, so not applied
      2027-01-05T09:01:00.000Z jog x=4.000
    session 3 by ann, committed at 2027-01-06T00:00:00.000Z
      2027-01-05T23:51:00.000Z limit rz=-1.000..1.000
      2027-01-05T23:52:00.000Z jog x=-1.500 rz=0.125
      result x=-1.500 y=0.000 z=0.000 rx=0.000 ry=0.000 rz=0.125

    """
}

test "a frame that was never committed has a history, but no offset" {
  state = ledger_of(three_days)
  expect history(state, "clamp").starts_with("session 2 by ann, canceled")
  expect show(state, "clamp") fails UnknownFrame { name: "clamp" }
}

test "every session is listed, with each frame that it edited" {
  script = """
    {three_days}
    2027-01-07T08:00:00Z begin
    2027-01-07T08:01:00Z commit
    2027-01-07T09:00:00Z begin
    2027-01-07T09:01:00Z jog table z=0
    """

  expect sessions(ledger_of(script)) == """
    session 1 by ann, committed at 2027-01-04T08:03:00.000Z
      edited table vise
    session 2 by ann, canceled, so not applied
      edited clamp vise
    session 3 by ann, committed at 2027-01-06T00:00:00.000Z
      edited gripper vise
    session 4 by ann, committed at 2027-01-07T08:01:00.000Z
    session 5 by ann, unfinished, so not applied
      edited table

    """

  expect sessions(Ledger.new()) == ""
}

const two_reverts = """
  {three_days}
  2027-01-07T08:00:00Z begin
  2027-01-07T08:01:00Z revert 3
  2027-01-07T08:02:00Z cancel
  2027-01-07T09:00:00Z begin
  2027-01-07T09:01:00Z limit vise x=-2..2
  2027-01-07T09:02:00Z revert 3 vise
  2027-01-07T09:03:00Z commit
  """

test "a revert is one step in the history of each frame that it changed" {
  state = ledger_of(two_reverts)
  expect history(state, "vise") == history(ledger_of(three_days), "vise") + """
    session 4 by ann, canceled, so not applied
      2027-01-07T08:01:00.000Z revert 3 x=0.000:-5.000..5.000 rz=0.000:0.000..0.000
    session 5 by ann, committed at 2027-01-07T09:03:00.000Z
      2027-01-07T09:01:00.000Z limit x=-2.000..2.000
      2027-01-07T09:02:00.000Z revert 3 x=0.000:-2.000..2.000 rz=0.000:0.000..0.000
      result x=0.000 y=0.000 z=0.000 rx=0.000 ry=0.000 rz=0.000

    """

  expect history(state, "gripper") == history(ledger_of(three_days), "gripper")
}

test "the sessions that were reverted are listed once each, by number" {
  lines = ["begin", "jog table z=0.1", "commit"].repeat(7)
    + ["begin", "revert 10", "revert 9", "jog table z=0.2", "revert 10 table", "revert 3"]
  script = three_days + lines.map(line => "\n2027-01-07T08:00:00Z {line}").join("")
  expect sessions(ledger_of(script)).ends_with("""
    session 11 by ann, unfinished, so not applied
      edited table vise
      reverted 3 9 10

    """)
}

const slips = """
  {three_days}
  2027-01-07T08:00:00Z begin
  2027-01-07T08:01:00Z revert 3
  2027-01-07T08:02:00Z add tol z=1:0..2
  2027-01-07T08:03:00Z jog vise x=2
  2027-01-07T08:04:00Z undo
  2027-01-07T08:05:00Z undo
  2027-01-07T08:06:00Z undo
  2027-01-07T08:07:00Z commit
  """

test "an undone edit stays in its frame's history, and the undo says what it took back" {
  state = ledger_of(slips)
  expect history(state, "vise") == history(ledger_of(three_days), "vise") + """
    session 4 by ann, committed at 2027-01-07T08:07:00.000Z
      2027-01-07T08:01:00.000Z revert 3 x=0.000:-5.000..5.000 rz=0.000:0.000..0.000
      2027-01-07T08:03:00.000Z jog x=2.000
      2027-01-07T08:04:00.000Z undo jog x=2.000
      2027-01-07T08:06:00.000Z undo revert 3 x=0.000:-5.000..5.000 rz=0.000:0.000..0.000
      result x=-1.500 y=0.000 z=0.000 rx=0.000 ry=0.000 rz=0.125

    """

  expect history(state, "gripper") == history(ledger_of(three_days), "gripper")
  expect sessions(state).ends_with("session 4 by ann, committed at 2027-01-07T08:07:00.000Z\n")
}

test "a frame whose add was undone has a history, but no offset" {
  state = ledger_of(slips)
  expect history(state, "tol") == """
    session 4 by ann, committed at 2027-01-07T08:07:00.000Z
      2027-01-07T08:02:00.000Z add z=1.000:0.000..2.000
      2027-01-07T08:05:00.000Z undo add z=1.000:0.000..2.000

    """

  expect show(state, "tol") fails UnknownFrame { name: "tol" }
  expect compared(slips, "3", "4") == "no offset differs\n"
}

fn compared(script: Str, first: Str, second: Str) -> Text {
  compare(
    ledger_of(script),
    Point.read(first) else panic("a point"),
    Point.read(second) else panic("a point"),
  )
}

test "a comparison has the frames that moved or were added" {
  expect compared(three_days, "2027-01-04", "2027-01-06") == """
    frame    at               x      y        z     rx     ry     rz
    gripper  2027-01-04       -      -        -      -      -      -
    gripper  2027-01-06   0.000  0.000  120.000  0.000  0.000  0.000
    vise     2027-01-04   0.000  0.000    0.000  0.000  0.000  0.000
    vise     2027-01-06  -1.500  0.000    0.000  0.000  0.000  0.125
    vise     change      -1.500  0.000    0.000  0.000  0.000  0.125

    """

  expect compared(three_days, "3", "1")
    .ends_with("change   1.500  0.000    0.000  0.000  0.000  -0.125\n")
}

test "a session counts from the moment of its commit" {
  (point, session) = each(
    ("0000-01-01", "0"),
    ("2027-01-03", "0"),
    ("2027-01-04", "1"),
    ("2027-01-05", "1"),
    ("2027-01-05T23:59:59.999999Z", "1"),
    ("2027-01-06T00:00:00Z", "3"),
    ("2027-01-05T19:00:00-05:00", "3"),
    ("9999-12-31", "3"),
  )

  expect compared(three_days, point, session) == "no offset differs\n"
}

fn warning_at(script: Str, text: Str) -> Text? {
  point = Point.read(text) else panic("a point")
  point.clock_warning(ledger_of(script), time.parse("2027-02-01T00:00:00Z") else panic("a time"))
}

test "a clock that was set back is warned of, and no session is taken out of turn" {
  script = three_days
    + "\n1970-01-01T00:00:00Z begin\n1970-01-01T00:00:01Z jog table z=1\n1970-01-01T00:00:02Z commit"
  expect compared(script, "2027-01-04", "1") == "no offset differs\n"
  expect compared(script, "2027-01-06", "4") == "no offset differs\n"
  expect warning_at(script, each("2027-01-04", "2027-01-06"))
      ?.starts_with("the clock was set back after session 3,")
    == true

  // Dates after the next commit that's in order are sure again.
  mended = script + "\n2027-01-08T00:00:00Z begin\n2027-01-08T00:00:01Z commit"
  expect warning_at(mended, "2027-01-07") is not none
  expect warning_at(mended, each("2027-01-08", "4")) is none
}

test "commits that share a stamp don't look like a wrong clock" {
  script = three_days + "\n2027-01-06T00:00:00Z begin\n2027-01-06T00:00:00Z commit"
  expect warning_at(script, each("2027-01-05", "2027-01-06")) is none
}

// Types a change, and returns it as it reads back from the frame's history.
fn as_listed(typed: Str) -> Event {
  state = ledger_of("""
    2027-01-04T08:00:00Z begin
    2027-01-04T08:02:00Z {typed}
    """)

  words = history(state, "vise").lines()[1].words().list()
  event_of("{words[1]} vise {words[2..].join(" ")}")
}

test "history leaves out no axis of an add, even if some of its numbers are 0" {
  axis = each(Axis.all)
  numbers =
    each("0:0..3", "0:-3..0", "0:-0.001..0.001", "3:0..3", "-3:-3..0", "2:2..2", "-2:-3..-1")
  typed = "add vise {axis.name}={numbers}"
  expect as_listed(typed) == event_of(typed)
}

test "history words any jog so that it reads back the same" (correction: Offset) {
  words = describe_change(:jog(correction)).words().list()
  if correction == Offset {} {
    expect words == ["jog"]
  } else {
    expect event_of("jog vise {words[1..].join(" ")}") is :change(made)
      and made.change == :jog(correction)
  }
}
