// Runs sessions on the program and on the model in plain_cell.tests, and compares all that they
// say.
import sim
import time
import server/scenarios { move_clock, power_loss, run_command, start_command }
import ../main { with_empty_disk }
import ./helpers { finish_with, opened, words_of }
import ./plain_cell { Cell, Committed, Line, Nudge, Part, Span, Undoable }

type Ending = commit | cancel | end_of_input | killed | power_cut

type SessionsBack = Int where 0 <= it <= 4

type Parts = List<Part> where it.size <= 3

type Request = line(Line) | revert(back: SessionsBack, parts: Parts) | undo

data Shift { lines: List<Request>, ending: Ending } where lines.size <= 8

type Shifts = List<Shift> where it.size <= 6

// The lines that a shift adds to the frames' histories, and those of its own that aren't undone.
data Accepted { listed: List<(Part, Text)> = [], standing: List<Undoable> = [] }

// What `sessions` lists under the heading of the session with this number.
fn Accepted.summary(self, number: Int) -> List<Text> {
  var edited = "", reverted = ""
  for part in Part.all {
    if @standing.any(line => line.listed.any(entry => entry.0 == part)) {
      edited.add(" {part.name}")
    }
  }

  for session in 0..number {
    if @standing.any(line => line.reverted == session) { reverted.add(" {session}") }
  }

  ["edited{edited}", "reverted{reverted}"].filter(line => line.has(' '))
}

// Works a shift, and checks each answer against the model.
fn work(shift: Shift, number: Int, edit cell: Cell, past: Map<Int, Committed>) -> Accepted {
  var accepted = Accepted {}, answers = "session {number} {opened}", errors = ""
  if number == 1 {
    errors.add("journal: journal wasn't in cell, so a new empty one was created there\n")
  }

  process = start_command("cell session bob")
  for index, request in shift.lines {
    before = copy cell
    match request {
      :line(line) => {
        process.type_text("{line.typed()}\n")
        if line.carry_out(edit cell) is some(reason) {
          errors.add("line {index + 1} is rejected: {reason}\n")
        } else {
          listed = [(line.part(), line.listed())].list()
          accepted.listed.extend(listed)
          accepted.standing.push(Undoable { number: index + 1, before, listed })
          answers.add("{line.part().name} {plain_cell.offset_of(cell[line.part()])}\n")
        }
      }
      :revert(back, parts) => {
        session = (number - back).abs()
        process.type_text("revert {session} {parts.map(part => part.name).join(" ")}\n")
        reverted = plain_cell.revert(edit cell, past, session, parts) catch rejected {
          errors.add("line {index + 1} is rejected: {rejected.reason}\n")
          continue
        }

        accepted.listed.extend(reverted.listed)
        accepted.standing.push(Undoable {
          number: index + 1,
          before,
          listed: reverted.listed,
          reverted: session,
        })

        answers.add(reverted.answers)
      }
      :undo => {
        process.type_text("undo\n")
        latest = accepted.standing.pop() else {
          errors.add("line {index + 1} is rejected: there's nothing to undo\n")
          continue
        }

        cell = latest.before
        for (part, line) in latest.listed { accepted.listed.push((part, "undo {line}")) }
        answers.add(latest.answers())
      }
    }
  }

  _ = process.wait_for_exit(1s)
  expect (process.stdout(), process.stderr()) == (answers, errors)
  match shift.ending {
    :commit => finish_with(process, "commit anyway\n")
    :cancel => process.type_text("cancel\n")
    :end_of_input => process.close_input()
    :killed => process.signal(:kill)
    :power_cut => power_loss()
  }

  expect (process.wait_for_exit(1s) == 0) == (shift.ending is :commit)
  accepted
}

table outcome_words(ending: Ending) -> Str {
  :commit                  => "committed at"
  :cancel or :end_of_input => "canceled, so not applied"
  :killed or :power_cut    => "unfinished, so not applied"
}

fn check_show(cell: Cell) {
  expect words_of("show") == plain_cell.shown(cell)
  for part, frame in cell {
    expect words_of("show {part.name}") == plain_cell.shown_with_limits(part, frame)
  }
}

// There's one shift a day. The first adds a frame with room on every axis, so that jogs often fit.
fn check_against_model(shifts: [Shift]) {
  roomy = Span { start: 0, below: 3, above: 4 }
  setup = Shift { lines: [:line(:add(:fixture, roomy, [some(roomy); 5]))], ending: :commit }
  day_zero = Clock.now()
  var cells: List<Cell> = [Map()], histories = Map<Part, List<Text>>()
  var past = Map<Int, Committed>(), sessions = List<Text>()
  for index, shift in [setup].list() + shifts {
    move_clock(24h)
    var cell = copy cells[index]
    accepted = work(shift, index + 1, edit cell, past)
    heading = "session {index + 1} by bob, {outcome_words(shift.ending)}"
    sessions.append([heading].list() + accepted.summary(index + 1))
    if shift.ending is :commit {
      past[index + 1] = Committed { before: cells[index], after: cell }
    }

    for part, lines in accepted.listed.group_by(line => line.0) {
      edit history = histories.get_or_insert(part, [])
      history.push(heading)
      history.append(lines.map(line => line.1))
      if shift.ending is :commit and cell.get(part) is some(frame) {
        history.push("result {plain_cell.offset_of(frame)}")
      }
    }

    cells.push(if shift.ending is :commit { cell } else { copy cells[index] })
    check_show(cells[index + 1])
  }

  power_loss()
  check_show(cells[cells.size - 1])
  expect words_of("sessions") == sessions
  for part in Part.all {
    if histories.get(part) is some(history) {
      expect words_of("history {part.name}") == history
    } else {
      expect run_command("cell history {part.name}").exit_code == 1
    }
  }

  // Each session is compared with a day, forward or backward.
  for session, before in cells {
    day = (session + 2) % cells.size
    date = "{time.date(day_zero + 24h * day)}"
    expect words_of("compare {session} {date}")
      == plain_cell.compared("{session}", before, date, cells[day])
  }
}

test "any run of sessions and restarts matches a plain model" (shifts: Shifts) with scenarios {
  with_empty_disk(() => check_against_model(shifts))
}

test "frames and limits last only if their session commits" with scenarios {
  add_tool = Request.line(:add(:tool, Span { start: 0, below: 0, above: 3 }, [none; 5]))
  widen = Request.line(:limit(:fixture, :rx, 0, 6))
  jogs: List<Request> = [
    :line(:jog(:tool, Nudge { direction: :x, amount: 1 })),
    :line(
      :jog_two(:fixture, Nudge { direction: :rx, amount: 3 }, Nudge { direction: :y, amount: -1 })
    ),
  ]

  first = Shift { lines: [add_tool, widen].list() + jogs, ending: each(Ending.all) }
  with_empty_disk(() => check_against_model([first, Shift { lines: jogs + jogs, ending: :commit }]))
}

// Reverts only meet other edits if those crowd onto a few axes, and most sessions commit.
type Crowded =
  | jog(Part, on_x: Bool, is_up: Bool)
  | limit(Part, on_x: Bool, low: plain_cell.Steps)
  | revert(Part?)

fn crowded_request(drawn: Crowded) -> Request {
  match drawn {
    :jog(part, on_x, is_up) => :line(:jog(part, Nudge {
      direction: if on_x { :x } else { :rz },
      amount: if is_up { 1 } else { -1 },
    }))
    :limit(part, on_x, low) => :line(:limit(part, if on_x { :x } else { :rz }, low, 3))
    :revert(part) =>
      :revert(sim.one_of([1, 1, 2, 3]), if part is some(named) { [named] } else { [] })
  }
}

type CrowdedLines = List<Crowded> where it.size <= 6

test "reverts among edits of the same axes match a plain model" (drawn: [CrowdedLines; 6])
    with scenarios {
  roomy = Span { start: 0, below: 3, above: 4 }
  var shifts = drawn.map(lines => Shift {
    lines: lines.map(line => crowded_request(line)),
    ending: if Sim.below(4) == 0 { sim.one_of(Ending.all) } else { :commit },
  })

  shifts[0].lines.insert(0, :line(:add(:tool, roomy, [some(roomy); 5])))
  shifts[0].ending = :commit
  with_empty_disk(() => check_against_model(shifts))
}

// An undo only has work to do after a line that was accepted, so most of these lines fit.
fn slip_or_undo() -> Request {
  (part, direction) = (sim.one_of(Part.all), sim.one_of([plain_cell.Direction.x, :rz]))
  roomy = Span { start: sim.one_of([0, 1]), below: 3, above: 4 }
  match Sim.below(10) {
    0 => :line(:add(:tool, roomy, [some(roomy); 5]))
    1 => :line(:limit(part, direction, sim.one_of([-2, -1, 0]), 3))
    2 | 3 => :revert(sim.one_of([1, 1, 2]), if Sim.below(3) == 0 { [part] } else { [] })
    4..=6 => :line(:jog(part, Nudge { direction, amount: sim.one_of([-1, 1]) }))
    else => :undo
  }
}

test "undos among edits and reverts match a plain model" (endings: [Ending; 5]) with scenarios {
  shifts = endings.map(ending => Shift {
    lines: List.filled_by(8, _ => slip_or_undo()),
    ending: if Sim.below(4) == 0 { ending } else { :commit },
  })

  with_empty_disk(() => check_against_model(shifts))
}
