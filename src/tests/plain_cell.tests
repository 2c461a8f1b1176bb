// A plain model of the spec, which shares no code with the program. Numbers are counted in steps of
// 0.333, so that they use all three decimal places.

pub type Part = fixture | tool
pub type Direction = x | y | z | rx | ry | rz
pub type Steps = Int where -4 <= it <= 4
pub type Room = Int where 0 <= it <= 6
pub data Span { start: Steps, below: Room, above: Room }
pub data Nudge { direction: Direction, amount: Steps }

// What a technician types.
pub type Line =
  | add(part: Part, x: Span, others: [Span?; 5])
  | add_outside(part: Part, direction: Direction)
  | jog(part: Part, nudge: Nudge)
  | jog_two(part: Part, first: Nudge, second: Nudge)
  | limit(part: Part, direction: Direction, low: Steps, width: Room)

pub data Position { value: Int = 0, low: Int = 0, high: Int = 0 }

// Each frame has a position for each direction.
pub type Cell = Map<Part, List<Position>>

pub fn number(steps: Int) -> Text {
  size = steps.abs() * 333
  "{if steps < 0 { "-" } else { "" }}{size / 1000}.{(size % 1000).zero_pad(3)}"
}

pub fn Line.part(self) -> Part {
  match self {
    :add(part, _, _) | :add_outside(part, _) | :jog(part, _) => part
    :jog_two(part, _, _) | :limit(part, _, _, _) => part
  }
}

fn Line.verb(self) -> Str {
  match self {
    :add(_, _, _) | :add_outside(_, _) => "add"
    :jog(_, _) | :jog_two(_, _, _) => "jog"
    :limit(_, _, _, _) => "limit"
  }
}

// What the line says of a direction, if it names it. A jog has only a value, and a limit has none.
fn Line.says(self, direction: Direction) -> Position? {
  match self {
    :add(_, x, others) => {
      span = if direction is :x { x } else { try others[Int(direction) - 1] }
      Position { value: span.start, low: span.start - span.below, high: span.start + span.above }
    }
    :add_outside(_, named) if named == direction => Position { value: 2, low: -1, high: 1 }
    :jog(_, nudge) | :jog_two(_, nudge, _) if nudge.direction == direction => Position {
      value: nudge.amount,
    }
    :jog_two(_, _, nudge) if nudge.direction == direction => Position { value: nudge.amount }
    :limit(_, named, low, width) if named == direction => Position { low, high: low + width }
    else => none
  }
}

fn Line.word(self, direction: Direction, said: Position) -> Text {
  range = "{number(said.low)}..{number(said.high)}"
  match @verb() {
    "add" => "{direction.name}={number(said.value)}:{range}"
    "jog" => "{direction.name}={number(said.value)}"
    else => "{direction.name}={range}"
  }
}

// The directions are typed backward, since their order mustn't matter.
pub fn Line.typed(self) -> Text {
  var text = "{@verb()} {@part().name}"
  for direction in Direction.all.reversed() {
    if @says(direction) is some(said) { text.add(" {@word(direction, said)}") }
  }

  text
}

// The line as `history` lists it.
pub fn Line.listed(self) -> Text {
  var text = Text(@verb())
  for direction in Direction.all {
    if @says(direction) is some(said) and (said != Position {} or @verb() == "limit") {
      text.add(" {@word(direction, said)}")
    }
  }

  text
}

fn Position.breach(self, part: Part, direction: Direction) -> Text? {
  if @low <= @value <= @high { return none }
  "{part.name} axis {direction.name} would be {number(@value)}, "
    + "outside {number(@low)}..{number(@high)}"
}

// Carries out the line, or returns why it's rejected.
pub fn Line.carry_out(self, edit cell: Cell) -> Text? {
  name = @part().name
  if @verb() == "add" and cell.has(@part()) { return "there's already a frame named {name}" }
  if @verb() != "add" and not cell.has(@part()) { return "there's no frame named {name}" }
  var frame = copy cell.get(@part()) else List.filled(6, Position {})
  for index, direction in Direction.all {
    said = @says(direction) else continue
    next = match @verb() {
      "add" => said
      "jog" => Position { ..frame[index], value: frame[index].value + said.value }
      else => Position { ..said, value: frame[index].value }
    }

    if next.breach(@part(), direction) is some(reason) { return reason }
    frame[index] = next
  }

  cell[@part()] = frame
  none
}

// The cell just before a committed session, and at its commit.
pub data Committed { before: Cell, after: Cell }

// What a revert prints, and its line in each frame's history.
pub data Reverted { answers: Text = "", listed: List<(Part, Text)> = [] }
pub data Rejected { reason: Text }

type Aspect = value | limits

fn Position.of(self, aspect: Aspect) -> (Int, Int) {
  if aspect is :value { (@value, @value) } else { (@low, @high) }
}

// Returns the session's changes, by frame and then by direction.
fn Committed.changes(self) -> List<(Part, Int, Aspect)> {
  var changes = List<(Part, Int, Aspect)>()
  for part in Part.all {
    was = @before.get(part) else continue
    for index in 0..6 {
      for aspect in Aspect.all {
        if was[index].of(aspect) != @after[part][index].of(aspect) {
          changes.push((part, index, aspect))
        }
      }
    }
  }

  changes
}

// Carries out `revert N [FRAME ...]`. The past has the committed sessions, by number.
pub fn revert(edit cell: Cell, past: Map<Int, Committed>, n: Int, parts: [Part]) -> Reverted
    fails Rejected {
  session = past.get(n) else fail Rejected { reason: "session {n} isn't committed" }
  changes = session.changes().filter(change => parts.is_empty() or parts.has(change.0))
  for part in parts {
    if not changes.any(change => change.0 == part) {
      fail Rejected { reason: "session {n} has nothing to revert in {part.name}" }
    }
  }

  if changes.is_empty() {
    fail Rejected { reason: "session {n} has nothing to revert" }
  }

  var next = copy cell
  for (part, index, aspect) in changes {
    if cell[part][index].of(aspect) != session.after[part][index].of(aspect) {
      axis = Direction.all[index].name
      fail Rejected { reason: "{part.name} axis {axis} has changed since session {n}" }
    }

    (was, now) = (session.before[part][index], next[part][index])
    next[part][index] = if aspect is :value {
      Position { ..now, value: was.value }
    } else {
      Position { ..was, value: now.value }
    }
  }

  var reverted = Reverted {}
  for part in Part.all {
    if parts.is_empty() and session.after.has(part) and not session.before.has(part) {
      reverted.answers.add("{part.name} stays, since session {n} added it\n")
    }

    if next.get(part) == cell.get(part) { continue }
    var listed = "revert {n}"
    for index, direction in Direction.all {
      at = next[part][index]
      if at.breach(part, direction) is some(reason) { fail Rejected { reason } }
      if at != cell[part][index] {
        listed.add(" {direction.name}={number(at.value)}:{number(at.low)}..{number(at.high)}")
      }
    }

    reverted.answers.add("{part.name} {offset_of(next[part])}\n")
    reverted.listed.push((part, listed))
  }

  cell = next
  reverted
}

// An accepted line, with the whole cell as it was just before, and its lines in the histories.
pub data Undoable {
  number: Int,
  before: Cell,
  listed: List<(Part, Text)>,
  reverted: Int? = none,  // the session, if the line is a revert
}

// What an undo of the line prints.
pub fn Undoable.answers(self) -> Text {
  var answers = "line {@number} is undone\n"
  for (part, _) in @listed {
    answers.add(
      if @before.get(part) is some(frame) {
        "{part.name} {offset_of(frame)}\n"
      } else {
        "{part.name} is no longer a frame\n"
      }
    )
  }

  answers
}

// An offset, as a session or `history` prints it.
pub fn offset_of(frame: [Position]) -> Text {
  Direction.all.map(direction => "{direction.name}={number(frame[Int(direction)].value)}").join(" ")
}

fn row(label: Str, steps: [Int]) -> Text { "{label} {steps.map(count => number(count)).join(" ")}" }

fn values(cell: Cell, part: Part) -> List<Int>? { (try cell.get(part)).map(at => at.value) }

const axes = "x y z rx ry rz"

// These are the lines that the commands print, with one space between words.
pub fn shown(cell: Cell) -> List<Text> {
  ["frame {axes}"].list() + Part.all.filter_map(part => row(part.name, try values(cell, part)))
}

pub fn shown_with_limits(part: Part, frame: [Position]) -> List<Text> {
  [
    "frame {axes}",
    row(part.name, frame.map(at => at.value)),
    row("low limit", frame.map(at => at.low)),
    row("high limit", frame.map(at => at.high)),
  ]
}

pub fn compared(first: Str, before: Cell, second: Str, after: Cell) -> List<Text> {
  var lines = List<Text>()
  for part in Part.all {
    (from, to) = (values(before, part), values(after, part))
    if from == to { continue }
    for (point, offset) in [(first, from), (second, to)] {
      label = "{part.name} {point}"
      lines.push(if offset is some(steps) { row(label, steps) } else { "{label} - - - - - -" })
    }

    if from is some(start) and to is some(end) {
      lines.push(row("{part.name} change", List.filled_by(6, index => end[index] - start[index])))
    }
  }

  if lines.is_empty() { ["no offset differs"] } else { ["frame at {axes}"].list() + lines }
}
