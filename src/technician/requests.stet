// Reads the lines that a technician types during a session.
import model/frames { Amount, Axis, Component, Limits, Offset }
import model/ledger { Change, Edit, Revert }

pub type Request = change(Edit) | revert(Revert) | undo | commit | commit_anyway | cancel

// The requests that have a usage to show.
pub type Verb = add | jog | limit | revert | undo

// Why a line isn't a request.
pub type Mistake =
  | inner_return
  | not_utf8
  | unknown_verb
  | malformed(Verb)
  | name_not_ascii(first: Char)
  | bad_name
  | huge_session(digits: Text)  // No journal has that many sessions.
  | unknown_axis(name: Text)
  | repeated_axis(Axis)
  | low_above_high(Axis)
  | bad_number(axis: Axis, text: Text)

// Returns none for a blank line or a comment.
pub fn parse(line: [u8]) -> Request? fails Mistake {
  claim if succeeds and result is some(:change(wanted)) and wanted.change is :add(_, _) {
    wanted.frame.chars.all(c => c is '!'..='~' and c != '=')
  }

  // What an editor may show as two lines is never skipped, or taken for one request.
  claim every first in 0..line.size, middle in first..line.size, last in middle..line.size {
    if not line[first].is_space() and line[middle] == '\r' and not line[last].is_space() { fails }
  }

  if line.trim().has('\r') { fail Mistake.inner_return }
  if line.trim().starts_with("#") { return none }
  text = line.utf8() else fail Mistake.not_utf8
  words = text.words().list()
  if words is ["add", name, ..] { check_new_name(name) }
  match words {
    [] => none
    ["undo"] => :undo
    ["commit"] => :commit
    ["commit", "anyway"] => :commit_anyway
    ["cancel"] => :cancel
    ["add", name, _, ..] => change_to(name, parse_add(words[2..]))
    ["jog", name, _, ..] => change_to(name, parse_jog(words[2..]))
    ["limit", name, word] => change_to(name, parse_limit(word))
    ["revert", number, ..] => :revert(parse_revert(number, words[2..]))
    ["add", ..] => fail Mistake.malformed(:add)
    ["jog", ..] => fail Mistake.malformed(:jog)
    ["limit", ..] => fail Mistake.malformed(:limit)
    ["revert"] => fail Mistake.malformed(:revert)
    ["undo", ..] => fail Mistake.malformed(:undo)
    else => fail Mistake.unknown_verb
  }
}

// Other characters can be invisible, or look like ASCII ones. Only an add is checked, since a
// journal may already have such names.
fn check_new_name(name: Str) fails Mistake {
  claim succeeds == name.chars.all(c => Int(c) <= 127)

  foreign = name.chars.first_where(c => Int(c) > 127) else return
  fail Mistake.name_not_ascii(foreign)
}

fn change_to(name: Str, take change: Change) -> Request fails Mistake {
  claim if succeeds { name.chars.all(c => c >= '!' and c != '=' and Int(c) != 127) }

  // With `=`, it's most likely an axis that was typed where the name belongs.
  if name.chars.any(c => c == '=' or c.is_space() or c.is_unsafe_to_print()) {
    fail Mistake.bad_name
  }

  :change(Edit { frame: name, change })
}

fn parse_add(words: [Str]) -> Change fails Mistake {
  var offset = Offset {}, limits = Limits {}
  for (axis, text) in by_axis(words, :add) {
    (start, some(range)) = text.cut(':') else fail Mistake.malformed(:add)
    offset.set(axis, parse_number(axis, start))
    (low, high) = parse_range(axis, range, :add)
    limits.set(axis, low, high)
  }

  :add(offset, limits)
}

fn parse_jog(words: [Str]) -> Change fails Mistake {
  var correction = Offset {}
  for (axis, text) in by_axis(words, :jog) { correction.set(axis, parse_number(axis, text)) }
  :jog(correction)
}

fn parse_limit(word: Str) -> Change fails Mistake {
  (axis, text) = split_axis(word, :limit)
  (low, high) = parse_range(axis, text, :limit)
  :limit(axis, low, high)
}

// The names aren't checked, since a journal's frames can be called anything.
fn parse_revert(number: Str, names: [Str]) -> Revert fails Mistake {
  if not number.bytes.all(byte => byte.is_digit()) { fail Mistake.malformed(:revert) }
  if number.parse_digits(10) is some(digits) and Size.of(digits) is some(session) {
    return Revert { session, names: Set.of(names.map(name => Text(name))).keys() }
  }

  fail Mistake.huge_session(number)
}

// Takes apart words such as `x=1.5`, in which each axis may appear once.
fn by_axis(words: [Str], verb: Verb) -> List<(Axis, Text)> fails Mistake {
  var found = List<(Axis, Text)>()
  for word in words {
    (axis, text) = split_axis(word, verb)
    if found.any(earlier => earlier.0 == axis) { fail Mistake.repeated_axis(axis) }
    found.push((axis, text))
  }

  found
}

fn split_axis(word: Str, verb: Verb) -> (Axis, Text) fails Mistake {
  (name, some(text)) = word.cut('=') else fail Mistake.malformed(verb)
  axis = Axis.from_name(name) else fail Mistake.unknown_axis(name)
  (axis, text)
}

fn parse_range(axis: Axis, text: Str, verb: Verb) -> (Component, Component) fails Mistake {
  if text.contains("...") { fail Mistake.malformed(verb) }  // -5...5 would end at 0.5.
  (low_text, some(high_text)) = text.cut_text("..") else fail Mistake.malformed(verb)
  low = parse_number(axis, low_text)
  high = parse_number(axis, high_text)
  if low > high { fail Mistake.low_above_high(axis) }
  (low, high)
}

fn parse_number(axis: Axis, text: Str) -> Component fails Mistake {
  if Amount.read(text) is some(amount) and Component.of(amount) is some(value) { return value }
  fail Mistake.bad_number(axis, text)
}
