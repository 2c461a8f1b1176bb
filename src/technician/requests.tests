import ./wording { Rejection }

fn to_vise(take change: Change) -> Request { :change(Edit { frame: "vise", change }) }

fn mistake_in(line: [u8]) -> Text {
  _ = parse(line) catch mistake { return Rejection.mistake(mistake).reason() }
  "accepted"
}

const inner_return = "a carriage return can't be inside a line"

fn has_inner_return(line: [u8]) -> Bool {
  line.split('\r').filter(piece => piece.any(byte => not byte.is_space())).size > 1
}

test "each kind of line" {
  expect parse(each("", " \t", "# touch point 3")) is none
  expect parse("commit") == :commit
  expect parse(" commit  anyway ") == :commit_anyway
  expect parse(each("undo", " undo\t")) == :undo
  expect parse("cancel") == :cancel
  expect parse("jog vise rz=-0.25 x=+1") == to_vise(:jog(Offset { x: 1, rz: -0.25 }))
  expect parse("limit vise ry=-2..-0.5") == to_vise(:limit(:ry, -2, -0.5))
  expect parse("add vise z=120:115..125.5") == to_vise(
    :add(Offset { z: 120 }, Limits { low: Offset { z: 115 }, high: Offset { z: 125.5 } })
  )
}

test "a revert has a session's number, and any names once each, as they were typed" {
  expect parse("revert 0") == :revert(Revert { session: 0, names: [] })
  expect parse(" revert 012 vise \u{e9}tau vise 7 #a x=1")
    == :revert(Revert { session: 12, names: ["vise", "\u{e9}tau", "7", "#a", "x=1"] })
  expect mistake_in("revert {each("", "vise", "vise 3", "-1", "+1", "1.0", "1e1", "3,4")}")
    == "expected revert N [FRAME ...]"
  huge = each("9223372036854775807", "99999999999999999999")
  expect mistake_in("revert {huge} vise") == "session {huge} isn't committed"
}

test "a jog reads back as it was written" (correction: Offset) {
  words = Axis.all.map(axis => "{axis.name}={correction.on(axis)}")
  expect parse("jog vise {words.join(" ")}") == to_vise(:jog(correction))
}

test "each mistake says what's wrong" {
  expect mistake_in(each("jig vise x=1", "commit now"))
    == "expected add, jog, limit, revert, undo, commit or cancel"
  expect mistake_in("undo {each("2", "vise", "undo", "# oops")}") == "expected undo"
  expect mistake_in(each("jog vise", "jog vise 1")) == "expected jog FRAME AXIS=AMOUNT ..."
  expect mistake_in(each("add vise", "add vise x=1", "add vise x=1:2"))
    == "expected add FRAME AXIS=START:LOW..HIGH ..."
  expect mistake_in(each("limit vise x=1..2 y=1..2", "limit vise x=-5...5"))
    == "expected limit FRAME AXIS=LOW..HIGH"
  expect mistake_in("jog vise x=1 x=2") == "axis x is given twice"
  expect mistake_in("jog vise w=1") == "'w' isn't an axis: use x, y, z, rx, ry or rz"
  expect mistake_in("limit vise y=2..1") == "axis y: the low limit is above the high one"
  expect mistake_in(each("add x=0:0..1 y=0:0..1", "jog a\u{1b}b x=1")).starts_with("a frame's name")
  expect mistake_in([0xff]) == "the line isn't UTF-8"
}

type Ascii = u8 where it < 128

test "a new frame's name may have any printable ASCII character but '=' and the space" {
  code = u8(each(0..128))
  is_allowed = 33 <= code <= 126 and code != '='
  expect (mistake_in(concat(["add a", [code], "b x=0:0..1"])) == "accepted") == is_allowed
}

type Foreign = Char where Int(it) >= 128

test "whatever else is wrong with an add, it's told its name's first character outside ASCII" (
  start: List<Ascii>,
  first: Foreign,
  rest: Text,
) {
  name = concat([start.filter(byte => not byte.is_space()), "{first}{rest}"])
  line = concat(["add ", name, each(" x=0:0..1", " x=0", "")])
  message = mistake_in(line)
  if has_inner_return(line) {
    expect message == inner_return
    return
  }

  (_, some(digits)) = message.cut_text("U+") else panic("no character is named in: {message}")
  expect digits.size >= 4 and digits == digits.upper_ascii()
  expect digits.parse_digits(16) == u64(Int(first))
}

test "whatever else a line has, it's told of a carriage return just if one is inside it" (
  before: List<u8>,
  after: List<u8>,
) {
  line = concat([each("", " ", "#", "jog vise", "add \u{e9}"), before, "\r", after])
  expect (mistake_in(line) == inner_return) == has_inner_return(line)
}

test "a number is never rounded or guessed at" {
  number =
    each("", "0.0001", "1,5", "nan", "--1", "1mm", "1000000000000.001", "99999999999999999999")
  expect mistake_in("jog vise z={number}").starts_with("axis z: '{number}' isn't a number")
}

test "no line makes the parser panic" (start: Bool, line: List<u8>) {
  _ = mistake_in(concat([if start { "add vise x=" } else { "" }, line]))
}
