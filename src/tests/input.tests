// How a session's lines end it: pipes and terminals, rejections, and carriage returns.
import server/scenarios { CommandResult, run_command, start_command }
import ../main { with_empty_disk }
import ./helpers {
  TypedLines, answer_for, calibrate, check_session, first_offsets, jogged_offsets, opened,
  output_of, session_under_way, two_jogs, with_cell, words_of,
}
import ./plain_input { Expected, Typed }

test "a correction after a piped commit discards the session" with scenarios {
  with_cell(() => {
    expect calibrate("jog vise x=1\ncommit\njog gripper z=0.5\ncommit\n") == CommandResult {
      exit_code: 1,
      stdout: "session 2 {opened}" + answer_for("vise", x: "501.000", rz: "90.000"),
      stderr: "line 3 is rejected: nothing may follow the commit on line 2\n"
        + "session 2 is discarded: a line followed its commit\n",
    }

    expect output_of("show") == first_offsets
  })
}

test "a piped commit waits for the end of the input, past blank lines and comments" with scenarios {
  with_cell(() => {
    process = session_under_way()
    process.type_text("{each("commit", "commit anyway")}\n\n")
    process.type_bytes(concat([" # 90", [0xb0], "\r\n"]))
    expect process.wait_for_exit(1m) is none
    expect output_of("show") == first_offsets
    process.close_input()
    expect (process.wait_for_exit(1s), process.stderr()) == (0, "")
    expect output_of("show") == jogged_offsets
  })
}

test "any other line after a piped commit discards the session at once" with scenarios {
  with_cell(() => {
    process = session_under_way()
    process.type_text("commit\n# no, wait\n")
    process.type_bytes(each("cancel", "commit", "undo", "jig", "jog vise x=1", [0xff]))
    process.type_text("\njig\n")
    expect process.wait_for_exit(1s) == 1
    expect process.stderr() == """
      line 5 is rejected: nothing may follow the commit on line 3
      session 2 is discarded: a line followed its commit

      """

    expect output_of("show") == first_offsets
    expect words_of("history vise")[3..]
      == ["session 2 by bob, canceled, so not applied", "jog x=0.250 rz=-1.000"]
  })
}

test "a commit at a terminal takes effect at once, wherever the output goes" with scenarios {
  with_cell(() => {
    process =
      start_command("cell session bob", has_piped_output: each(false, true), has_terminal: true)
    process.type_text("{two_jogs}commit\n")
    expect process.wait_for_exit(1s) == 0
    expect output_of("show") == jogged_offsets
  })
}

test "input is piped even if the output goes to a terminal" with scenarios {
  with_cell(() => {
    process =
      start_command("cell session bob", piped_input: "commit\n{two_jogs}", has_terminal: true)
    expect process.wait_for_exit(1s) == 1
  })
}

test "a run of piped sessions leaves only the whole ones" with scenarios {
  with_empty_disk(() => {
    setup = "add vise x=500:495..505\nadd tool z=100:99..101\ncommit\n\n# checked twice\n"
    check_session(1, "ann", setup, CommandResult {
      stdout: answer_for("vise", x: "500.000")
        + answer_for("tool", z: "100.000")
        + "session 1 is committed\n",
    })

    check_session(2, "bob", "jog vise x=1\ncommit\njog tool z=0.5\ncommit\n", CommandResult {
      exit_code: 1,
      stdout: answer_for("vise", x: "501.000"),
      stderr: "line 3 is rejected: nothing may follow the commit on line 2",
    })

    expect output_of("compare 1 2") == "no offset differs\n"
    check_session(3, "bob", "jog vise x=9\njog vise x=1\ncommit\n", CommandResult {
      exit_code: 1,
      stdout: answer_for("vise", x: "501.000"),
      stderr: "anyway",
    })

    second_thoughts = "jog vise x=9\njog vise x=2\ncommit anyway\n# no, wait\ncancel\n"
    check_session(4, "bob", second_thoughts, CommandResult {
      exit_code: 1,
      stdout: answer_for("vise", x: "502.000"),
      stderr: "line 5 is rejected: nothing may follow the commit on line 3",
    })

    pasted = "add vi\u{200b}se x=1:0..2\ncommit\n"
    check_session(5, "cy", pasted, CommandResult { exit_code: 1, stderr: "U+200B" })

    retyped = "add v\u{456}se x=1:0..2\ncommit\nadd jig_2.b x=1:0..2\njog tool z=0.5\ncommit anyway"
    check_session(6, "zo\u{eb}", retyped, CommandResult {
      stdout: answer_for("jig_2.b", x: "1.000")
        + answer_for("tool", z: "100.500")
        + "session 6 is committed\n",
      stderr: "U+0456",
    })

    expect output_of("show") == """
      frame          x      y        z     rx     ry     rz
      jig_2.b    1.000  0.000    0.000  0.000  0.000  0.000
      tool       0.000  0.000  100.500  0.000  0.000  0.000
      vise     500.000  0.000    0.000  0.000  0.000  0.000

      """
  })
}

const inner_return = "a carriage return can't be inside a line"

test "a carriage return doesn't hide a request in a comment" with scenarios {
  with_empty_disk(() => {
    setup = "add vise x=500:495..505\r\n# probe run\r \r\n\radd tool z=100:99..101\r\n"
    check_session(1, "ann", "{setup}commit\r\n# done\r", CommandResult {
      stdout: answer_for("vise", x: "500.000")
        + answer_for("tool", z: "100.000")
        + "session 1 is committed\n",
    })

    hidden_jog = "jog vise x=1\n# then the tool\rjog tool z=0.5\ncommit\n"
    check_session(2, "bob", hidden_jog, CommandResult {
      exit_code: 1,
      stdout: answer_for("vise", x: "501.000"),
      stderr: "line 2 is rejected: {inner_return}\n",
    })

    check_session(3, "bob", "jog vise x=1\ncommit\n# done\rcancel\r", CommandResult {
      exit_code: 1,
      stdout: answer_for("vise", x: "501.000"),
      stderr: "line 3 is rejected: nothing may follow the commit on line 2\n",
    })

    split_jog = "jog tool\rz=0.5\njog vise x=0.25\njog tool z=0.25\ncommit anyway\n"
    check_session(4, "cy", split_jog, CommandResult {
      stdout: answer_for("vise", x: "500.250")
        + answer_for("tool", z: "100.250")
        + "session 4 is committed\n",
      stderr: "line 1 is rejected: {inner_return}\n",
    })
  })
}

fn rejected_line(printed: Str) -> Int? {
  (try printed.strip_prefix("line ")).cut_text(" is rejected: ").0.to_int()
}

// Checks that a session takes this text for these lines.
fn check_text(text: Str, input: [Typed], is_piped: Bool) {
  result = run_command("cell session ann", input: text, has_terminal: not is_piped)
  expect result.exit_code is 0 | 1
  expected = plain_input.expected_of(input, is_piped)
  expect expected == Expected {
    commits: result.exit_code == 0,
    jogs: words_of("history vise").count(line => line == "jog x=0.001"),
    undone_jogs: words_of("history vise").count(line => line == "undo jog x=0.001"),
    rejected: result.stderr.lines().filter_map(line => rejected_line(line)),
  }

  applied = if expected.commits { expected.jogs - expected.undone_jogs } else { 0 }
  expect output_of("show").contains(" 500.{applied.zero_pad(3)} ")
}

fn check_input(input: [Typed], is_piped: Bool) {
  check_text(plain_input.text_of(input), input, is_piped)
}

test "any lines around a commit end a session as a plain model says" (
  before: TypedLines,
  is_anyway: Bool,
  after: TypedLines,
) with scenarios {
  commit = if is_anyway { Typed.commit_anyway } else { Typed.commit }
  with_cell(() => check_input(before + [commit] + after, is_piped: each(true, false)))
}

type Pieces = List<Typed> where it.size <= 3

type JoinedLines = List<Pieces> where it.size <= 3

test "wherever carriage returns fall, each request is applied or reported" (
  before: JoinedLines,
  after: JoinedLines,
) with scenarios {
  lines = before + [[Typed.commit_anyway].list()] + after
  ending = each("\n", "\r\n", "\r\r\n\r")
  text = lines.map(pieces => pieces.map(piece => piece.line).join("\r")).join(ending)
  with_cell(() => check_text(text, lines.map(pieces => plain_input.joined(pieces)), is_piped: true))
}

test "no line makes a session forget a rejection" with scenarios {
  rejected = each(Typed.too_far, Typed.bad_revert, Typed.undo, Typed.nonsense)
  with_cell(() => check_input([rejected, each(Typed.all), :commit], is_piped: each(true, false)))
}

test "no run of lines makes a session forget a rejection" (between: TypedLines) with scenarios {
  input = [Typed.too_far].list() + between + [Typed.commit]
  with_cell(() => check_input(input, is_piped: each(true, false)))
}

test "an undo passes over a rejected line, and doesn't make up for it" with scenarios {
  passed_over = each(Typed.too_far, Typed.nonsense, Typed.blank, Typed.comment)
  input: List<Typed> = [:jog, :jog, passed_over, :undo, each(Typed.commit, Typed.commit_anyway)]
  with_cell(() => check_input(input, is_piped: each(true, false)))
}
