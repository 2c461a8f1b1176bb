// Edits, their answers and rejections, and how a session ends.
import server/scenarios { CommandResult, main_host, run_command }
import ../main { with_empty_disk }
import ./faults { lasting_offsets }
import ./helpers {
  add_to_journal, answer_for, calibrate, check_session, finish_with, first_offsets, jogged_offsets,
  opened, output_of, session_under_way, two_jogs, with_cell, words_of,
}

test "a session prints each new offset, and commits them together" with scenarios {
  with_cell(() => {
    expect output_of("show") == first_offsets
    expect calibrate("{two_jogs}commit\n") == CommandResult {
      stdout: "session 2 {opened}"
        + answer_for("vise", x: "500.250", rz: "89.000")
        + answer_for("gripper", z: "119.500")
        + "session 2 is committed\n",
    }

    expect output_of("show") == jogged_offsets
  })
}

test "a session that isn't committed changes nothing" with scenarios {
  with_cell(() => {
    (ending, reason) =
      each(("cancel\ncommit\n", "it was canceled"), ("", "the input ended without a commit"))
    result = calibrate("{two_jogs}{ending}")
    expect (result.exit_code, result.stderr) == (1, "session 2 is discarded: {reason}\n")
    expect output_of("show") == first_offsets
  })
}

test "a rejected correction names its axis, and holds up a plain commit" with scenarios {
  with_cell(() => {
    result = calibrate("{two_jogs}jog vise x=1 rz=-1.001\ncommit\n")
    expect result.exit_code == 1
    expect result.stderr == """
      line 3 is rejected: vise axis rz would be 87.999, outside 88.000..92.000
      line 4 is rejected: an earlier line was rejected, so type 'commit anyway' or 'cancel'
      session 2 is discarded: the input ended without a commit

      """

    expect output_of("show") == first_offsets
  })
}

test "a session goes on after a rejected line" with scenarios {
  with_cell(() => {
    (line, message) = each(
      ("jog vise x=1 y=1", "vise axis y would be 1.000, outside 0.000..0.000"),
      ("limit vise x=0..1", "vise axis x would be 500.000, outside 0.000..1.000"),
      ("jog vice x=1", "there's no frame named vice"),
      ("add vise x=0:0..1", "there's already a frame named vise"),
      ("jog vise", "expected jog FRAME AXIS=AMOUNT ..."),
      ("revert 1", "session 1 has nothing to revert"),
      ("revert vise", "expected revert N [FRAME ...]"),
      ("undo", "there's nothing to undo"),
      ("undo 1", "expected undo"),
    )

    result = calibrate("{line}\n{two_jogs}commit anyway\n")
    expect (result.exit_code, result.stderr) == (0, "line 1 is rejected: {message}\n")
    expect output_of("show") == jogged_offsets
  })
}

test "a name that only looks like a frame's can't be added" with scenarios {
  with_cell(() => {
    (name, code) = each(("vi\u{200b}se", "U+200B"), ("v\u{456}se", "U+0456"))
    result = calibrate("add {name} x=1:0..2\n{two_jogs}commit anyway\n")
    expect (result.exit_code, result.stderr)
      == (0, "line 1 is rejected: a new frame's name has to be ASCII, but this one has {code}\n")
    expect output_of("show") == jogged_offsets
    expect run_command("cell history {name}").exit_code == 1
  })
}

test "a frame that the journal has under a name outside ASCII is still of use" with scenarios {
  with_cell(() => {
    name = each("vi\u{200b}se", "\u{e9}tau")
    main_host().run_function(() => add_to_journal(name))
    lines = "limit {name} x=0..5\njog {name} x=3\ncommit\n"
    expect run_command("cell session zo\u{eb}", input: lines).exit_code == 0
    expect words_of("show").has("{name} 4.000 0.000 0.000 0.000 0.000 0.000")
    expect words_of("show {name}").has("high limit 5.000 0.000 0.000 0.000 0.000 0.000")
    expect words_of("history {name}").has("session 3 by zo\u{eb}, committed at")
    expect words_of("compare 2 3").has("{name} change 3.000 0.000 0.000 0.000 0.000 0.000")
    expect calibrate("revert 3 {each("", name)}\ncommit\n").exit_code == 0
    expect words_of("show").has("{name} 1.000 0.000 0.000 0.000 0.000 0.000")
  })
}

test "a wrong folder, frame or technician is an error" with scenarios {
  with_cell(() => {
    expect run_command("cel {each("show", "sessions")}")
      == CommandResult { exit_code: 3, stderr: "offsets: that folder has no journal\n" }
    expect run_command("cell {each("show", "history")} vice")
      == CommandResult { exit_code: 1, stderr: "offsets: there's no frame named vice\n" }
    expect run_command("cell session '{each(" ", "a\nb", "a\u{1b}b")}'").exit_code == 2
  })
}

test "a session whose answers can't be printed is discarded" with scenarios {
  with_cell(() => {
    process = session_under_way()
    process.close_output()
    process.type_text("jog vise x=1\ncommit\n")
    expect process.wait_for_exit(1m) == 3
    expect process.stderr().starts_with("session 2 is discarded")
    expect lasting_offsets() == first_offsets
  })
}

test "a session that's committed exits with 0, even if it can't print that" with scenarios {
  with_cell(() => {
    process = session_under_way()
    process.close_output()
    finish_with(process, "commit\n")
    expect process.wait_for_exit(1m) == 0
    expect process.stderr().starts_with("session 2 is committed, but that couldn't be printed")
    expect lasting_offsets() == jogged_offsets
  })
}

test "jogs reach their limits exactly, and are read back as they were made" with scenarios {
  with_empty_disk(() => {
    setup = """
      add vise x=500:495..505 rz=180:175..185
      add tool y=0:-0.3..0.3 rx=-90:-91..-89
      jog tool y=0.1
      jog tool y=0.2
      jog vise rz=1e-3 x=1.0000
      commit
      """

    check_session(1, "ann", setup, CommandResult {
      stdout: answer_for("vise", x: "500.000", rz: "180.000")
        + answer_for("tool", rx: "-90.000")
        + answer_for("tool", y: "0.100", rx: "-90.000")
        + answer_for("tool", y: "0.300", rx: "-90.000")
        + answer_for("vise", x: "501.000", rz: "180.001")
        + "session 1 is committed\n",
    })

    to_limits = "jog vise rz=9 x=9\njog vise rz=4.999\njog tool y=-0.6 rx=-1\ncommit anyway\n"
    check_session(2, "bob", to_limits, CommandResult {
      stdout: answer_for("vise", x: "501.000", rz: "185.000")
        + answer_for("tool", y: "-0.300", rx: "-91.000")
        + "session 2 is committed\n",
      stderr: "line 1 is rejected: vise axis x would be 510.000, outside 495.000..505.000",
    })

    check_session(3, "cy", "jog vise x=0.0005\njog vise x=-1\n", CommandResult {
      exit_code: 1,
      stdout: answer_for("vise", x: "500.000", rz: "185.000"),
      stderr: "line 1 is rejected: axis x: '0.0005' isn't a number",
    })

    expect output_of("compare 9999-12-31 1") == """
      frame  at                x       y      z       rx     ry       rz
      tool   9999-12-31    0.000  -0.300  0.000  -91.000  0.000    0.000
      tool   1             0.000   0.300  0.000  -90.000  0.000    0.000
      tool   change        0.000   0.600  0.000    1.000  0.000    0.000
      vise   9999-12-31  501.000   0.000  0.000    0.000  0.000  185.000
      vise   1           501.000   0.000  0.000    0.000  0.000  180.001
      vise   change        0.000   0.000  0.000    0.000  0.000   -4.999

      """

    expect run_command("cell compare 1 4")
      == CommandResult { exit_code: 1, stderr: "offsets: there's no session 4\n" }
    expect run_command("cell history Vise")
      == CommandResult { exit_code: 1, stderr: "offsets: there's no frame named Vise\n" }
    no_such_day = run_command("cell compare 2027-02-30 1")
    expect (no_such_day.exit_code, no_such_day.stdout) == (2, "")
    expect no_such_day.stderr.contains("date")
  })
}
