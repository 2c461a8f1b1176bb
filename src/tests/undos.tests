// Taking back a session's own lines.
import server/scenarios { CommandResult, power_loss, run_command, set_disk_fault }
import ../main { with_empty_disk }
import ./faults { shown_after_fault }
import ./helpers {
  answer_for, calibrate, check_session, first_offsets, jogged_offsets, opened, output_of,
  session_under_way, two_jogs, with_cell, words_of,
}

fn undone(line: Int, answers: Str) -> Text { "line {line} is undone\n{answers}" }

test "slips are undone, and the sessions go on as if they'd never been typed" with scenarios {
  with_empty_disk(() => {
    misspelled = """
      add vise x=500:495..505
      add tol z=100:99..101
      undo
      add tool z=10:9..11
      # wrong height

      undo
      add tool z=100:99..101
      commit
      """

    check_session(1, "ann", misspelled, CommandResult {
      stdout: answer_for("vise", x: "500.000")
        + answer_for("tol", z: "100.000")
        + undone(2, "tol is no longer a frame\n")
        + answer_for("tool", z: "10.000")
        + undone(4, "tool is no longer a frame\n")
        + answer_for("tool", z: "100.000")
        + "session 1 is committed\n",
    })

    widened = """
      jog vise x=1
      limit vise x=495..510
      jog vise x=8
      undo
      undo
      jog vise x=8
      jog tool z=0.5
      commit anyway
      """

    check_session(2, "bob", widened, CommandResult {
      stdout: answer_for("vise", x: "501.000")
        + answer_for("vise", x: "501.000")
        + answer_for("vise", x: "509.000")
        + undone(3, answer_for("vise", x: "501.000"))
        + undone(2, answer_for("vise", x: "501.000"))
        + answer_for("tool", z: "100.500")
        + "session 2 is committed\n",
      stderr: "line 6 is rejected: vise axis x would be 509.000, outside 495.000..505.000",
    })

    check_session(3, "cy", "undo\njog vise x=-2\nundo\nundo\ncancel\n", CommandResult {
      exit_code: 1,
      stdout: answer_for("vise", x: "499.000") + undone(2, answer_for("vise", x: "501.000")),
      stderr: "line 4 is rejected: there's nothing to undo",
    })

    reverted = """
      revert 2
      undo
      revert 2 tool
      add jig y=5:0..10
      jog vise x=2
      undo 2
      undo
      undo
      commit anyway
      """

    check_session(4, "dee", reverted, CommandResult {
      stdout: answer_for("tool", z: "100.000")
        + answer_for("vise", x: "500.000")
        + undone(1, answer_for("tool", z: "100.500") + answer_for("vise", x: "501.000"))
        + answer_for("tool", z: "100.000")
        + answer_for("jig", y: "5.000")
        + answer_for("vise", x: "503.000")
        + undone(5, answer_for("vise", x: "501.000"))
        + undone(4, "jig is no longer a frame\n")
        + "session 4 is committed\n",
      stderr: "line 6 is rejected: expected undo",
    })

    expect output_of("compare 0 4") == """
      frame  at        x      y        z     rx     ry     rz
      tool   0         -      -        -      -      -      -
      tool   4     0.000  0.000  100.000  0.000  0.000  0.000
      vise   0         -      -        -      -      -      -
      vise   4   501.000  0.000    0.000  0.000  0.000  0.000

      """

    expect output_of("compare 2 4") == """
      frame  at          x      y        z     rx     ry     rz
      tool   2       0.000  0.000  100.500  0.000  0.000  0.000
      tool   4       0.000  0.000  100.000  0.000  0.000  0.000
      tool   change  0.000  0.000   -0.500  0.000  0.000  0.000

      """

    later = "jog vise x=3\nredo\nundo\nrevert 4\nrevert 2\ncommit anyway\n"
    check_session(5, "ann", later, CommandResult {
      stdout: answer_for("vise", x: "504.000")
        + undone(1, answer_for("vise", x: "501.000"))
        + answer_for("tool", z: "100.500")
        + answer_for("tool", z: "100.000")
        + answer_for("vise", x: "500.000")
        + "session 5 is committed\n",
      stderr: "line 2 is rejected: expected add, jog, limit, revert, undo, commit or cancel",
    })

    expect output_of("show vise") == """
      frame             x      y      z     rx     ry     rz
      vise        500.000  0.000  0.000  0.000  0.000  0.000
      low limit   495.000  0.000  0.000  0.000  0.000  0.000
      high limit  505.000  0.000  0.000  0.000  0.000  0.000

      """
  })
}

test "edits and undos can alternate, and history pairs each undo with its line" with scenarios {
  with_empty_disk(() => {
    at_0 = answer_for("a")
    at_3 = answer_for("a", x: "3.000")
    check_session(1, "ann", "add a x=0:-5..5\ncommit\n", CommandResult {
      stdout: at_0 + "session 1 is committed\n",
    })

    check_session(2, "ann", "jog a x=1\nundo\njog a x=2\nundo\njog a x=3\ncommit\n", CommandResult {
      stdout: answer_for("a", x: "1.000")
        + undone(1, at_0)
        + answer_for("a", x: "2.000")
        + undone(3, at_0)
        + at_3
        + "session 2 is committed\n",
    })

    check_session(3, "ann", "revert 2\nundo\nrevert 2\nundo\ncommit\n", CommandResult {
      stdout: at_0 + undone(1, at_3) + at_0 + undone(3, at_3) + "session 3 is committed\n",
    })

    expect output_of("compare 2 3") == "no offset differs\n"
    unknown = run_command("cell history b")
    expect (unknown.exit_code, unknown.stdout) == (1, "") and unknown.stderr.contains("frame")
    expect words_of("history a").join("\n") == """
      session 1 by ann, committed at
      add x=0.000:-5.000..5.000
      result x=0.000 y=0.000 z=0.000 rx=0.000 ry=0.000 rz=0.000
      session 2 by ann, committed at
      jog x=1.000
      undo jog x=1.000
      jog x=2.000
      undo jog x=2.000
      jog x=3.000
      result x=3.000 y=0.000 z=0.000 rx=0.000 ry=0.000 rz=0.000
      session 3 by ann, committed at
      revert 2 x=0.000:-5.000..5.000
      undo revert 2 x=0.000:-5.000..5.000
      revert 2 x=0.000:-5.000..5.000
      undo revert 2 x=0.000:-5.000..5.000
      result x=3.000 y=0.000 z=0.000 rx=0.000 ry=0.000 rz=0.000
      """
  })
}

test "an undone revert says nothing of the frames that stayed" with scenarios {
  with_cell(() => {
    expect calibrate("add jig x=0:0..1\njog vise x=1\ncommit\n").exit_code == 0
    expect calibrate("revert 2\nundo\ncommit\n") == CommandResult {
      stdout: "session 3 {opened}jig stays, since session 2 added it\n"
        + answer_for("vise", x: "500.000", rz: "90.000")
        + undone(1, answer_for("vise", x: "501.000", rz: "90.000"))
        + "session 3 is committed\n",
    }
  })
}

test "the list of sessions leaves out lines that were undone" with scenarios {
  with_empty_disk(() => {
    misspelled = """
      add vise x=500:495..505
      add tol z=100:99..101
      undo
      add tool z=100:99..101
      jog tool z=0.5
      undo
      cancel
      """

    expect calibrate(misspelled).exit_code == 1
    expect run_command("cell session bob", input: "add jig y=5:0..10\nundo\ncancel\n").exit_code
      == 1
    expect output_of("sessions") == """
      session 1 by ann, canceled, so not applied
        edited tool vise
      session 2 by bob, canceled, so not applied

      """
  })
}

test "a session whose revert was undone isn't listed as having reverted" with scenarios {
  with_cell(() => {
    expect calibrate("jog vise x=1\ncommit\n").exit_code == 0
    expect calibrate("revert 2\nundo\ncommit\n").exit_code == 0
    expect words_of("sessions").last_items(3)
      == ["session 2 by ann, committed at", "edited vise", "session 3 by ann, committed at"]
  })
}

test "an undo can't reach a session that was cut off" with scenarios {
  with_cell(() => {
    process = session_under_way()
    if each(true, false) { power_loss() } else { process.signal(:kill) }
    result = calibrate("undo\ncommit anyway\n")
    expect (result.exit_code, result.stderr) == (0, "line 1 is rejected: there's nothing to undo\n")
    expect output_of("show") == first_offsets
  })
}

test "whatever fails, an undone line is never applied, and its undo is in all histories or none"
    with scenarios {
  with_cell(() => {
    expect calibrate("{two_jogs}commit\n").exit_code == 0
    result = simulate(() => calibrate("revert 2\nundo\ncommit\n"))
    expect shown_after_fault() == jogged_offsets
    power_loss()
    expect shown_after_fault() == jogged_offsets
    is_listed = output_of("history vise").contains(" undo revert 2 ")
    expect output_of("history gripper").contains(" undo revert 2 ") == is_listed
    if result.stdout.contains("is undone") { expect is_listed }
  })
}

test "an undo that can't be journaled ends its session, unanswered" with scenarios {
  with_cell(() => {
    process = session_under_way()
    answers = process.stdout()
    set_disk_fault(each(:full, :error))
    process.type_text("undo\ncommit anyway\n")
    expect (process.wait_for_exit(1m), process.stdout()) == (3, answers)
    set_disk_fault(:ok)
    expect output_of("show") == first_offsets
  })
}
