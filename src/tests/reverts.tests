// Taking back a committed session.
import server/scenarios {
  CommandResult, becomes_true, check_concurrent, power_loss, set_disk_fault, start_command,
}
import ../main { with_empty_disk }
import ./faults { shown_after_fault }
import ./helpers {
  answer_for, calibrate, check_session, first_offsets, jogged_offsets, opened, output_of, two_jogs,
  with_cell, words_of,
}

test "a bad session is taken back, and later corrections stay" with scenarios {
  with_empty_disk(() => {
    setup = "add vise x=500:495..505\nadd tool z=100:99..101 rz=0:-2..2\n"
    added = answer_for("vise", x: "500.000") + answer_for("tool", z: "100.000")
    check_session(1, "ann", "revert 1\n{setup}jog vise x=1\ncancel\n", CommandResult {
      exit_code: 1,
      stdout: added + answer_for("vise", x: "501.000"),
      stderr: "line 1 is rejected: session 1 isn't committed",
    })

    expect output_of("sessions")
      == "session 1 by ann, canceled, so not applied\n  edited tool vise\n"
    check_session(2, "ann", "{setup}commit\n", CommandResult {
      stdout: "{added}session 2 is committed\n",
    })

    bent_probe = """
      jog vise x=1
      limit tool z=99..104
      jog tool z=3 rz=0.25
      jog tool rz=-0.25
      add jig y=7:0..9
      commit
      """

    check_session(3, "bob", bent_probe, CommandResult {
      stdout: answer_for("vise", x: "501.000")
        + answer_for("tool", z: "100.000")
        + answer_for("tool", z: "103.000", rz: "0.250")
        + answer_for("tool", z: "103.000")
        + answer_for("jig", y: "7.000")
        + "session 3 is committed\n",
    })

    narrowed = "jog tool rz=1\nlimit vise x=500.5..505\nrevert 3\njog tool rz=0.5\ncommit anyway\n"
    check_session(4, "cy", narrowed, CommandResult {
      stdout: answer_for("tool", z: "103.000", rz: "1.000")
        + answer_for("vise", x: "501.000")
        + answer_for("tool", z: "103.000", rz: "1.500")
        + "session 4 is committed\n",
      stderr: "line 3 is rejected: vise axis x would be 500.000, outside 500.500..505.000",
    })

    check_session(
      5,
      "dee",
      "revert 4 vise vise\nrevert 3\nrevert 3\ncommit anyway\n",
      CommandResult {
        stdout: answer_for("vise", x: "501.000")
          + "jig stays, since session 3 added it\n"
          + answer_for("tool", z: "100.000", rz: "1.500")
          + answer_for("vise", x: "500.000")
          + "session 5 is committed\n",
        stderr: "line 3 is rejected: tool axis z has changed since session 3",
      },
    )

    expect output_of("show tool") == """
      frame           x      y        z     rx     ry      rz
      tool        0.000  0.000  100.000  0.000  0.000   1.500
      low limit   0.000  0.000   99.000  0.000  0.000  -2.000
      high limit  0.000  0.000  101.000  0.000  0.000   2.000

      """

    expect words_of("sessions").last_items(3)
      == ["session 5 by dee, committed at", "edited tool vise", "reverted 3 4"]
    expect words_of("history tool").has("revert 3 z=100.000:99.000..101.000")
    check_session(6, "ann", "revert 5\nrevert 3 tool jig\nrevert 3 tool\ncommit\n", CommandResult {
      exit_code: 1,
      stdout: answer_for("tool", z: "103.000", rz: "1.500")
        + answer_for("vise", x: "501.000")
        + answer_for("tool", z: "100.000", rz: "1.500"),
      stderr: "line 2 is rejected: session 3 has nothing to revert in jig",
    })
  })
}

test "of two sessions that revert the same one at once, only one does" with scenarios {
  with_cell(() => {
    expect calibrate("{two_jogs}commit\n").exit_code == 0
    lines = "revert 2\ncommit\n"
    check_concurrent(
      "cell session bob",
      "cell session bob",
      reads: ["cell show"],
      busy: ["another session is open"],
      first_input: lines,
      second_input: lines,
    )
  })
}

test "whatever fails, a revert is in the history of all of its frames or of none" with scenarios {
  with_cell(() => {
    expect calibrate("{two_jogs}commit\n").exit_code == 0
    past =
      ["history vise", "history gripper", "sessions"].map(command => (command, output_of(command)))
    compared = output_of("compare 1 2")
    result = simulate(() => calibrate("revert 2\ncommit\n"))
    shown = shown_after_fault()
    expect shown == first_offsets or shown == jogged_offsets
    if result.exit_code == 0 { expect shown == first_offsets }
    if result.exit_code is 1 | 3 { expect shown == jogged_offsets }

    power_loss()
    expect shown_after_fault() == shown
    is_listed = output_of("history vise").contains(" revert 2 ")
    expect output_of("history gripper").contains(" revert 2 ") == is_listed
    if result.stdout.contains("gripper") { expect is_listed }

    // The past stays as it was.
    for (command, before) in past { expect output_of(command).starts_with(before) }
    expect output_of("compare 1 2") == compared
  })
}

test "a revert that can't be journaled ends its session, unanswered" with scenarios {
  with_cell(() => {
    expect calibrate("{two_jogs}commit\n").exit_code == 0
    process = start_command("cell session bob")
    expect becomes_true(1s, () => process.stdout().contains(opened))
    set_disk_fault(each(:full, :error))
    process.type_text("revert 2\ncommit anyway\n")
    expect (process.wait_for_exit(1m), process.stdout()) == (3, "session 3 {opened}")
    set_disk_fault(:ok)
    expect output_of("show") == jogged_offsets
  })
}
