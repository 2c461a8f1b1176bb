// These tests run the real main on a simulated machine.
import time
import server/scenarios { CommandResult, main_host, move_clock, power_loss, run_command }
import ./tests/faults { lasting_offsets }
import ./tests/helpers {
  add_to_journal, answer_for, calibrate, finish_with, first_offsets, jogged_offsets, opened,
  output_of, session_under_way, two_jogs, with_cell, words_of,
}

// Runs a scene, whose commands run the real main on a simulated machine.
pub fn with_empty_disk(scene: fn()) { scenarios.run(main, autostart: false, scene) }

// Runs main once, on the fakes that a test provides, and returns its exit code.
pub fn run_main() -> u8 { main() }

test "a session prints each new offset, and commits them together" with scenarios {
  with_cell(() => {
    expect output_of("show") == first_offsets
    expect calibrate("{two_jogs}commit\n") == CommandResult {
      stdout: "session 2 {opened}"
        + answer_for("vise", x: "500.250", rz: "89.000")
        + answer_for("gripper", z: "119.500")
        + "session 2 is committed\n",
    }

    expect output_of("show") == jogged_offsets
  })
}

test "a session that isn't committed changes nothing" with scenarios {
  with_cell(() => {
    (ending, reason) =
      each(("cancel\ncommit\n", "it was canceled"), ("", "the input ended without a commit"))
    result = calibrate("{two_jogs}{ending}")
    expect (result.exit_code, result.stderr) == (1, "session 2 is discarded: {reason}\n")
    expect output_of("show") == first_offsets
  })
}

test "a rejected correction names its axis, and holds up a plain commit" with scenarios {
  with_cell(() => {
    result = calibrate("{two_jogs}jog vise x=1 rz=-1.001\ncommit\n")
    expect result.exit_code == 1
    expect result.stderr == """
      line 3 is rejected: vise axis rz would be 87.999, outside 88.000..92.000
      line 4 is rejected: an earlier line was rejected, so type 'commit anyway' or 'cancel'
      session 2 is discarded: the input ended without a commit

      """

    expect output_of("show") == first_offsets
  })
}

test "a session goes on after a rejected line" with scenarios {
  with_cell(() => {
    (line, message) = each(
      ("jog vise x=1 y=1", "vise axis y would be 1.000, outside 0.000..0.000"),
      ("limit vise x=0..1", "vise axis x would be 500.000, outside 0.000..1.000"),
      ("jog vice x=1", "there's no frame named vice"),
      ("add vise x=0:0..1", "there's already a frame named vise"),
      ("jog vise", "expected jog FRAME AXIS=AMOUNT ..."),
      ("revert 1", "session 1 has nothing to revert"),
      ("revert vise", "expected revert N [FRAME ...]"),
      ("undo", "there's nothing to undo"),
      ("undo 1", "expected undo"),
    )

    result = calibrate("{line}\n{two_jogs}commit anyway\n")
    expect (result.exit_code, result.stderr) == (0, "line 1 is rejected: {message}\n")
    expect output_of("show") == jogged_offsets
  })
}

test "a name that only looks like a frame's can't be added" with scenarios {
  with_cell(() => {
    (name, code) = each(("vi\u{200b}se", "U+200B"), ("v\u{456}se", "U+0456"))
    result = calibrate("add {name} x=1:0..2\n{two_jogs}commit anyway\n")
    expect (result.exit_code, result.stderr)
      == (0, "line 1 is rejected: a new frame's name has to be ASCII, but this one has {code}\n")
    expect output_of("show") == jogged_offsets
    expect run_command("cell history {name}").exit_code == 1
  })
}

test "a frame that the journal has under a name outside ASCII is still of use" with scenarios {
  with_cell(() => {
    name = each("vi\u{200b}se", "\u{e9}tau")
    main_host().run_function(() => add_to_journal(name))
    lines = "limit {name} x=0..5\njog {name} x=3\ncommit\n"
    expect run_command("cell session zo\u{eb}", input: lines).exit_code == 0
    expect words_of("show").has("{name} 4.000 0.000 0.000 0.000 0.000 0.000")
    expect words_of("show {name}").has("high limit 5.000 0.000 0.000 0.000 0.000 0.000")
    expect words_of("history {name}").has("session 3 by zo\u{eb}, committed at")
    expect words_of("compare 2 3").has("{name} change 3.000 0.000 0.000 0.000 0.000 0.000")
    expect calibrate("revert 3 {each("", name)}\ncommit\n").exit_code == 0
    expect words_of("show").has("{name} 1.000 0.000 0.000 0.000 0.000 0.000")
  })
}

test "one frame is shown with its limits" with scenarios {
  with_cell(() => {
    expect calibrate("limit vise y=-1..1\ncommit").exit_code == 0
    expect output_of("show vise") == """
      frame             x       y      z     rx     ry      rz
      vise        500.000   0.000  0.000  0.000  0.000  90.000
      low limit   495.000  -1.000  0.000  0.000  0.000  88.000
      high limit  505.000   1.000  0.000  0.000  0.000  92.000

      """
  })
}

test "a wrong folder, frame or technician is an error" with scenarios {
  with_cell(() => {
    expect run_command("cel {each("show", "sessions")}")
      == CommandResult { exit_code: 3, stderr: "offsets: that folder has no journal\n" }
    expect run_command("cell {each("show", "history")} vice")
      == CommandResult { exit_code: 1, stderr: "offsets: there's no frame named vice\n" }
    expect run_command("cell session '{each(" ", "a\nb", "a\u{1b}b")}'").exit_code == 2
  })
}

test "history has the corrections of committed and discarded sessions" with scenarios {
  with_cell(() => {
    expect calibrate("jog vise x=1\ncancel").exit_code == 1
    _ = session_under_way()
    power_loss()
    expect calibrate("jog vise x=-2\njog vise x=99\ncommit anyway").exit_code == 0

    // The times are left out here, and checked in reports.tests.
    expect words_of("history vise").join("\n") == """
      session 1 by ann, committed at
      add x=500.000:495.000..505.000 rz=90.000:88.000..92.000
      result x=500.000 y=0.000 z=0.000 rx=0.000 ry=0.000 rz=90.000
      session 2 by ann, canceled, so not applied
      jog x=1.000
      session 3 by bob, unfinished, so not applied
      jog x=0.250 rz=-1.000
      session 4 by ann, committed at
      jog x=-2.000
      result x=498.000 y=0.000 z=0.000 rx=0.000 ry=0.000 rz=90.000
      """
  })
}

test "compare goes by the dates of the commits" with scenarios {
  with_cell(() => {
    today = time.date(Clock.now())
    move_clock(48h)
    expect calibrate("{two_jogs}commit\n").exit_code == 0
    expect output_of("compare {today} 1") == "no offset differs\n"
    expect output_of("compare {today} 9999-12-31").contains("vise     change        0.250")
    expect run_command("cell compare 1 3")
      == CommandResult { exit_code: 1, stderr: "offsets: there's no session 3\n" }
    expect run_command("cell compare 2027-02-30 1").exit_code == 2

    move_clock(-96h)
    expect calibrate("jog vise x=1\ncommit\n").exit_code == 0
    expect run_command("cell compare {today} 3").stderr.contains("the clock was set back")
  })
}

test "compare warns if a wrong clock may hide a correction between its dates" with scenarios {
  with_cell(() => {
    day_before = time.date(Clock.now() + 24h)
    move_clock(48h)
    error = 24h * each(-3650, 3650)
    move_clock(error)
    expect calibrate("{two_jogs}commit\n").exit_code == 0
    move_clock(-error)

    result = run_command("cell compare {day_before} {time.date(Clock.now())}")
    expect result.stdout == "no offset differs\n"
    expect result.stderr.contains("the clock was set back")
  })
}

table ClockState | days_ahead: Int {
  right          | 0
  reset          | -3650
  fast           | 3650
}

data Day { clock: ClockState, commits: Bool }
type Days = List<Day> where it.size <= 6

// There's one session a day, so the test knows what each date really means. The first session's
// clock is right, since nothing could show that it was behind.
test "whatever the clock said, compare has a date right or warns" (days: Days) with scenarios {
  with_cell(() => {
    first_day = Clock.now()
    for day in days {
      error = 24h * day.clock.days_ahead
      move_clock(24h + error)
      _ = calibrate("jog vise x=0.1\n{if day.commits { "commit" } else { "cancel" }}")
      move_clock(-error)
    }

    has_wrong_stamp = days.any(day => day.commits and day.clock is not :right)
    for session in 0..=days.size + 1 {
      result = run_command("cell compare {session} {time.date(first_day + 24h * (session - 1))}")
      expect result == CommandResult { stdout: "no offset differs\n" }
        or (has_wrong_stamp and result.stderr.contains("the clock was set back"))
    }
  })
}

test "a session whose answers can't be printed is discarded" with scenarios {
  with_cell(() => {
    process = session_under_way()
    process.close_output()
    process.type_text("jog vise x=1\ncommit\n")
    expect process.wait_for_exit(1m) == 3
    expect process.stderr().starts_with("session 2 is discarded")
    expect lasting_offsets() == first_offsets
  })
}

test "a session that's committed exits with 0, even if it can't print that" with scenarios {
  with_cell(() => {
    process = session_under_way()
    process.close_output()
    finish_with(process, "commit\n")
    expect process.wait_for_exit(1m) == 0
    expect process.stderr().starts_with("session 2 is committed, but that couldn't be printed")
    expect lasting_offsets() == jogged_offsets
  })
}
