// These tests run the real main on a simulated machine.
import file_details
import time
import server/scenarios {
  CommandResult, check_all_or_nothing, main_host, move_clock, power_loss, read_file_bytes,
  run_command, set_disk_fault,
}
import ./tests/faults {
  fail_syncs, interrupt_commit, kill_during, lasting_offsets, log_files, lost_commit_report,
  max_file_operations, shown_after_fault, switch_log_files, write_files,
}
import ./tests/helpers {
  add_to_journal, answer_for, calibrate, finish_with, first_offsets, first_session, jogged_offsets,
  opened, output_of, session_under_way, two_jogs, with_cell, words_of,
}

// Runs a scene, whose commands run the real main on a simulated machine.
pub fn with_empty_disk(scene: fn()) { scenarios.run(main, autostart: false, scene) }

// Runs main once, on the fakes that a test provides, and returns its exit code.
pub fn run_main() -> u8 { main() }

test "a session prints each new offset, and commits them together" with scenarios {
  with_cell(() => {
    expect output_of("show") == first_offsets
    expect calibrate("{two_jogs}commit\n") == CommandResult {
      stdout: "session 2 {opened}"
        + answer_for("vise", x: "500.250", rz: "89.000")
        + answer_for("gripper", z: "119.500")
        + "session 2 is committed\n",
    }

    expect output_of("show") == jogged_offsets
  })
}

test "a session that isn't committed changes nothing" with scenarios {
  with_cell(() => {
    (ending, reason) =
      each(("cancel\ncommit\n", "it was canceled"), ("", "the input ended without a commit"))
    result = calibrate("{two_jogs}{ending}")
    expect (result.exit_code, result.stderr) == (1, "session 2 is discarded: {reason}\n")
    expect output_of("show") == first_offsets
  })
}

test "a rejected correction names its axis, and holds up a plain commit" with scenarios {
  with_cell(() => {
    result = calibrate("{two_jogs}jog vise x=1 rz=-1.001\ncommit\n")
    expect result.exit_code == 1
    expect result.stderr == """
      line 3 is rejected: vise axis rz would be 87.999, outside 88.000..92.000
      line 4 is rejected: an earlier line was rejected, so type 'commit anyway' or 'cancel'
      session 2 is discarded: the input ended without a commit

      """

    expect output_of("show") == first_offsets
  })
}

test "a session goes on after a rejected line" with scenarios {
  with_cell(() => {
    (line, message) = each(
      ("jog vise x=1 y=1", "vise axis y would be 1.000, outside 0.000..0.000"),
      ("limit vise x=0..1", "vise axis x would be 500.000, outside 0.000..1.000"),
      ("jog vice x=1", "there's no frame named vice"),
      ("add vise x=0:0..1", "there's already a frame named vise"),
      ("jog vise", "expected jog FRAME AXIS=AMOUNT ..."),
      ("revert 1", "session 1 has nothing to revert"),
      ("revert vise", "expected revert N [FRAME ...]"),
      ("undo", "there's nothing to undo"),
      ("undo 1", "expected undo"),
    )

    result = calibrate("{line}\n{two_jogs}commit anyway\n")
    expect (result.exit_code, result.stderr) == (0, "line 1 is rejected: {message}\n")
    expect output_of("show") == jogged_offsets
  })
}

test "a name that only looks like a frame's can't be added" with scenarios {
  with_cell(() => {
    (name, code) = each(("vi\u{200b}se", "U+200B"), ("v\u{456}se", "U+0456"))
    result = calibrate("add {name} x=1:0..2\n{two_jogs}commit anyway\n")
    expect (result.exit_code, result.stderr)
      == (0, "line 1 is rejected: a new frame's name has to be ASCII, but this one has {code}\n")
    expect output_of("show") == jogged_offsets
    expect run_command("cell history {name}").exit_code == 1
  })
}

test "a frame that the journal has under a name outside ASCII is still of use" with scenarios {
  with_cell(() => {
    name = each("vi\u{200b}se", "\u{e9}tau")
    main_host().run_function(() => add_to_journal(name))
    lines = "limit {name} x=0..5\njog {name} x=3\ncommit\n"
    expect run_command("cell session zo\u{eb}", input: lines).exit_code == 0
    expect words_of("show").has("{name} 4.000 0.000 0.000 0.000 0.000 0.000")
    expect words_of("show {name}").has("high limit 5.000 0.000 0.000 0.000 0.000 0.000")
    expect words_of("history {name}").has("session 3 by zo\u{eb}, committed at")
    expect words_of("compare 2 3").has("{name} change 3.000 0.000 0.000 0.000 0.000 0.000")
    expect calibrate("revert 3 {each("", name)}\ncommit\n").exit_code == 0
    expect words_of("show").has("{name} 1.000 0.000 0.000 0.000 0.000 0.000")
  })
}

test "one frame is shown with its limits" with scenarios {
  with_cell(() => {
    expect calibrate("limit vise y=-1..1\ncommit").exit_code == 0
    expect output_of("show vise") == """
      frame             x       y      z     rx     ry      rz
      vise        500.000   0.000  0.000  0.000  0.000  90.000
      low limit   495.000  -1.000  0.000  0.000  0.000  88.000
      high limit  505.000   1.000  0.000  0.000  0.000  92.000

      """
  })
}

test "a wrong folder, frame or technician is an error" with scenarios {
  with_cell(() => {
    expect run_command("cel {each("show", "sessions")}")
      == CommandResult { exit_code: 3, stderr: "offsets: that folder has no journal\n" }
    expect run_command("cell {each("show", "history")} vice")
      == CommandResult { exit_code: 1, stderr: "offsets: there's no frame named vice\n" }
    expect run_command("cell session '{each(" ", "a\nb", "a\u{1b}b")}'").exit_code == 2
  })
}

test "a power failure in the middle of a session discards all of it" with scenarios {
  with_cell(() => {
    process = session_under_way()
    if each(true, false) { power_loss() } else { process.signal(:kill) }
    expect output_of("show") == first_offsets

    // The next commit mustn't pick up the corrections that were cut off.
    expect calibrate("{two_jogs}commit\n").stdout.ends_with("session 3 is committed\n")
    power_loss()
    expect output_of("show") == jogged_offsets
  })
}

test "whatever fails, a session is applied completely or not at all" with scenarios {
  with_cell(() => {
    check_all_or_nothing(
      "cell session bob",
      input: "{two_jogs}commit\n",
      reads: ["cell show"],
      // An interrupted session uses up a number, so a second try leaves a different one here.
      ignored_files: ["cell/last-commit"],
    )
  })
}

test "a commit is recovered even if the write after it was cut short" with scenarios {
  with_cell(() => {
    faults = "cut_short(file_write, 8), crash(Disk.publish, 1)"
    _ = simulate(replay: faults, () => calibrate("{two_jogs}commit\n"))
    expect shown_after_fault() == jogged_offsets
    expect read_file_bytes("cell/journal.torn")?.size == 8
    expect lasting_offsets() == jogged_offsets
  })
}

test "whatever fails, the exit code is true, and offsets that were shown are never taken back"
    with scenarios {
  with_cell(() => {
    result = simulate(() => calibrate("{two_jogs}commit\n"))
    shown = shown_after_fault()
    expect shown == first_offsets or shown == jogged_offsets
    if result.exit_code == 0 { expect shown == jogged_offsets }
    if result.exit_code is 1 | 3 { expect shown == first_offsets }
    power_loss()
    expect output_of("show") == shown
  })
}

test "whatever fails in the first session, the cell can be set up afterward" with scenarios {
  with_empty_disk(() => {
    _ = simulate(() => calibrate(first_session))
    _ = calibrate(first_session)  // This is rejected if the first one got through.
    power_loss()
    expect output_of("show") == first_offsets
  })
}

test "a correction that can't be journaled ends its session" with scenarios {
  with_cell(() => {
    process = session_under_way()
    set_disk_fault(each(:full, :error))
    process.type_text("jog vise x=1\ncommit anyway\n")
    expect process.wait_for_exit(1m) == 3
    set_disk_fault(:ok)
    expect output_of("show") == first_offsets
  })
}

test "history has the corrections of committed and discarded sessions" with scenarios {
  with_cell(() => {
    expect calibrate("jog vise x=1\ncancel").exit_code == 1
    _ = session_under_way()
    power_loss()
    expect calibrate("jog vise x=-2\njog vise x=99\ncommit anyway").exit_code == 0

    // The times are left out here, and checked in reports.tests.
    expect words_of("history vise").join("\n") == """
      session 1 by ann, committed at
      add x=500.000:495.000..505.000 rz=90.000:88.000..92.000
      result x=500.000 y=0.000 z=0.000 rx=0.000 ry=0.000 rz=90.000
      session 2 by ann, canceled, so not applied
      jog x=1.000
      session 3 by bob, unfinished, so not applied
      jog x=0.250 rz=-1.000
      session 4 by ann, committed at
      jog x=-2.000
      result x=498.000 y=0.000 z=0.000 rx=0.000 ry=0.000 rz=90.000
      """
  })
}

test "compare goes by the dates of the commits" with scenarios {
  with_cell(() => {
    today = time.date(Clock.now())
    move_clock(48h)
    expect calibrate("{two_jogs}commit\n").exit_code == 0
    expect output_of("compare {today} 1") == "no offset differs\n"
    expect output_of("compare {today} 9999-12-31").contains("vise     change        0.250")
    expect run_command("cell compare 1 3")
      == CommandResult { exit_code: 1, stderr: "offsets: there's no session 3\n" }
    expect run_command("cell compare 2027-02-30 1").exit_code == 2

    move_clock(-96h)
    expect calibrate("jog vise x=1\ncommit\n").exit_code == 0
    expect run_command("cell compare {today} 3").stderr.contains("the clock was set back")
  })
}

test "compare warns if a wrong clock may hide a correction between its dates" with scenarios {
  with_cell(() => {
    day_before = time.date(Clock.now() + 24h)
    move_clock(48h)
    error = 24h * each(-3650, 3650)
    move_clock(error)
    expect calibrate("{two_jogs}commit\n").exit_code == 0
    move_clock(-error)

    result = run_command("cell compare {day_before} {time.date(Clock.now())}")
    expect result.stdout == "no offset differs\n"
    expect result.stderr.contains("the clock was set back")
  })
}

table ClockState | days_ahead: Int {
  right          | 0
  reset          | -3650
  fast           | 3650
}

data Day { clock: ClockState, commits: Bool }
type Days = List<Day> where it.size <= 6

// There's one session a day, so the test knows what each date really means. The first session's
// clock is right, since nothing could show that it was behind.
test "whatever the clock said, compare has a date right or warns" (days: Days) with scenarios {
  with_cell(() => {
    first_day = Clock.now()
    for day in days {
      error = 24h * day.clock.days_ahead
      move_clock(24h + error)
      _ = calibrate("jog vise x=0.1\n{if day.commits { "commit" } else { "cancel" }}")
      move_clock(-error)
    }

    has_wrong_stamp = days.any(day => day.commits and day.clock is not :right)
    for session in 0..=days.size + 1 {
      result = run_command("cell compare {session} {time.date(first_day + 24h * (session - 1))}")
      expect result == CommandResult { stdout: "no offset differs\n" }
        or (has_wrong_stamp and result.stderr.contains("the clock was set back"))
    }
  })
}

test "a commit that the disk refuses isn't reported as done" with scenarios {
  with_cell(() => {
    process = session_under_way()
    set_disk_fault(:error)
    finish_with(process, "commit\n")
    expect process.wait_for_exit(1m) == 4
    expect process.stderr().contains("the session may or may not be committed")
    set_disk_fault(:ok)
    shown = output_of("show")
    expect shown == first_offsets or shown == jogged_offsets
    power_loss()
    expect output_of("show") == shown
  })
}

type BadSync = nobodys | sessions | readers

test "a commit that's shown after its session was killed survives a power cut" with scenarios {
  with_cell(() => {
    if each(false, true) { switch_log_files() }
    bad_sync = each(BadSync.all)
    process = session_under_way()
    if bad_sync is :sessions { fail_syncs(1) }
    _ = interrupt_commit(process, each(1..=max_file_operations), () => process.signal(:kill))
    fail_syncs(0)
    if bad_sync is :readers {
      set_disk_fault(:error, optional: true)
      _ = run_command("cell show")
      set_disk_fault(:ok)
    }

    _ = lasting_offsets()
  })
}

test "whatever fails as a reader recovers a commit, what's shown lasts" with scenarios {
  with_cell(() => {
    kill_during("commit")
    result = simulate(() => run_command("cell show"))
    lasting = lasting_offsets()
    if result.exit_code == 0 { expect result.stdout == lasting }
  })
}

test "a commit isn't shown until there's room to recover it, and is then marked" with scenarios {
  with_cell(() => {
    kill_during("commit")
    set_disk_fault(:full)
    result = run_command("cell show")
    expect (result.exit_code, result.stdout) == (3, "")
    set_disk_fault(:ok)
    expect lasting_offsets() == jogged_offsets
    expect read_file_bytes("cell/last-commit") == copy "2\n".bytes
  })
}

test "a commit that the next session recovers isn't lost without a word" with scenarios {
  with_cell(() => {
    backups = log_files()
    kill_during("commit")
    expect calibrate("cancel").exit_code == 1
    expect output_of("show") == jogged_offsets
    write_files(backups)
    expect run_command("cell show") == lost_commit_report(2)
  })
}

test "whoever comes after an interrupted commit, offsets that were shown aren't quietly lost"
    with scenarios {
  with_cell(() => {
    backups = log_files()
    process = session_under_way()
    _ = interrupt_commit(process, each(1..=max_file_operations), () => process.signal(:kill))
    if each(false, true) { power_loss() }
    _ = run_command("cell {each("show", "session cy")}")
    shown = output_of("show")

    write_files(backups)
    expect run_command("cell show")
      == if shown == first_offsets {
        CommandResult { stdout: shown }
      } else {
        lost_commit_report(2)
      }
  })
}

test "a commit that can't be marked is done, and is shown" with scenarios {
  with_cell(() => {
    process = session_under_way()
    main_host().run_function(() => file_details.chmod("cell/last-commit", 0o444))
    finish_with(process, "commit\n")
    expect process.wait_for_exit(1m) == 0
    expect process.stderr().contains("the commit is saved, but last-commit wasn't updated")
    result = run_command("cell show")
    expect (result.exit_code, result.stdout) == (0, jogged_offsets)
  })
}

test "a commit that the disk has no room for changes nothing" with scenarios {
  with_cell(() => {
    process = session_under_way()
    main_host().edit_disk(disk => disk.free_bytes = 0)
    finish_with(process, "commit\n")
    expect process.wait_for_exit(1m) == 3
    expect lasting_offsets() == first_offsets
  })
}

test "a session whose answers can't be printed is discarded" with scenarios {
  with_cell(() => {
    process = session_under_way()
    process.close_output()
    process.type_text("jog vise x=1\ncommit\n")
    expect process.wait_for_exit(1m) == 3
    expect process.stderr().starts_with("session 2 is discarded")
    expect lasting_offsets() == first_offsets
  })
}

test "a session that's committed exits with 0, even if it can't print that" with scenarios {
  with_cell(() => {
    process = session_under_way()
    process.close_output()
    finish_with(process, "commit\n")
    expect process.wait_for_exit(1m) == 0
    expect process.stderr().starts_with("session 2 is committed, but that couldn't be printed")
    expect lasting_offsets() == jogged_offsets
  })
}
