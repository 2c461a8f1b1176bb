// These tests run the real main on a simulated machine.
import file_details
import io
import sim
import time
import server/scenarios {
  CommandResult, HostProcess, check_all_or_nothing, check_concurrent, main_host, move_clock,
  power_loss, read_file_bytes, run_command, set_disk_fault, start_command, write_file,
}
import ./tests/faults {
  fail_syncs, interrupt_commit, kill_during, lasting_offsets, log_files, lost_commit_report,
  max_file_operations, remove_spare, shown_after_fault, switch_log_files, write_files,
}
import ./tests/helpers {
  add_to_journal, answer_for, calibrate, every_reader, finish_with, first_offsets, first_session,
  jogged_offsets, opened, output_of, session_under_way, two_jogs, with_cell, words_of,
}

// Runs a scene, whose commands run the real main on a simulated machine.
pub fn with_empty_disk(scene: fn()) { scenarios.run(main, autostart: false, scene) }

// Runs main once, on the fakes that a test provides, and returns its exit code.
pub fn run_main() -> u8 { main() }

test "a session prints each new offset, and commits them together" with scenarios {
  with_cell(() => {
    expect output_of("show") == first_offsets
    expect calibrate("{two_jogs}commit\n") == CommandResult {
      stdout: "session 2 {opened}"
        + answer_for("vise", x: "500.250", rz: "89.000")
        + answer_for("gripper", z: "119.500")
        + "session 2 is committed\n",
    }

    expect output_of("show") == jogged_offsets
  })
}

test "a session that isn't committed changes nothing" with scenarios {
  with_cell(() => {
    (ending, reason) =
      each(("cancel\ncommit\n", "it was canceled"), ("", "the input ended without a commit"))
    result = calibrate("{two_jogs}{ending}")
    expect (result.exit_code, result.stderr) == (1, "session 2 is discarded: {reason}\n")
    expect output_of("show") == first_offsets
  })
}

test "a rejected correction names its axis, and holds up a plain commit" with scenarios {
  with_cell(() => {
    result = calibrate("{two_jogs}jog vise x=1 rz=-1.001\ncommit\n")
    expect result.exit_code == 1
    expect result.stderr == """
      line 3 is rejected: vise axis rz would be 87.999, outside 88.000..92.000
      line 4 is rejected: an earlier line was rejected, so type 'commit anyway' or 'cancel'
      session 2 is discarded: the input ended without a commit

      """

    expect output_of("show") == first_offsets
  })
}

test "a session goes on after a rejected line" with scenarios {
  with_cell(() => {
    (line, message) = each(
      ("jog vise x=1 y=1", "vise axis y would be 1.000, outside 0.000..0.000"),
      ("limit vise x=0..1", "vise axis x would be 500.000, outside 0.000..1.000"),
      ("jog vice x=1", "there's no frame named vice"),
      ("add vise x=0:0..1", "there's already a frame named vise"),
      ("jog vise", "expected jog FRAME AXIS=AMOUNT ..."),
      ("revert 1", "session 1 has nothing to revert"),
      ("revert vise", "expected revert N [FRAME ...]"),
      ("undo", "there's nothing to undo"),
      ("undo 1", "expected undo"),
    )

    result = calibrate("{line}\n{two_jogs}commit anyway\n")
    expect (result.exit_code, result.stderr) == (0, "line 1 is rejected: {message}\n")
    expect output_of("show") == jogged_offsets
  })
}

test "a name that only looks like a frame's can't be added" with scenarios {
  with_cell(() => {
    (name, code) = each(("vi\u{200b}se", "U+200B"), ("v\u{456}se", "U+0456"))
    result = calibrate("add {name} x=1:0..2\n{two_jogs}commit anyway\n")
    expect (result.exit_code, result.stderr)
      == (0, "line 1 is rejected: a new frame's name has to be ASCII, but this one has {code}\n")
    expect output_of("show") == jogged_offsets
    expect run_command("cell history {name}").exit_code == 1
  })
}

test "a frame that the journal has under a name outside ASCII is still of use" with scenarios {
  with_cell(() => {
    name = each("vi\u{200b}se", "\u{e9}tau")
    main_host().run_function(() => add_to_journal(name))
    lines = "limit {name} x=0..5\njog {name} x=3\ncommit\n"
    expect run_command("cell session zo\u{eb}", input: lines).exit_code == 0
    expect words_of("show").has("{name} 4.000 0.000 0.000 0.000 0.000 0.000")
    expect words_of("show {name}").has("high limit 5.000 0.000 0.000 0.000 0.000 0.000")
    expect words_of("history {name}").has("session 3 by zo\u{eb}, committed at")
    expect words_of("compare 2 3").has("{name} change 3.000 0.000 0.000 0.000 0.000 0.000")
    expect calibrate("revert 3 {each("", name)}\ncommit\n").exit_code == 0
    expect words_of("show").has("{name} 1.000 0.000 0.000 0.000 0.000 0.000")
  })
}

test "one frame is shown with its limits" with scenarios {
  with_cell(() => {
    expect calibrate("limit vise y=-1..1\ncommit").exit_code == 0
    expect output_of("show vise") == """
      frame             x       y      z     rx     ry      rz
      vise        500.000   0.000  0.000  0.000  0.000  90.000
      low limit   495.000  -1.000  0.000  0.000  0.000  88.000
      high limit  505.000   1.000  0.000  0.000  0.000  92.000

      """
  })
}

test "an open session keeps out another, and readers see the last commit" with scenarios {
  with_cell(() => {
    process = session_under_way()
    expect calibrate("jog vise x=1\ncommit\n")
      == CommandResult { exit_code: 3, stderr: "offsets: another session is open\n" }
    expect output_of("show") == first_offsets
    finish_with(process, "commit\n")
    expect process.wait_for_exit(1s) == 0
    expect output_of("show") == jogged_offsets
  })
}

test "the sessions can be listed while one is open" with scenarios {
  with_cell(() => {
    _session = session_under_way()
    expect words_of("sessions") == [
      "session 1 by ann, committed at",
      "edited gripper vise",
      "session 2 by bob, unfinished, so not applied",
      "edited gripper vise",
    ]
  })
}

test "a wrong folder, frame or technician is an error" with scenarios {
  with_cell(() => {
    expect run_command("cel {each("show", "sessions")}")
      == CommandResult { exit_code: 3, stderr: "offsets: that folder has no journal\n" }
    expect run_command("cell {each("show", "history")} vice")
      == CommandResult { exit_code: 1, stderr: "offsets: there's no frame named vice\n" }
    expect run_command("cell session '{each(" ", "a\nb", "a\u{1b}b")}'").exit_code == 2
  })
}

test "a power failure in the middle of a session discards all of it" with scenarios {
  with_cell(() => {
    process = session_under_way()
    if each(true, false) { power_loss() } else { process.signal(:kill) }
    expect output_of("show") == first_offsets

    // The next commit mustn't pick up the corrections that were cut off.
    expect calibrate("{two_jogs}commit\n").stdout.ends_with("session 3 is committed\n")
    power_loss()
    expect output_of("show") == jogged_offsets
  })
}

test "whatever fails, a session is applied completely or not at all" with scenarios {
  with_cell(() => {
    check_all_or_nothing(
      "cell session bob",
      input: "{two_jogs}commit\n",
      reads: ["cell show"],
      // An interrupted session uses up a number, so a second try leaves a different one here.
      ignored_files: ["cell/last-commit"],
    )
  })
}

test "a commit is recovered even if the write after it was cut short" with scenarios {
  with_cell(() => {
    faults = "cut_short(file_write, 8), crash(Disk.publish, 1)"
    _ = simulate(replay: faults, () => calibrate("{two_jogs}commit\n"))
    expect shown_after_fault() == jogged_offsets
    expect read_file_bytes("cell/journal.torn")?.size == 8
    expect lasting_offsets() == jogged_offsets
  })
}

test "whatever fails, the exit code is true, and offsets that were shown are never taken back"
    with scenarios {
  with_cell(() => {
    result = simulate(() => calibrate("{two_jogs}commit\n"))
    shown = shown_after_fault()
    expect shown == first_offsets or shown == jogged_offsets
    if result.exit_code == 0 { expect shown == jogged_offsets }
    if result.exit_code is 1 | 3 { expect shown == first_offsets }
    power_loss()
    expect output_of("show") == shown
  })
}

test "whatever fails in the first session, the cell can be set up afterward" with scenarios {
  with_empty_disk(() => {
    _ = simulate(() => calibrate(first_session))
    _ = calibrate(first_session)  // This is rejected if the first one got through.
    power_loss()
    expect output_of("show") == first_offsets
  })
}

test "a correction that can't be journaled ends its session" with scenarios {
  with_cell(() => {
    process = session_under_way()
    set_disk_fault(each(:full, :error))
    process.type_text("jog vise x=1\ncommit anyway\n")
    expect process.wait_for_exit(1m) == 3
    set_disk_fault(:ok)
    expect output_of("show") == first_offsets
  })
}

test "two commands at once act as if one ran after the other" with scenarios {
  with_cell(() => {
    session = "cell session bob"
    (first, second) = each((session, session), (session, "cell show"), ("cell show", session))

    // Only one of these corrections fits within the limits.
    lines = "jog vise x=3\ncommit\n"
    check_concurrent(
      first,
      second,
      reads: ["cell show"],
      busy: ["another session is open"],
      first_input: lines,
      second_input: lines,
    )
  })
}

test "a reader that puts the spare file back takes turns with other commands" with scenarios {
  with_cell(() => {
    remove_spare()
    check_reader_takes_turns()
  })
}

test "history has the corrections of committed and discarded sessions" with scenarios {
  with_cell(() => {
    expect calibrate("jog vise x=1\ncancel").exit_code == 1
    _ = session_under_way()
    power_loss()
    expect calibrate("jog vise x=-2\njog vise x=99\ncommit anyway").exit_code == 0

    // The times are left out here, and checked in reports.tests.
    expect words_of("history vise").join("\n") == """
      session 1 by ann, committed at
      add x=500.000:495.000..505.000 rz=90.000:88.000..92.000
      result x=500.000 y=0.000 z=0.000 rx=0.000 ry=0.000 rz=90.000
      session 2 by ann, canceled, so not applied
      jog x=1.000
      session 3 by bob, unfinished, so not applied
      jog x=0.250 rz=-1.000
      session 4 by ann, committed at
      jog x=-2.000
      result x=498.000 y=0.000 z=0.000 rx=0.000 ry=0.000 rz=90.000
      """
  })
}

test "compare goes by the dates of the commits" with scenarios {
  with_cell(() => {
    today = time.date(Clock.now())
    move_clock(48h)
    expect calibrate("{two_jogs}commit\n").exit_code == 0
    expect output_of("compare {today} 1") == "no offset differs\n"
    expect output_of("compare {today} 9999-12-31").contains("vise     change        0.250")
    expect run_command("cell compare 1 3")
      == CommandResult { exit_code: 1, stderr: "offsets: there's no session 3\n" }
    expect run_command("cell compare 2027-02-30 1").exit_code == 2

    move_clock(-96h)
    expect calibrate("jog vise x=1\ncommit\n").exit_code == 0
    expect run_command("cell compare {today} 3").stderr.contains("the clock was set back")
  })
}

test "compare warns if a wrong clock may hide a correction between its dates" with scenarios {
  with_cell(() => {
    day_before = time.date(Clock.now() + 24h)
    move_clock(48h)
    error = 24h * each(-3650, 3650)
    move_clock(error)
    expect calibrate("{two_jogs}commit\n").exit_code == 0
    move_clock(-error)

    result = run_command("cell compare {day_before} {time.date(Clock.now())}")
    expect result.stdout == "no offset differs\n"
    expect result.stderr.contains("the clock was set back")
  })
}

table ClockState | days_ahead: Int {
  right          | 0
  reset          | -3650
  fast           | 3650
}

data Day { clock: ClockState, commits: Bool }
type Days = List<Day> where it.size <= 6

// There's one session a day, so the test knows what each date really means. The first session's
// clock is right, since nothing could show that it was behind.
test "whatever the clock said, compare has a date right or warns" (days: Days) with scenarios {
  with_cell(() => {
    first_day = Clock.now()
    for day in days {
      error = 24h * day.clock.days_ahead
      move_clock(24h + error)
      _ = calibrate("jog vise x=0.1\n{if day.commits { "commit" } else { "cancel" }}")
      move_clock(-error)
    }

    has_wrong_stamp = days.any(day => day.commits and day.clock is not :right)
    for session in 0..=days.size + 1 {
      result = run_command("cell compare {session} {time.date(first_day + 24h * (session - 1))}")
      expect result == CommandResult { stdout: "no offset differs\n" }
        or (has_wrong_stamp and result.stderr.contains("the clock was set back"))
    }
  })
}

test "a commit that the disk refuses isn't reported as done" with scenarios {
  with_cell(() => {
    process = session_under_way()
    set_disk_fault(:error)
    finish_with(process, "commit\n")
    expect process.wait_for_exit(1m) == 4
    expect process.stderr().contains("the session may or may not be committed")
    set_disk_fault(:ok)
    shown = output_of("show")
    expect shown == first_offsets or shown == jogged_offsets
    power_loss()
    expect output_of("show") == shown
  })
}

// More than a reader makes if it has nothing to recover.
const max_reader_operations = 40

type BadSync = nobodys | sessions | readers

test "a commit that's shown after its session was killed survives a power cut" with scenarios {
  with_cell(() => {
    if each(false, true) { switch_log_files() }
    bad_sync = each(BadSync.all)
    process = session_under_way()
    if bad_sync is :sessions { fail_syncs(1) }
    _ = interrupt_commit(process, each(1..=max_file_operations), () => process.signal(:kill))
    fail_syncs(0)
    if bad_sync is :readers {
      set_disk_fault(:error, optional: true)
      _ = run_command("cell show")
      set_disk_fault(:ok)
    }

    _ = lasting_offsets()
  })
}

test "a reader never sees a commit that the disk goes on to refuse" with scenarios {
  with_cell(() => {
    process = session_under_way()
    reader = interrupt_commit(process, each(1..=max_file_operations), () => {
      started = start_command("cell show")
      _ = started.wait_for_exit(1s)
      fail_syncs(1)
      started
    }) else return

    expect reader.wait_for_exit(1m) == 0
    fail_syncs(0)
    lasting = lasting_offsets()
    expect reader.stdout() == first_offsets or reader.stdout() == lasting
  })
}

test "a reader that's under way never sees a commit that's then taken back" with scenarios {
  with_cell(() => {
    process = session_under_way()
    uncommitted = log_files()
    finish_with(process, "commit\n")
    expect process.wait_for_exit(1s) == 0
    committed = log_files()
    write_files(uncommitted)
    write_file("cell/last-commit", "1\n")

    // Wherever the reader lets it in, the test acts as a session whose commit the disk refuses.
    operation = each(1..=max_file_operations)
    (reader, turn) = sim.pause_at_file_operation(
      operation,
      1m,
      () => {
        started = start_command("cell show")
        _ = started.wait_for_exit(10s)
        started
      },
      _ => {
        held = main_host().run_function(() => lock_if_free())
        if held is not none { write_files(committed) }
        held
      },
    )

    if operation == max_file_operations { expect turn is none }
    write_files(uncommitted)
    _ = take turn
    expect (reader.wait_for_exit(1m), reader.stdout()) == (0, first_offsets)
  })
}

fn lock_if_free() -> io.Lock? {
  io.lock("cell/", 0s) catch io.Error { reason: :busy, .. } { none }
}

// Types lines into a session while a reader is paused at one of its file operations. Returns what
// the reader gave, and whether the session exited with 0 during the pause, if there was one.
fn while_reading(
  reader: Str,
  operation: Int,
  session: HostProcess,
  lines: Str,
) -> (CommandResult, Bool?) {
  sim.pause_at_file_operation(
    operation,
    1m,
    () => run_command("cell {reader}"),
    _ => {
      session.signal(:cont)  // The pause stops every process that's running.
      finish_with(session, lines)
      session.wait_for_exit(10s) == 0
    },
  )
}

test "a show that's under way doesn't hold up a commit" with scenarios {
  with_cell(() => {
    (_, has_committed) = while_reading("show", 10, session_under_way(), "commit\n")
    expect has_committed == true
  })
}

test "wherever a reader stalls, an open session goes on, and the reader sees a whole commit"
    with scenarios {
  with_cell(() => {
    reader = each(every_reader)
    operation = each(1..=max_reader_operations)
    session = session_under_way()
    before = run_command("cell {reader}")
    (result, has_committed) = while_reading(reader, operation, session, "jog gripper z=1\ncommit\n")
    if operation == max_reader_operations { expect has_committed is none }
    expect has_committed != false
    expect result.exit_code == 0 and (result == before or result == run_command("cell {reader}"))
  })
}

test "wherever a reader stalls, a new session can begin and end" with scenarios {
  with_cell(() => {
    // This one makes the new session move the log to its other file, under the reader.
    if each(false, true) { kill_during("jog vise x=1") }
    (ending, exit_code) = each(("commit", 0), ("cancel", 1))

    // The next test is about `sessions`.
    reader = "cell {each(every_reader.filter(command => command != "sessions"))}"
    operation = each(1..=max_reader_operations)
    before = run_command(reader)
    (result, has_ended) = sim.pause_at_file_operation(
      operation,
      1m,
      () => run_command(reader),
      _ => {
        session = start_command("cell session cy")
        finish_with(session, "{two_jogs}{ending}\n")
        session.wait_for_exit(10s) == exit_code
      },
    )

    if operation == max_reader_operations { expect has_ended is none }
    expect has_ended != false
    expect result.exit_code == 0 and (result == before or result == run_command(reader))
  })
}

// Unlike the other readers, this one has something to show of a session that has only just begun.
test "wherever the list of sessions stalls, it has a new session as it stood at some time"
    with scenarios {
  with_cell(() => {
    before = output_of("sessions")
    (listed, _) = sim.pause_at_file_operation(
      each(1..=max_reader_operations),
      1m,
      () => output_of("sessions"),
      _ => {
        session = start_command("cell session cy")
        finish_with(session, "{two_jogs}commit\n")
        expect session.wait_for_exit(10s) == 0
      },
    )

    begun = "{before}session 2 by cy, unfinished, so not applied\n"
    stages = [before, begun, "{begun}  edited vise\n", "{begun}  edited gripper vise\n"]
    expect stages.has(listed) or listed == output_of("sessions")
  })
}

test "whatever fails as a reader recovers a commit, what's shown lasts" with scenarios {
  with_cell(() => {
    kill_during("commit")
    result = simulate(() => run_command("cell show"))
    lasting = lasting_offsets()
    if result.exit_code == 0 { expect result.stdout == lasting }
  })
}

test "a reader that recovers a commit takes turns with other commands" with scenarios {
  with_cell(() => {
    kill_during("commit")
    check_reader_takes_turns()
  })
}

test "a reader isn't held up by a session that began while it waited to recover" with scenarios {
  with_cell(() => {
    kill_during("commit")
    (result, _) = sim.pause_at_file_operation(
      each(1..=max_file_operations),
      1m,
      () => run_command("cell show"),
      _ => {
        process = start_command("cell session cy")
        _ = process.wait_for_exit(1s)
      },
    )

    expect result == CommandResult { stdout: jogged_offsets }
  })
}

test "a commit isn't shown until there's room to recover it, and is then marked" with scenarios {
  with_cell(() => {
    kill_during("commit")
    set_disk_fault(:full)
    result = run_command("cell show")
    expect (result.exit_code, result.stdout) == (3, "")
    set_disk_fault(:ok)
    expect lasting_offsets() == jogged_offsets
    expect read_file_bytes("cell/last-commit") == copy "2\n".bytes
  })
}

test "a commit that the next session recovers isn't lost without a word" with scenarios {
  with_cell(() => {
    backups = log_files()
    kill_during("commit")
    expect calibrate("cancel").exit_code == 1
    expect output_of("show") == jogged_offsets
    write_files(backups)
    expect run_command("cell show") == lost_commit_report(2)
  })
}

test "whoever comes after an interrupted commit, offsets that were shown aren't quietly lost"
    with scenarios {
  with_cell(() => {
    backups = log_files()
    process = session_under_way()
    _ = interrupt_commit(process, each(1..=max_file_operations), () => process.signal(:kill))
    if each(false, true) { power_loss() }
    _ = run_command("cell {each("show", "session cy")}")
    shown = output_of("show")

    write_files(backups)
    expect run_command("cell show")
      == if shown == first_offsets {
        CommandResult { stdout: shown }
      } else {
        lost_commit_report(2)
      }
  })
}

test "a commit that can't be marked is done, and is shown" with scenarios {
  with_cell(() => {
    process = session_under_way()
    main_host().run_function(() => file_details.chmod("cell/last-commit", 0o444))
    finish_with(process, "commit\n")
    expect process.wait_for_exit(1m) == 0
    expect process.stderr().contains("the commit is saved, but last-commit wasn't updated")
    result = run_command("cell show")
    expect (result.exit_code, result.stdout) == (0, jogged_offsets)
  })
}

test "a commit that the disk has no room for changes nothing" with scenarios {
  with_cell(() => {
    process = session_under_way()
    main_host().edit_disk(disk => disk.free_bytes = 0)
    finish_with(process, "commit\n")
    expect process.wait_for_exit(1m) == 3
    expect lasting_offsets() == first_offsets
  })
}

test "a session whose answers can't be printed is discarded" with scenarios {
  with_cell(() => {
    process = session_under_way()
    process.close_output()
    process.type_text("jog vise x=1\ncommit\n")
    expect process.wait_for_exit(1m) == 3
    expect process.stderr().starts_with("session 2 is discarded")
    expect lasting_offsets() == first_offsets
  })
}

test "a session that's committed exits with 0, even if it can't print that" with scenarios {
  with_cell(() => {
    process = session_under_way()
    process.close_output()
    finish_with(process, "commit\n")
    expect process.wait_for_exit(1m) == 0
    expect process.stderr().starts_with("session 2 is committed, but that couldn't be printed")
    expect lasting_offsets() == jogged_offsets
  })
}

// Runs `show` at the same time as another one, or as a session.
fn check_reader_takes_turns() {
  session = "cell session bob"
  (first, second) = each(("cell show", "cell show"), ("cell show", session), (session, "cell show"))
  lines = "jog vise x=3\ncommit\n"
  check_concurrent(first, second, reads: ["cell show"], first_input: lines, second_input: lines)
}
