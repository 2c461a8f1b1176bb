// Commands that run at the same time, with one of them paused at each of its file operations.
import io
import sim
import server/scenarios {
  CommandResult, HostProcess, check_concurrent, main_host, run_command, start_command, write_file,
}
import ./faults {
  fail_syncs, interrupt_commit, kill_during, lasting_offsets, log_files, max_file_operations,
  remove_spare, write_files,
}
import ./helpers {
  calibrate, every_reader, finish_with, first_offsets, jogged_offsets, output_of, session_under_way,
  two_jogs, with_cell, words_of,
}

test "an open session keeps out another, and readers see the last commit" with scenarios {
  with_cell(() => {
    process = session_under_way()
    expect calibrate("jog vise x=1\ncommit\n")
      == CommandResult { exit_code: 3, stderr: "offsets: another session is open\n" }
    expect output_of("show") == first_offsets
    finish_with(process, "commit\n")
    expect process.wait_for_exit(1s) == 0
    expect output_of("show") == jogged_offsets
  })
}

test "the sessions can be listed while one is open" with scenarios {
  with_cell(() => {
    _session = session_under_way()
    expect words_of("sessions") == [
      "session 1 by ann, committed at",
      "edited gripper vise",
      "session 2 by bob, unfinished, so not applied",
      "edited gripper vise",
    ]
  })
}

test "two commands at once act as if one ran after the other" with scenarios {
  with_cell(() => {
    session = "cell session bob"
    (first, second) = each((session, session), (session, "cell show"), ("cell show", session))

    // Only one of these corrections fits within the limits.
    lines = "jog vise x=3\ncommit\n"
    check_concurrent(
      first,
      second,
      reads: ["cell show"],
      busy: ["another session is open"],
      first_input: lines,
      second_input: lines,
    )
  })
}

// Runs `show` at the same time as another one, or as a session.
fn check_reader_takes_turns() {
  session = "cell session bob"
  (first, second) = each(("cell show", "cell show"), ("cell show", session), (session, "cell show"))
  lines = "jog vise x=3\ncommit\n"
  check_concurrent(first, second, reads: ["cell show"], first_input: lines, second_input: lines)
}

test "a reader that puts the spare file back takes turns with other commands" with scenarios {
  with_cell(() => {
    remove_spare()
    check_reader_takes_turns()
  })
}

test "a reader that recovers a commit takes turns with other commands" with scenarios {
  with_cell(() => {
    kill_during("commit")
    check_reader_takes_turns()
  })
}

test "a reader isn't held up by a session that began while it waited to recover" with scenarios {
  with_cell(() => {
    kill_during("commit")
    (result, _) = sim.pause_at_file_operation(
      each(1..=max_file_operations),
      1m,
      () => run_command("cell show"),
      _ => {
        process = start_command("cell session cy")
        _ = process.wait_for_exit(1s)
      },
    )

    expect result == CommandResult { stdout: jogged_offsets }
  })
}

test "a reader never sees a commit that the disk goes on to refuse" with scenarios {
  with_cell(() => {
    process = session_under_way()
    reader = interrupt_commit(process, each(1..=max_file_operations), () => {
      started = start_command("cell show")
      _ = started.wait_for_exit(1s)
      fail_syncs(1)
      started
    }) else return

    expect reader.wait_for_exit(1m) == 0
    fail_syncs(0)
    lasting = lasting_offsets()
    expect reader.stdout() == first_offsets or reader.stdout() == lasting
  })
}

fn lock_if_free() -> io.Lock? {
  io.lock("cell/", 0s) catch io.Error { reason: :busy, .. } { none }
}

test "a reader that's under way never sees a commit that's then taken back" with scenarios {
  with_cell(() => {
    process = session_under_way()
    uncommitted = log_files()
    finish_with(process, "commit\n")
    expect process.wait_for_exit(1s) == 0
    committed = log_files()
    write_files(uncommitted)
    write_file("cell/last-commit", "1\n")

    // Wherever the reader lets it in, the test acts as a session whose commit the disk refuses.
    operation = each(1..=max_file_operations)
    (reader, turn) = sim.pause_at_file_operation(
      operation,
      1m,
      () => {
        started = start_command("cell show")
        _ = started.wait_for_exit(10s)
        started
      },
      _ => {
        held = main_host().run_function(() => lock_if_free())
        if held is not none { write_files(committed) }
        held
      },
    )

    if operation == max_file_operations { expect turn is none }
    write_files(uncommitted)
    _ = take turn
    expect (reader.wait_for_exit(1m), reader.stdout()) == (0, first_offsets)
  })
}

// More than a reader makes if it has nothing to recover.
const max_reader_operations = 40

// Types lines into a session while a reader is paused at one of its file operations. Returns what
// the reader gave, and whether the session exited with 0 during the pause, if there was one.
fn while_reading(
  reader: Str,
  operation: Int,
  session: HostProcess,
  lines: Str,
) -> (CommandResult, Bool?) {
  sim.pause_at_file_operation(
    operation,
    1m,
    () => run_command("cell {reader}"),
    _ => {
      session.signal(:cont)  // The pause stops every process that's running.
      finish_with(session, lines)
      session.wait_for_exit(10s) == 0
    },
  )
}

test "a show that's under way doesn't hold up a commit" with scenarios {
  with_cell(() => {
    (_, has_committed) = while_reading("show", 10, session_under_way(), "commit\n")
    expect has_committed == true
  })
}

test "wherever a reader stalls, an open session goes on, and the reader sees a whole commit"
    with scenarios {
  with_cell(() => {
    reader = each(every_reader)
    operation = each(1..=max_reader_operations)
    session = session_under_way()
    before = run_command("cell {reader}")
    (result, has_committed) = while_reading(reader, operation, session, "jog gripper z=1\ncommit\n")
    if operation == max_reader_operations { expect has_committed is none }
    expect has_committed != false
    expect result.exit_code == 0 and (result == before or result == run_command("cell {reader}"))
  })
}

test "wherever a reader stalls, a new session can begin and end" with scenarios {
  with_cell(() => {
    // This one makes the new session move the log to its other file, under the reader.
    if each(false, true) { kill_during("jog vise x=1") }
    (ending, exit_code) = each(("commit", 0), ("cancel", 1))

    // The next test is about `sessions`.
    reader = "cell {each(every_reader.filter(command => command != "sessions"))}"
    operation = each(1..=max_reader_operations)
    before = run_command(reader)
    (result, has_ended) = sim.pause_at_file_operation(
      operation,
      1m,
      () => run_command(reader),
      _ => {
        session = start_command("cell session cy")
        finish_with(session, "{two_jogs}{ending}\n")
        session.wait_for_exit(10s) == exit_code
      },
    )

    if operation == max_reader_operations { expect has_ended is none }
    expect has_ended != false
    expect result.exit_code == 0 and (result == before or result == run_command(reader))
  })
}

// Unlike the other readers, this one has something to show of a session that has only just begun.
test "wherever the list of sessions stalls, it has a new session as it stood at some time"
    with scenarios {
  with_cell(() => {
    before = output_of("sessions")
    (listed, _) = sim.pause_at_file_operation(
      each(1..=max_reader_operations),
      1m,
      () => output_of("sessions"),
      _ => {
        session = start_command("cell session cy")
        finish_with(session, "{two_jogs}commit\n")
        expect session.wait_for_exit(10s) == 0
      },
    )

    begun = "{before}session 2 by cy, unfinished, so not applied\n"
    stages = [before, begun, "{begun}  edited vise\n", "{begun}  edited gripper vise\n"]
    expect stages.has(listed) or listed == output_of("sessions")
  })
}
