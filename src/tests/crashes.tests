// Kills, power cuts and a failing disk, and the recovery that follows.
import file_details
import server/scenarios {
  CommandResult, check_all_or_nothing, main_host, power_loss, read_file_bytes, run_command,
  set_disk_fault,
}
import ../main { with_empty_disk }
import ./faults {
  fail_syncs, interrupt_commit, kill_during, lasting_offsets, log_files, lost_commit_report,
  max_file_operations, shown_after_fault, switch_log_files, write_files,
}
import ./helpers {
  calibrate, finish_with, first_offsets, first_session, jogged_offsets, output_of,
  session_under_way, two_jogs, with_cell,
}

test "a power failure in the middle of a session discards all of it" with scenarios {
  with_cell(() => {
    process = session_under_way()
    if each(true, false) { power_loss() } else { process.signal(:kill) }
    expect output_of("show") == first_offsets

    // The next commit mustn't pick up the corrections that were cut off.
    expect calibrate("{two_jogs}commit\n").stdout.ends_with("session 3 is committed\n")
    power_loss()
    expect output_of("show") == jogged_offsets
  })
}

test "whatever fails, a session is applied completely or not at all" with scenarios {
  with_cell(() => {
    check_all_or_nothing(
      "cell session bob",
      input: "{two_jogs}commit\n",
      reads: ["cell show"],
      // An interrupted session uses up a number, so a second try leaves a different one here.
      ignored_files: ["cell/last-commit"],
    )
  })
}

test "whatever fails, the exit code is true, and offsets that were shown are never taken back"
    with scenarios {
  with_cell(() => {
    result = simulate(() => calibrate("{two_jogs}commit\n"))
    shown = shown_after_fault()
    expect shown == first_offsets or shown == jogged_offsets
    if result.exit_code == 0 { expect shown == jogged_offsets }
    if result.exit_code is 1 | 3 { expect shown == first_offsets }
    power_loss()
    expect output_of("show") == shown
  })
}

test "whatever fails in the first session, the cell can be set up afterward" with scenarios {
  with_empty_disk(() => {
    _ = simulate(() => calibrate(first_session))
    _ = calibrate(first_session)  // This is rejected if the first one got through.
    power_loss()
    expect output_of("show") == first_offsets
  })
}

test "a correction that can't be journaled ends its session" with scenarios {
  with_cell(() => {
    process = session_under_way()
    set_disk_fault(each(:full, :error))
    process.type_text("jog vise x=1\ncommit anyway\n")
    expect process.wait_for_exit(1m) == 3
    set_disk_fault(:ok)
    expect output_of("show") == first_offsets
  })
}

test "a commit that the disk refuses isn't reported as done" with scenarios {
  with_cell(() => {
    process = session_under_way()
    set_disk_fault(:error)
    finish_with(process, "commit\n")
    expect process.wait_for_exit(1m) == 4
    expect process.stderr().contains("the session may or may not be committed")
    set_disk_fault(:ok)
    shown = output_of("show")
    expect shown == first_offsets or shown == jogged_offsets
    power_loss()
    expect output_of("show") == shown
  })
}

test "a commit that the disk has no room for changes nothing" with scenarios {
  with_cell(() => {
    process = session_under_way()
    main_host().edit_disk(disk => disk.free_bytes = 0)
    finish_with(process, "commit\n")
    expect process.wait_for_exit(1m) == 3
    expect lasting_offsets() == first_offsets
  })
}

test "a commit that can't be marked is done, and is shown" with scenarios {
  with_cell(() => {
    process = session_under_way()
    main_host().run_function(() => file_details.chmod("cell/last-commit", 0o444))
    finish_with(process, "commit\n")
    expect process.wait_for_exit(1m) == 0
    expect process.stderr().contains("the commit is saved, but last-commit wasn't updated")
    result = run_command("cell show")
    expect (result.exit_code, result.stdout) == (0, jogged_offsets)
  })
}

test "a commit is recovered even if the write after it was cut short" with scenarios {
  with_cell(() => {
    faults = "cut_short(file_write, 8), crash(Disk.publish, 1)"
    _ = simulate(replay: faults, () => calibrate("{two_jogs}commit\n"))
    expect shown_after_fault() == jogged_offsets
    expect read_file_bytes("cell/journal.torn")?.size == 8
    expect lasting_offsets() == jogged_offsets
  })
}

type BadSync = nobodys | sessions | readers

test "a commit that's shown after its session was killed survives a power cut" with scenarios {
  with_cell(() => {
    if each(false, true) { switch_log_files() }
    bad_sync = each(BadSync.all)
    process = session_under_way()
    if bad_sync is :sessions { fail_syncs(1) }
    _ = interrupt_commit(process, each(1..=max_file_operations), () => process.signal(:kill))
    fail_syncs(0)
    if bad_sync is :readers {
      set_disk_fault(:error, optional: true)
      _ = run_command("cell show")
      set_disk_fault(:ok)
    }

    _ = lasting_offsets()
  })
}

test "whatever fails as a reader recovers a commit, what's shown lasts" with scenarios {
  with_cell(() => {
    kill_during("commit")
    result = simulate(() => run_command("cell show"))
    lasting = lasting_offsets()
    if result.exit_code == 0 { expect result.stdout == lasting }
  })
}

test "a commit isn't shown until there's room to recover it, and is then marked" with scenarios {
  with_cell(() => {
    kill_during("commit")
    set_disk_fault(:full)
    result = run_command("cell show")
    expect (result.exit_code, result.stdout) == (3, "")
    set_disk_fault(:ok)
    expect lasting_offsets() == jogged_offsets
    expect read_file_bytes("cell/last-commit") == copy "2\n".bytes
  })
}

test "a commit that the next session recovers isn't lost without a word" with scenarios {
  with_cell(() => {
    backups = log_files()
    kill_during("commit")
    expect calibrate("cancel").exit_code == 1
    expect output_of("show") == jogged_offsets
    write_files(backups)
    expect run_command("cell show") == lost_commit_report(2)
  })
}

test "whoever comes after an interrupted commit, offsets that were shown aren't quietly lost"
    with scenarios {
  with_cell(() => {
    backups = log_files()
    process = session_under_way()
    _ = interrupt_commit(process, each(1..=max_file_operations), () => process.signal(:kill))
    if each(false, true) { power_loss() }
    _ = run_command("cell {each("show", "session cy")}")
    shown = output_of("show")

    write_files(backups)
    expect run_command("cell show")
      == if shown == first_offsets {
        CommandResult { stdout: shown }
      } else {
        lost_commit_report(2)
      }
  })
}
