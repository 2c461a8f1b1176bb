// A cell whose files are damaged or missing, and the advice that it gets.
import file_details
import server/scenarios {
  CommandResult, main_host, read_file_bytes, remove_file, run_command, write_file,
}
import server/wal
import ../main { with_empty_disk }
import ./faults {
  damage_report, log_file, log_files, log_names, lost_commit_report, remove_spare,
  shown_after_fault, spare_file, switch_log_files, write_files,
}
import ./helpers {
  calibrate, every_reader, finish_with, first_offsets, first_session, jogged_offsets, output_of,
  session_under_way, two_jogs, with_cell, words_of,
}

// Flips bits in one byte of the log, or else cuts it there.
fn damage_log(from_end: u16, flipped_bits: u8?) {
  (name, saved) = log_file()
  var contents = copy saved
  last = contents.find_last_where(byte => byte != 0) else panic("the file is all padding")
  at = last - Int(from_end) % (last + 1)
  if flipped_bits is some(bits) { contents[at] ^= bits } else { contents.truncate(at) }
  write_file(name, contents)
}

// Checks that every command is refused with this report, and leaves the log alone. But a session
// may recover a log that it can replay, before it finds that the marked commit isn't there.
fn check_refused(report: CommandResult, may_recover_log: Bool = false) {
  before = log_files()
  for command in every_reader[..] + ["session cy"] {
    expect run_command("cell {command}", input: "commit\n") == report
    expect may_recover_log or log_files() == before
  }
}

const unreadable = damage_report("its log can't be read, so restore a backup")

test "a damaged or shortened journal never gives wrong offsets" (from_end: u16, flipped_bits: u8?)
    with scenarios {
  with_cell(() => {
    expect calibrate("{two_jogs}commit\n").exit_code == 0
    damage_log(from_end, flipped_bits)

    result = run_command("cell show")
    if result.exit_code == 0 {
      expect result.stdout == jogged_offsets
    } else {
      expect result.exit_code == 3 and result.stderr.contains("the journal is damaged")
      expect calibrate("commit\n").exit_code == 3
    }
  })
}

test "a lost commit is reported until the marker is removed" with scenarios {
  with_cell(() => {
    (name, backup) = log_file()
    expect calibrate("{two_jogs}commit\n").exit_code == 0
    for each_file in log_names { write_file(each_file, "") }
    write_file(name, backup)

    expect run_command("cell show") == lost_commit_report(2)
    expect calibrate("commit\n") == lost_commit_report(2)
    remove_file("cell/last-commit")
    expect output_of("show") == first_offsets
  })
}

test "a log that has a session's edits, but has lost its commit, is refused" with scenarios {
  with_cell(() => {
    process = session_under_way()
    backups = log_files()
    finish_with(process, "commit\n")
    expect process.wait_for_exit(1s) == 0
    write_files(backups)

    // A session that's refused mustn't make the log look whole to the next command.
    for _ in 0..2 { check_refused(lost_commit_report(2), may_recover_log: true) }
  })
}

test "a marker has to name a session that's committed" with scenarios {
  with_cell(() => {
    expect calibrate("cancel").exit_code == 1
    session_under_way().signal(:kill)
    expect calibrate("commit").exit_code == 0
    marked = each(2, 3, 5, Int.max_value())
    write_file("cell/last-commit", "{marked}\n")
    check_refused(lost_commit_report(marked), may_recover_log: true)
  })
}

test "a garbled marker isn't taken for no marker" with scenarios {
  with_cell(() => {
    write_file(
      "cell/last-commit",
      each("", "\n", "0\n", "-1\n", "1 1\n", "one\n", "\0\0", "99999999999999999999\n"),
    )
    check_refused(damage_report("last-commit doesn't hold a session's number"))
  })
}

test "a marker without a log isn't taken for a new cell" with scenarios {
  with_empty_disk(() => {
    write_file("cell/last-commit", "2\n")
    expect run_command("cell show") == lost_commit_report(2)
  })
}

test "a deleted log isn't taken for a new cell" with scenarios {
  with_cell(() => {
    for name in log_names { remove_file(name) }
    expect run_command("cell show").stderr.contains("the journal is damaged")
    expect calibrate(first_session).stderr.contains("the journal is damaged")
  })
}

test "a log that's cut in what it copied when it moved needs a backup" with scenarios {
  with_cell(() => {
    switch_log_files()
    (name, contents) = log_file()
    write_file(name, contents[..200])
    check_refused(unreadable)
    remove_file("cell/last-commit")
    check_refused(unreadable)
  })
}

test "files that were never a log need a backup" with scenarios {
  with_cell(() => {
    for (name, _) in log_files() { write_file(name, "not a log\n".repeat(20)) }
    check_refused(unreadable)
  })
}

test "however the log is damaged, a backup is asked for just if removing the marker won't do" (
  from_end: u16,
  flipped_bits: u8?,
) with scenarios {
  with_cell(() => {
    (has_moved, number) = each((false, 2), (true, 4))
    if has_moved { switch_log_files() }
    expect calibrate("{two_jogs}commit\n").exit_code == 0
    damage_log(from_end, flipped_bits)

    result = run_command("cell show")
    if result == lost_commit_report(number) {
      remove_file("cell/last-commit")
      expect calibrate("commit\n").exit_code == 0
      expect words_of("show").all(line => not line.contains("500.250"))
    } else if result != CommandResult { stdout: jogged_offsets } {
      check_refused(unreadable)
      remove_file("cell/last-commit")
      check_refused(unreadable)
    }
  })
}

test "a journal from a later build isn't told to restore a backup" with scenarios {
  with_cell(() => {
    main_host().run_function(() => {
      var log = wal.open_blocking("cell", "journal", _ => true)
      log.append("an entry of a new kind")
    })

    before = log_files()
    report = run_command("cell show")
    expect report.exit_code == 3 and report.stderr.contains("later release")
    expect not report.stderr.contains("backup")
    check_refused(report)
    expect log_files() == before
  })
}

test "no commit is gone with the log's spare file" with scenarios {
  with_cell(() => {
    expect calibrate("commit\n").exit_code == 0
    expect calibrate("{two_jogs}commit\n").exit_code == 0
    remove_spare()
    expect run_command("cell show") == CommandResult { stdout: jogged_offsets }
  })
}

const cell_files = ["cell/journal.0", "cell/journal.1", "cell/last-commit"]

fn cell_contents() -> List<List<u8>?> { cell_files.map(name => read_file_bytes(name)).list() }

test "whichever files are missing, a reader answers just if the log is there" with scenarios {
  with_cell(() => {
    if each(false, true) { switch_log_files() }
    expect calibrate("commit\n").exit_code == 0
    if each(false, true) { _ = session_under_way() }
    reader = "cell {each(every_reader)}"
    usual = run_command(reader)
    log_name = log_file().0
    for name in cell_files {
      if each(false, true) { remove_file(name) }
    }

    before = cell_contents()
    result = run_command(reader)
    if read_file_bytes(log_name) is none {
      expect (result.exit_code, result.stdout) == (3, "")
      expect cell_contents() == before
    } else {
      expect result == usual
    }
  })
}

test "without the spare file, damage is reported as it is with it" (
  from_end: u16,
  flipped_bits: u8?,
) with scenarios {
  with_cell(() => {
    if each(false, true) { switch_log_files() }
    expect calibrate("{two_jogs}commit\n").exit_code == 0
    spare = spare_file().0
    damage_log(from_end, flipped_bits)
    usual = run_command("cell show")
    remove_file(spare)
    result = run_command("cell show")
    expect (result.exit_code, result.stdout) == (usual.exit_code, usual.stdout)

    // What's left of a log that's no longer than the spare holds no commit.
    if log_file().1.size > 64 { expect result.stderr.ends_with(usual.stderr) }
  })
}

test "a reader that can't put the spare file back says why" with scenarios {
  with_cell(() => {
    remove_spare()
    if each(false, true) { remove_file("cell/last-commit") }
    main_host().run_function(() => file_details.chmod("cell", 0o500))
    result = run_command("cell show")
    expect (result.exit_code, result.stdout) == (3, "")
    expect result.stderr.contains("can't be used") and result.stderr.contains("denied")
  })
}

test "whatever fails as a reader puts the spare file back, no commit is lost or called gone"
    with scenarios {
  with_cell(() => {
    remove_spare()
    result = simulate(() => run_command("cell show"))
    expect not result.stderr.contains("damaged") and not result.stderr.contains("no journal")
    if result.exit_code == 0 { expect result.stdout == first_offsets }
    expect shown_after_fault() == first_offsets
  })
}
