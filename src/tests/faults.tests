// Helpers that get at the log's files, interrupt a commit, and see what's left afterward.
import sim
import server/scenarios {
  CommandResult, HostProcess, becomes_true, main_host, power_loss, read_file_bytes, remove_file,
  run_command, set_disk_fault, start_command, write_file,
}
import ./helpers {
  calibrate, finish_with, first_offsets, jogged_offsets, opened, output_of, session_under_way,
}

pub const log_names = ["cell/journal.0", "cell/journal.1"]

pub fn log_files() -> List<(Text, List<u8>)> {
  log_names.map(name => (Text(name), read_file_bytes(name) else []))
}

// The log's two files take turns, and the one in use has the most in it.
pub fn log_file() -> (Text, List<u8>) {
  log_files().max_by(file => file.1.size) else panic("there are two")
}

pub fn spare_file() -> (Text, List<u8>) {
  log_files().min_by(file => file.1.size) else panic("there are two")
}

pub fn write_files(files: [(Text, List<u8>)]) {
  for (name, contents) in files { write_file(name, contents) }
}

pub fn remove_spare() {
  (name, contents) = spare_file()
  expect contents.size == 64
  remove_file(name)
}

// Recovering from a record that wasn't synced moves the log to its other file.
pub fn switch_log_files() {
  process = start_command("cell session cy")
  expect becomes_true(1s, () => process.stdout().contains(opened))
  set_disk_fault(:slow(10s))
  process.type_text("jog vise x=1\n")
  expect process.wait_for_exit(1s) is none
  process.signal(:kill)
  set_disk_fault(:ok)
  expect calibrate("commit").exit_code == 0
  expect log_file().0 == "cell/journal.1"
}

// Leaves a line's record written, but not synced. If it's a commit, it isn't marked either.
pub fn kill_during(line: Str) {
  process = session_under_way()
  set_disk_fault(:slow(10s))
  finish_with(process, "{line}\n")
  expect process.wait_for_exit(1s) is none
  process.signal(:kill)
  set_disk_fault(:ok)
}

// More than a commit or a reader makes.
pub const max_file_operations = 120

// Types `commit`, and runs `meanwhile` before one of the file operations that follow.
pub fn interrupt_commit<R>(
  process: HostProcess,
  operation: Int,
  meanwhile: concurrent fn() -> R,
) -> R? {
  (_, result) = sim.pause_at_file_operation(
    operation,
    1m,
    () => {
      finish_with(process, "commit\n")
      process.wait_for_exit(10m)
    },
    _ => meanwhile(),
  )

  if operation == max_file_operations { expect result is none }  // So none was left out.
  result
}

pub fn fail_syncs(count: Int) { main_host().edit_disk(disk => disk.failing_syncs = count) }

// Returns what `show` prints after a fault. It may have one thing to report: that it set aside a
// write which was cut short.
pub fn shown_after_fault() -> Text {
  result = run_command("cell show")
  expect result.exit_code == 0
  if result.stderr != "" {
    expect result.stderr.lines() is [notice] and notice.ends_with("They were saved in journal.torn")
    expect read_file_bytes("cell/journal.torn") is not none
  }

  result.stdout
}

// Returns what `show` prints, once it has printed the same after a power cut.
pub fn lasting_offsets() -> Text {
  shown = output_of("show")
  expect shown == first_offsets or shown == jogged_offsets
  power_loss()
  expect output_of("show") == shown
  shown
}

pub fn damage_report(detail: Str) -> CommandResult {
  CommandResult { exit_code: 3, stderr: "offsets: the journal is damaged: {detail}\n" }
}

pub fn lost_commit_report(session: Int) -> CommandResult {
  damage_report("session {session} was committed, but that record is gone")
}
