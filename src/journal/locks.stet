// The lock on the cell's folder, by which writers and readers take turns.
part of journal

// A session takes this lock for each write, and readers share it if the marker can't vouch for what
// they read. So a reader never shows a commit that the disk may yet refuse. A function that needs
// the lock borrows it, as `_held`, so that its caller can't drop it early.
fn lock(folder: Path, shared: Bool) -> io.Lock fails Failure {
  io.lock("{folder}/", shared: shared) catch e {
    fail if e.reason is :missing { Failure.no_journal } else { Failure.disk("{e}") }
  }
}

type WriteLock { _lock: io.Lock }

fn lock_to_write(folder: Path) -> WriteLock fails Failure {
  claim if succeeds { io.lock(shared: false) returned _ }

  WriteLock { _lock: lock(folder, shared: false) }
}
