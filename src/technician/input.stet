// A session's standard input. A file can change while it's read, and its lines would then be a mix
// of old and new, or lack those that were added.
pub module

import io
import sha256 { Sha256 }

pub data Changed {}

// Describes standard input if it's a file, and leaves it unread.
internal fn stat() -> io.Stat? fails io.Error {
  if Stdin.stat_file() is :ok(found) { return found }

  // Stdin doesn't tell of a file that's partly read, or open for writing too.
  found = try (io.stat("/dev/stdin") catch io.Error { reason: :denied, .. } { none })
  if found.kind is :file { found } else { none }
}

// A file that can be read again, with digests of the lines that it had and of those read so far.
type Source { file: io.File, at_first: [u8; 32], so_far: Sha256 }

internal unique type Input { reader: io.Reader, at_start: io.Stat?, source: Source? }

// Takes over standard input. `at_start` is what `stat` gave before the session began.
internal fn Input.open(at_start: io.Stat?) -> Input fails io.Error | Changed {
  file = io.open_stdin() else return Input { reader: io.stdin(), at_start, source: none }
  at_first = digest_of(file)
  Input { reader: file.reader(), at_start, source: Source { file, at_first, so_far: Sha256.new() } }
}

internal fn Input.read_line(edit self) -> List<u8>? fails io.Error | Changed {
  // It passes on each line that it reads, and the end.
  claim io.Reader.read_line.calls.size == 1
  claim if succeeds { last io.Reader.read_line returned found and found == result }

  found = @reader.read_line() catch e {
    if e.reason is :busy and @source is not none { fail Changed {} }
    fail e
  }

  edit source = @source else return found
  if found is some(line) {
    add_line(edit source.so_far, line)
  } else if source.so_far.digest() != source.at_first {
    fail Changed {}  // It may have been put back since, so `check_unchanged` wouldn't know.
  }

  found
}

// A rename doesn't count, since the file that's open stays as it was.
internal fn Input.check_unchanged(self) fails io.Error | Changed {
  before = @at_start else return
  now = if @source is some(source) { some(source.file.stat()) } else { stat() }
  if now?.size != before.size or now?.modified != before.modified { fail Changed {} }

  // A copy can keep the time, and a quick write may not move it.
  if @source is some(source) and digest_of(source.file) != source.at_first { fail Changed {} }
}

fn digest_of(file: io.File) -> [u8; 32] fails io.Error | Changed {
  var hash = Sha256.new()

  // Here and in a Reader, :busy means that the file has become shorter.
  file.each_line(line => add_line(edit hash, line)) catch io.Error { reason: :busy, .. } {
    fail Changed {}
  }

  hash.digest()
}

fn add_line(edit hash: Sha256, line: [u8]) {
  hash.add(line)
  hash.add("\n")
}
