// A session whose input fails, or is a file that changes. A scene can't arrange either, so these
// tests run main on fakes of their own.
import file_details
import io
import system { FakeDisk, FakeEnv, FakeStdin, FakeStdout }
import unix { FakeStderr, FakeTerminal }
import journal/journal
import ../main { run_main }
import ./helpers { TypedLines, add_to_journal, first_session }
import ./plain_input { Typed }

with Stdin = FakeStdin.new([]),
  Env = FakeEnv { arguments: ["cell", "session", "ann"] },
  Fs, Disk, FileInfo, FileControl = FakeDisk.new(),
  Stdout, Console = FakeStdout.new(),
  Stderr = FakeStderr {},
  Terminal = FakeTerminal { attached: false }

// Standard input that fails once its text has been read.
shared type FailingInput { rest: List<u8> }

FailingInput is Stdin {
  fn read(edit self, _max_bytes: Int) -> Stdin.read { panic("a Reader uses read_into") }

  fn read_into(edit self, edit into: [u8]) -> Stdin.read_into {
    if @rest.is_empty() { return :failed(:other) }
    into[0] = @rest.remove(0)
    :ok(1)
  }

  fn open_file(edit self) -> Stdin.open_file { :stream }
  fn stat_file(self) -> Stdin.stat_file { :stream }
}

test "a session is discarded if what follows its commit can't be read"
    with Stdin = FailingInput { rest: copy "{first_session}\n# checked\n".bytes } {
  expect run_main() == 3
  expect Stderr.bytes.starts_with("session 1 is discarded")
  state = journal.read("cell")
  expect state.frames.is_empty() and state.sessions[0].steps.size == 2
  expect state.sessions[0].outcome is :canceled(_)
}

// What may become of a session's input file.
type Meddling =
  | overwrite(TypedLines)
  | cut(at: u16)
  | append(Typed)
  | flip_keeping_time(at: u16)  // Neither the size nor the time shows this one.
  | replace_by_rename

fn backdate_input() fails io.Error {
  long_ago = system.FileTime.from_seconds(0)
  file_details.set_times("lines", long_ago, long_ago)
}

fn meddle(meddling: Meddling) fails io.Error {
  file = io.open_to_write("lines")
  match meddling {
    :overwrite(lines) => file.write_at(0, "# new\n{plain_input.text_of(lines)}")
    :cut(at) => file.resize(Int(at) % file.size())
    :append(typed) => file.add(plain_input.text_of([typed]))
    :flip_keeping_time(drawn) => {
      at = Int(drawn) % file.size()
      file.write_at(at, [io.read("lines")[at] ^ 1])
      backdate_input()
    }
    :replace_by_rename => io.save("lines", "cancel\n")
  }
}

type AnswerCount = Int where 0 <= it <= 4

// Standard output that meddles with the input file, once it has let this many answers pass.
type Meddler { meddling: Meddling, answers_left: Int }

Meddler is Stdout {
  fn write(edit self, _data: [u8]) { panic("a session's output isn't buffered") }
  fn flush(edit self) -> Stdout.flush { :done }

  fn write_unbuffered(edit self, data: [u8], _more_ms: Int) -> Stdout.write_unbuffered {
    if data.ends_with("is committed\n") { return :done }
    if @answers_left == 0 {
      meddle(@meddling) catch _ { panic("the disk works") }
    }

    @answers_left -= 1
    :done
  }
}

// Gives the next session this file for its input, as `< lines` does.
fn redirect_input(contents: [u8]) {
  io.save("lines", contents)
  backdate_input()
  Stdin.stat_file.answer_next(:ok(io.open("lines").stat()))
  Stdin.open_file.answer_next(:ok(io.open("lines").into_handle()))
}

test "whenever and however its input file changes, a session is discarded, but for a rename" (
  meddling: Meddling,
  answers: AnswerCount,
  before: TypedLines,
  after: TypedLines,
) with Stdout = Meddler { meddling, answers_left: answers } {
  add_to_journal("vise")

  // The long comment keeps the rest of the file from being read at once.
  rest = after + [Typed.commit_anyway]
  redirect_input("{plain_input.text_of(before)}#{" ".repeat(5000)}\n{plain_input.text_of(rest)}")
  exit_code = run_main()

  is_reported =
    Log.line.calls.any(call => "{call.args.s}" == "offsets: the input changed during the session")
  state = journal.read("cell")
  if Stdout.answers_left < 0 and meddling is not :replace_by_rename {
    expect (exit_code, is_reported, state.last_commit()) == (3, true, 1)
  } else {
    expected = plain_input.expected_of(before + [Typed.comment] + rest, is_piped: true)
    applied = if expected.commits { expected.jogs - expected.undone_jogs } else { 0 }
    expect (exit_code == 0, is_reported) == (expected.commits, false)
    expect "{state.frames["vise"].offset.x}" == "1.{applied.zero_pad(3)}"
  }
}

test "an input file that stays as it is never looks changed, whatever its bytes" (
  pieces: List<u8>,
) {
  awkward: List<Text> = ["\n", "\r", "\u{feff}", "#", "\0", " ".repeat(4095)]
  redirect_input(pieces.map(at => awkward[Int(at) % awkward.size]).join(""))
  expect run_main() == 1
  expect Stderr.bytes.ends_with("the input ended without a commit\n")
}
