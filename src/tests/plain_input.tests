// A plain model of how a session's input decides its end, which shares no code with the program.

// The lines are for a cell whose vise has room for many of these jogs.
pub table Typed | line: Str {
  jog           | "jog vise x=0.001"
  limit         | "limit vise y=-1..1"
  too_far       | "jog vise x=9"
  bad_revert    | "revert 0"
  undo          | "undo"
  nonsense      | "jig"
  blank         | " "
  comment       | "# commit"
  commit        | "commit"
  commit_anyway | "commit anyway"
  cancel        | "cancel"
}

pub fn text_of(input: [Typed]) -> Text { input.map(typed => "{typed.line}\n").join("") }

// What a line counts as if it has these, with carriage returns between them.
pub fn joined(pieces: [Typed]) -> Typed {
  match pieces.filter(piece => piece is not :blank) {
    [] => :blank
    [only] => only
    else => :nonsense
  }
}

pub data Expected {
  commits: Bool = false,
  jogs: Int = 0,  // those that are journaled
  undone_jogs: Int = 0,
  rejected: List<Int> = [],  // line numbers
}

pub fn expected_of(input: [Typed], is_piped: Bool) -> Expected {
  var expected = Expected {}, edits = List<Typed>()
  for index, typed in input {
    if typed is :blank | :comment { continue }
    if expected.commits {
      return Expected { ..expected, commits: false, rejected: expected.rejected + [index + 1] }
    }

    if typed is :jog | :limit { edits.push(typed) }
    match typed {
      :cancel => break
      :jog => expected.jogs += 1
      :undo if edits.is_empty() => expected.rejected.push(index + 1)
      :undo => if edits.pop() == :jog { expected.undone_jogs += 1 }
      :too_far | :bad_revert | :nonsense => expected.rejected.push(index + 1)
      :commit if not expected.rejected.is_empty() => expected.rejected.push(index + 1)
      :commit | :commit_anyway => expected.commits = true
      else => {}
    }

    if expected.commits and not is_piped { break }
  }

  expected
}
