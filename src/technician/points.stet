// A point in the cell's history, as the command line names one.
pub module

import time
import model/ledger { Ledger }

pub type Point = end_of_day(time.Date) | moment(Moment) | after_session(Size)

pub Point is Shown, FromText {
  misfit =
    "must be a date such as 2027-01-06, a time such as 2027-01-06T14:00:00Z, or a session's number"

  fn text(self) -> Text {
    match self {
      :end_of_day(date) => "{date}"
      :moment(at) => "{at}"
      :after_session(number) => "{number}"
    }
  }

  fn read(text: Str) -> Point? {
    if time.Date.parse(text) is some(date) { return :end_of_day(date) }
    if time.parse(text) is some(at) { return :moment(at) }
    :after_session(try Size.of(try text.parse_digits(10)))
  }
}

pub data UnknownSession { number: Size }

// Returns how many sessions had ended at this point.
pub fn Point.session_count(self, state: Ledger) -> Size fails UnknownSession {
  match self {
    :after_session(number) if number > state.sessions.size => fail UnknownSession { number }
    :after_session(number) => number
    :moment(at) => state.sessions_by(at)
    :end_of_day(date) => state.sessions_by(last_moment_of(date))
  }
}

// Returns a warning if a session that's dated by this point is left out of it.
pub fn Point.clock_warning(self, state: Ledger) -> Text? {
  cutoff = match self {
    :after_session(_) => return none
    :moment(at) => at
    :end_of_day(date) => last_moment_of(date)
  }

  count = state.sessions_by(cutoff)
  if not state.sessions[count..].any(
    session => session.outcome is :committed(at) and at <= cutoff
  ) {
    return none
  }

  "the clock was set back after session {count + 1}, so {self} leaves out that session and all later ones. Compare by session numbers instead"
}

fn last_moment_of(date: time.Date) -> Moment { date.start_of_day() + 24h - 1us }
