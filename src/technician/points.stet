// A point in the cell's history, as the command line names one.
pub module

import time
import model/ledger { Ledger, Session }

pub type Point = end_of_day(time.Date) | moment(Moment) | after_session(Size)

pub Point is Shown, FromText {
  misfit =
    "must be a date such as 2027-01-06, a time such as 2027-01-06T14:00:00Z, or a session's number"

  fn text(self) -> Text {
    match self {
      :end_of_day(date) => "{date}"
      :moment(at) => "{at}"
      :after_session(number) => "{number}"
    }
  }

  fn read(text: Str) -> Point? {
    if time.Date.parse(text) is some(date) { return :end_of_day(date) }
    if time.parse(text) is some(at) { return :moment(at) }
    :after_session(try Size.of(try text.parse_digits(10)))
  }
}

pub data UnknownSession { number: Size }

// Returns how many sessions had ended at this point.
pub fn Point.session_count(self, state: Ledger) -> Size fails UnknownSession {
  match self {
    :after_session(number) if number > state.sessions.size => fail UnknownSession { number }
    :after_session(number) => number
    :moment(at) => state.sessions_by(at)
    :end_of_day(date) => state.sessions_by(last_moment_of(date))
  }
}

// Returns a warning if a wrong clock may have put a session on the wrong side of this point.
pub fn Point.clock_warning(self, state: Ledger, now: Moment) -> Text? {
  cutoff = match self {
    :after_session(_) => return none
    :moment(at) => at
    :end_of_day(date) => last_moment_of(date)
  }

  number = try set_back_after(state.sessions, state.sessions_by(cutoff), now)
  "the clock was set back after session {number}, so {self} may take in too many sessions or too few. Compare by session numbers instead"
}

// A date parts the first `count` sessions from the rest, by the stamps of the two commits beside
// it. If either stamp is out of order, this returns a session after which the clock went back.
fn set_back_after(sessions: [Session], count: Size, now: Moment) -> Int? {
  (earlier, later) = (sessions[..count], sessions[count..])
  if later.first() is some(first)
      and commit_time(first) is some(next)
      and (now < next or later.any(session => commit_time(session) is some(at) and at < next)) {
    return count + 1
  }

  last = try earlier.filter_map(session => commit_time(session)).last()
  index = try earlier.find_last_where(session => commit_time(session) is some(at) and at > last)
  index + 1
}

fn commit_time(session: Session) -> Moment? {
  if session.outcome is :committed(at) { at } else { none }
}

fn last_moment_of(date: time.Date) -> Moment { date.start_of_day() + 24h - 1us }
