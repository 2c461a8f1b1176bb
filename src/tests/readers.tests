// What `show`, `history` and `compare` print.
import time
import server/scenarios { CommandResult, move_clock, power_loss, run_command }
import ./helpers { calibrate, output_of, session_under_way, two_jogs, with_cell, words_of }

test "one frame is shown with its limits" with scenarios {
  with_cell(() => {
    expect calibrate("limit vise y=-1..1\ncommit").exit_code == 0
    expect output_of("show vise") == """
      frame             x       y      z     rx     ry      rz
      vise        500.000   0.000  0.000  0.000  0.000  90.000
      low limit   495.000  -1.000  0.000  0.000  0.000  88.000
      high limit  505.000   1.000  0.000  0.000  0.000  92.000

      """
  })
}

test "history has the corrections of committed and discarded sessions" with scenarios {
  with_cell(() => {
    expect calibrate("jog vise x=1\ncancel").exit_code == 1
    _ = session_under_way()
    power_loss()
    expect calibrate("jog vise x=-2\njog vise x=99\ncommit anyway").exit_code == 0

    // The times are left out here, and checked in reports.tests.
    expect words_of("history vise").join("\n") == """
      session 1 by ann, committed at
      add x=500.000:495.000..505.000 rz=90.000:88.000..92.000
      result x=500.000 y=0.000 z=0.000 rx=0.000 ry=0.000 rz=90.000
      session 2 by ann, canceled, so not applied
      jog x=1.000
      session 3 by bob, unfinished, so not applied
      jog x=0.250 rz=-1.000
      session 4 by ann, committed at
      jog x=-2.000
      result x=498.000 y=0.000 z=0.000 rx=0.000 ry=0.000 rz=90.000
      """
  })
}

test "compare goes by the dates of the commits" with scenarios {
  with_cell(() => {
    today = time.date(Clock.now())
    move_clock(48h)
    expect calibrate("{two_jogs}commit\n").exit_code == 0
    expect output_of("compare {today} 1") == "no offset differs\n"
    expect output_of("compare {today} 9999-12-31").contains("vise     change        0.250")
    expect run_command("cell compare 1 3")
      == CommandResult { exit_code: 1, stderr: "offsets: there's no session 3\n" }
    expect run_command("cell compare 2027-02-30 1").exit_code == 2

    move_clock(-96h)
    expect calibrate("jog vise x=1\ncommit\n").exit_code == 0
    expect run_command("cell compare {today} 3").stderr.contains("the clock was set back")
  })
}

test "compare warns if a wrong clock may hide a correction between its dates" with scenarios {
  with_cell(() => {
    day_before = time.date(Clock.now() + 24h)
    move_clock(48h)
    error = 24h * each(-3650, 3650)
    move_clock(error)
    expect calibrate("{two_jogs}commit\n").exit_code == 0
    move_clock(-error)

    result = run_command("cell compare {day_before} {time.date(Clock.now())}")
    expect result.stdout == "no offset differs\n"
    expect result.stderr.contains("the clock was set back")
  })
}

table ClockState | days_ahead: Int {
  right          | 0
  reset          | -3650
  fast           | 3650
}

data Day { clock: ClockState, commits: Bool }

type Days = List<Day> where it.size <= 6

// There's one session a day, so the test knows what each date really means. The first session's
// clock is right, since nothing could show that it was behind.
test "whatever the clock said, compare has a date right or warns" (days: Days) with scenarios {
  with_cell(() => {
    first_day = Clock.now()
    for day in days {
      error = 24h * day.clock.days_ahead
      move_clock(24h + error)
      _ = calibrate("jog vise x=0.1\n{if day.commits { "commit" } else { "cancel" }}")
      move_clock(-error)
    }

    has_wrong_stamp = days.any(day => day.commits and day.clock is not :right)
    for session in 0..=days.size + 1 {
      result = run_command("cell compare {session} {time.date(first_day + 24h * (session - 1))}")
      expect result == CommandResult { stdout: "no offset differs\n" }
        or (has_wrong_stamp and result.stderr.contains("the clock was set back"))
    }
  })
}
