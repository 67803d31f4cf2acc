// Changes to the committed waves. Each runs on a draft of the State, which is discarded if it
// fails.
import time
import ./names { Name }
import ./packing { Wave }
import ./rejection { Rejection }
import ./safety
import ./state { State }
import ./weeks { Week }

// The waves may rest on assumptions, and anything may have changed since they were drafted, so
// nothing about them is trusted. Each joins whatever is already committed for its week.
pub fn commit(edit state: State, waves: [Wave], today: time.Date) {
  for wave in waves {
    weeks.check_not_over(wave.week, today)
    for computer in wave.computers { book(edit state, computer, wave.week) }
    if state.bookings.count_by(it => it.week, wave.week) > wave.max_size {
      fail Rejection(:full, "the week of {wave.week} would have over {wave.max_size} computers")
    }
  }

  safety.check_all_whole(state)
  safety.check_all_staffed(state, today)
}

fn book(edit state: State, computer: Name, week: Week) {
  state.check_unbooked(computer)
  safety.check_cleared(state, computer)
  state.bookings.insert(computer, week)
}
