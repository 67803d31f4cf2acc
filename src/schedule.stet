// Changes to the committed waves. Each runs on a draft of the State, which is discarded if it
// fails.
import time
import ./clusters
import ./names { Name }
import ./packing { Wave }
import ./promises
import ./rejection { Rejection }
import ./safety
import ./state { State }
import ./weeks { Week }

// The waves may rest on assumptions, and anything may have changed since they were drafted, so
// nothing about them is trusted. Each joins whatever is already committed for its week.
pub fn commit(edit state: State, waves: [Wave], today: time.Date) {
  claim promises.keeps_bookings(old state, state)

  for wave in waves {
    invariant promises.keeps_bookings(old state, state)

    weeks.check_not_over(wave.week, today)
    for computer in wave.computers { book(edit state, computer, wave.week) }

    if state.bookings.count_by(it => it.week, wave.week) > wave.max_size {
      fail Rejection(:full, "the week of {wave.week} would have over {wave.max_size} computers")
    }
  }

  safety.check_all_whole(state)
  safety.check_all_staffed(state, today)
}

fn book(edit state: State, computer: Name, week: Week) {
  state.check_unbooked(computer)
  safety.check_cleared(state, computer)
  state.bookings.insert(computer, week)
}

// A whole wave, or one computer along with all that have to move with it.
pub type Withdrawal = wave(Week) | cluster(computer: Name)

// Takes computers out of their wave, so that they can be planned again, and returns them.
pub fn withdraw(edit state: State, withdrawal: Withdrawal) -> List<Name> {
  computers = match withdrawal {
    :wave(week) => state.booked_in(week)
    :cluster(computer) => clusters.cluster_of(state, computer).computers
  }

  if not computers.any(computer => state.bookings.has(computer)) {
    fail Rejection(:missing, "nothing to withdraw")
  }

  for computer in computers { state.bookings.remove(computer) }
  safety.check_all_whole(state) catch _ { panic("waves and clusters hold whole groups") }
  computers
}
