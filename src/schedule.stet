// Changes to the committed waves. Each runs on a draft of the State, which is discarded if it
// fails.
import time
import ./names { Name }
import ./packing { Wave }
import ./promises
import ./rejection { Rejection }
import ./safety
import ./state { State }
import ./units
import ./weeks { Week }

// The waves may rest on assumptions, and anything may have changed since they were drafted, so
// nothing about them is trusted. Each joins whatever is already committed for its week.
pub fn commit(edit state: State, waves: [Wave], today: time.Date) {
  claim promises.keeps_bookings(old state, state)
  claim promises.keeps_inventory(old state, state)
  claim if succeeds { promises.books_exactly(old state, state, waves) }
  claim if succeeds { promises.are_unfrozen(state, waves) }
  claim if succeeds { promises.books_safely(old state, state, today) }
  claim if succeeds and promises.are_apart(waves) {
    every wave in waves { promises.has_room(state, wave, 0) }
  }

  // Waves that could each be booked are refused only if they'd divide a group, leave a counter
  // short or break a freeze.
  spec can_book = promises.are_apart(waves)
    and every wave in waves { promises.can_book(old state, wave, today) }
  claim if can_book {
    promises.books_exactly(old state, state, waves)
      and succeeds
        == (promises.all_whole(state)
          and promises.all_staffed(state, today)
          and promises.are_unfrozen(state, waves))
  }

  for done, wave in waves {
    invariant promises.keeps_bookings(old state, state)
    invariant promises.keeps_inventory(old state, state)
    invariant promises.books_only_cleared(old state, state)
    invariant promises.books_no_past_week(old state, state, today)
    invariant promises.books_exactly(old state, state, waves[..done])
    invariant if promises.are_apart(waves) {
      every i in 0..done { promises.has_room(state, waves[i], 0) }
    }

    invariant if can_book {
      every i in done..waves.size { promises.can_book(state, waves[i], today) }
    }

    book_wave(edit state, wave, today)
  }

  safety.check_all_whole(state)
  safety.check_all_staffed(state, today)
  safety.check_unfrozen(state, waves)
}

fn book_wave(edit state: State, wave: Wave, today: time.Date) {
  claim if promises.can_book(old state, wave, today) { succeeds }
  claim if succeeds { promises.books_only_cleared(old state, state) }
  claim if succeeds { promises.books_no_past_week(old state, state, today) }
  claim promises.keeps_bookings(old state, state)
  claim promises.keeps_inventory(old state, state)
  claim if succeeds {
    has_added(old state, state, wave.computers, wave.week) and promises.has_room(state, wave, 0)
  }

  weeks.check_not_over(wave.week, today)
  for done, computer in wave.computers {
    invariant has_added(old state, state, wave.computers[..done], wave.week)

    book(edit state, computer, wave.week)
  }

  if state.bookings.count_by(it => it.week, wave.week) > wave.max_size {
    fail Rejection(:full, "the week of {wave.week} would have over {wave.max_size} computers")
  }
}

fn book(edit state: State, computer: Name, week: Week) {
  state.check_unbooked(computer)
  safety.check_cleared(state, computer)
  state.bookings.insert(computer, week)
}

spec fn has_added(before: State, after: State, computers: [Name], week: Week) -> Bool {
  has_booked_just_those = every name: Name {
    if computers.has(name) {
      before.bookings.row(name) is none and after.bookings.row(name) == some(week)
    } else {
      after.bookings.row(name) == before.bookings.row(name)
    }
  }

  has_booked_just_those and every other: Week {
    promises.wave_size(after, other) - promises.wave_size(before, other)
      <= if other == week { computers.size } else { 0 }
  }
}

// The waves as they were booked, none of them empty, and the computers that were held out of them.
pub data Split { booked: List<Wave>, held: Set<Name> }

// Commits the waves' tested units, and holds their other computers.
pub fn commit_tested(edit state: State, waves: [Wave], today: time.Date) -> Split {
  claim promises.keeps_bookings(old state, state)
  claim promises.keeps_inventory(old state, state)
  claim if succeeds { promises.books_safely(old state, state, today) }
  claim if succeeds { promises.books_all_but(old state, state, waves, result.held) }
  claim if succeeds {
    every name: Name {
      result.held.has(name)
        == (promises.is_drafted(waves, name) and not promises.is_tested(old state, name))
    }
  }

  claim if succeeds and promises.are_apart(waves) {
    every wave in waves {
      if any name in wave.computers { not result.held.has(name) } {
        promises.has_room(state, wave, 0)
      }
    }
  }

  // These are the only refusals, besides those that `commit` makes of the tested part.
  spec may_go_ahead = (every wave in waves { promises.is_current(old state, wave, today) })
    and any wave in waves {
      any name in wave.computers { promises.is_tested(old state, name) }
    }

  claim (commit called) == may_go_ahead
  claim succeeds == (commit returned _)
  claim before commit(_, part, _) {
    any safety.find_held returned found { are_rests_of(waves, found, part) }
  }

  for wave in waves { check_current(state, wave, today) }
  held = safety.find_held(state, computers_of(waves))
  moving = without(waves, held)
  if moving.is_empty() { fail Rejection(:not_ready, "every computer would be held") }
  spec first = moving[0].computers[0]
  prove promises.is_drafted(waves, first) and promises.is_tested(state, first)
  commit(edit state, moving, today)
  proof booking_the_rests_books_all_but_the_held(old state, state, waves, held, moving)
  Split { booked: moving, held }
}

// A wave that's out of date is refused, even if the part at fault would be held.
fn check_current(state: State, wave: Wave, today: time.Date) {
  claim succeeds == promises.is_current(state, wave, today)

  weeks.check_not_over(wave.week, today)
  for computer in wave.computers {
    state.check_unbooked(computer)
    state.check_exists(computer)
  }
}

fn computers_of(waves: [Wave]) -> List<Name> {
  claim every name: Name { result.has(name) == promises.is_drafted(waves, name) }

  var computers = List<Name>()
  for wave in waves { computers.extend(wave.computers) }
  computers
}

// A wave with nothing left is dropped, so that it isn't refused for a week that others have filled.
fn without(waves: [Wave], held: Set<Name>) -> List<Wave> {
  claim are_rests_of(waves, held, result)
  claim if promises.are_apart(waves) { promises.are_apart(result) }

  var rests = List<Wave>()
  for wave in waves {
    rest = Wave { ..wave, computers: wave.computers.filter(it => not held.has(it)) }
    prove is_rest_of(wave, held, rest)
    if rest.computers.size > 0 { rests.push(rest) }
  }

  rests
}

// These are the waves without their held computers, and none is empty.
spec fn are_rests_of(waves: [Wave], held: Set<Name>, rests: [Wave]) -> Bool {
  (every rest in rests {
    rest.computers.size > 0 and any wave in waves { is_rest_of(wave, held, rest) }
  })
    and every wave in waves {
      every name in wave.computers {
        held.has(name) or any rest in rests { is_rest_of(wave, held, rest) }
      }
    }
}

spec fn is_rest_of(wave: Wave, held: Set<Name>, rest: Wave) -> Bool {
  rest.week == wave.week and rest.max_size == wave.max_size and every name: Name {
    rest.computers.has(name) == (wave.computers.has(name) and not held.has(name))
  }
}

proof fn booking_the_rests_books_all_but_the_held(
  before: State,
  after: State,
  waves: [Wave],
  held: Set<Name>,
  rests: [Wave],
) {
  require are_rests_of(waves, held, rests) and promises.books_exactly(before, after, rests)
  require every wave in waves {
    every name in wave.computers { promises.is_waiting(before, name) }
  }

  claim promises.books_all_but(before, after, waves, held)
}

// A whole wave, or one computer along with all that have to move with it.
pub type Withdrawal = wave(Week) | unit(computer: Name)

// Takes computers out of their wave, so that they can be planned again, and returns them.
pub fn withdraw(edit state: State, withdrawal: Withdrawal) -> List<Name> {
  claim promises.keeps_inventory(old state, state)
  claim if succeeds { promises.frees_exactly(old state, state, result) }
  claim if withdrawal is :wave(week) {
    if succeeds {
      promises.is_wave_of(old state, week, result)
    } else {
      promises.is_wave_of(old state, week, [])
    }
  }

  claim if withdrawal is :unit(computer) {
    if succeeds {
      promises.is_unit_of(old state, computer, result)
    } else {
      (old state).bookings.row(computer) is none
    }
  }

  // So the panic below can't happen.
  claim before safety.check_all_whole(rest) {
    if promises.all_whole(old state) { promises.all_whole(rest) }
  }

  computers = match withdrawal {
    :wave(week) => state.booked_in(week)
    :unit(computer) => units.unit_of(state, computer).computers
  }

  if not computers.any(computer => state.bookings.has(computer)) {
    fail Rejection(:missing, "nothing to withdraw")
  }

  for done, computer in computers {
    invariant promises.frees_exactly(old state, state, computers[..done])

    state.bookings.remove(computer)
  }

  safety.check_all_whole(state) catch _ { panic("waves and units hold whole groups") }
  computers
}
