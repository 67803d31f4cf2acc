// The checks that keep committed waves safe. They read only the saved State, so no session's
// assumptions can reach them.
import time
import ./names { Name, Need }
import ./packing { Wave }
import ./promises
import ./rejection { Rejection }
import ./state { Computer, Counter, Freeze, Group, State }
import ./units
import ./weeks { Week }

// The first of a computer's needs that hasn't been found compatible.
pub fn first_unmet_need(state: State, computer: Computer) -> Need? {
  computer.needs.first_where(need => state.finding(need) is not :compatible)
}

pub fn check_cleared(state: State, name: Name) {
  claim succeeds == promises.is_cleared(state, name)

  if first_unmet_need(state, state.computer(name)) is some(need) {
    fail Rejection(:not_ready, "{name} needs {need}, which is {state.finding(need).name}")
  }
}

// Those of the computers that aren't cleared, or that must move with one that isn't.
pub fn find_held(state: State, computers: [Name]) -> Set<Name> {
  claim every name: Name {
    result.has(name) == (computers.has(name) and not promises.is_tested(state, name))
  }

  var seen = Set<Name>(), tested = Set<Name>()
  for done, computer in computers {
    invariant every it in computers[..done] { seen.has(it) }
    invariant every it: Name {
      tested.has(it) == (seen.has(it) and promises.is_tested(state, it))
    }

    if seen.has(computer) { continue }
    unit = units.unit_of(state, computer).computers
    prove every it in unit { promises.is_unit_of(state, it, unit) } by {
      units.is_shared_by_its_members(state, computer, unit, it)
    }

    seen.extend(unit)
    if unit.all(name => is_cleared(state, name)) { tested.extend(unit) }
  }

  Set.of(computers).difference(tested)
}

fn is_cleared(state: State, name: Name) -> Bool {
  state.computers.get(name) is some(computer) and first_unmet_need(state, computer) is none
}

pub fn check_whole(state: State, name: Name, group: Group) {
  claim succeeds == promises.is_whole(state, group)

  week = state.bookings.get(group.members[0])
  if group.members.any(member => state.bookings.get(member) != week) {
    fail Rejection(:divided, "group {name} wouldn't move together")
  }
}

// Weeks that are over don't count, or computers that once moved together could never share a
// counter.
pub fn check_staffed(state: State, name: Name, counter: Counter, today: time.Date) {
  claim succeeds == promises.is_staffed(state, counter, today)

  bookings = counter.desks.map(desk => state.bookings.get(desk))
  for booking in bookings {
    week = booking else continue
    working = bookings.count(other => other != booking)
    if working < counter.required and not weeks.is_over(week, today) {
      fail Rejection(:understaffed, "counter {name} would be short in the week of {week}")
    }
  }
}

pub fn check_all_whole(state: State) {
  claim succeeds == promises.all_whole(state)

  for (name, group) in state.groups.all().to_list() { check_whole(state, name, group) }
}

pub fn check_all_staffed(state: State, today: time.Date) {
  claim succeeds == promises.all_staffed(state, today)

  for (name, counter) in state.counters.all().to_list() {
    check_staffed(state, name, counter, today)
  }
}

// Fails if the freeze would catch a computer of a committed wave whose week isn't over.
pub fn check_spares_waves(state: State, name: Name, freeze: Freeze, today: time.Date) {
  claim succeeds == promises.obeys(state, freeze, today)

  computers = if freeze.computers.is_empty() {
    start = max(freeze.period.first.day_number(), today.monday().day_number())
    state.booked_between(start, freeze.period.last.day_number() + 1)
  } else {
    freeze.computers
  }

  for computer in computers {
    week = state.bookings.get(computer) else continue
    if freeze.period.has(week) and not weeks.is_over(week, today) {
      fail frozen(computer, week, name)
    }
  }
}

pub fn check_unfrozen(state: State, waves: [Wave]) {
  claim succeeds == promises.are_unfrozen(state, waves)

  office_wide = state.office_wide_freezes()
  for done, wave in waves {
    invariant promises.are_unfrozen(state, waves[..done])

    on_everyone = first_in_force(state, office_wide, wave.week)
    for at, computer in wave.computers {
      invariant every it in wave.computers[..at] { promises.is_unfrozen(state, it, wave.week) }

      freeze = on_everyone else first_in_force(state, state.freezes_naming(computer), wave.week)
      if freeze is some(name) { fail frozen(computer, wave.week, name) }
    }
  }
}

fn first_in_force(state: State, freezes: [Name], week: Week) -> Name? {
  claim if result is some(name) {
    freezes.has(name) and state.freezes.row(name) is some(it) and it.period.has(week)
  } else {
    every name in freezes {
      state.freezes.row(name) is some(it) and not it.period.has(week)
    }
  }

  for name in freezes {
    if state.period_of(name).has(week) { return name }
  }

  none
}

fn frozen(computer: Name, week: Week, freeze: Name) -> Rejection {
  Rejection(:frozen, "{computer} would move in the week of {week} despite freeze {freeze}")
}
