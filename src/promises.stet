// The spec's rules, worded for proofs. These never run, and share no code with the checks in
// safety.stet. `State.rules` has every saved change prove that it keeps them.
import time
import ./inventory { Edit }
import ./names { Name }
import ./packing { LeftOut, Pins, Wave }
import ./state { Counter, Freeze, Group, State }
import ./units { Unit }
import ./weeks { Week }

// The week's Sunday is before today.
pub spec fn is_over(week: Week, today: time.Date) -> Bool {
  week.day_number() + 6 < today.day_number()
}

pub spec fn is_cleared(state: State, name: Name) -> Bool {
  state.computers.row(name) is some(computer)
    and every need in computer.needs { state.findings.row(need) is some(:compatible) }
}

// A computer enters a wave only if all that it needs has been found compatible.
pub spec fn books_only_cleared(before: State, after: State) -> Bool {
  every name: Name {
    if after.bookings.row(name) is not none
        and after.bookings.row(name) != before.bookings.row(name) {
      is_cleared(before, name)
    }
  }
}

// A computer enters only a week that isn't over, so `is_staffed` has a say in it.
pub spec fn books_no_past_week(before: State, after: State, today: time.Date) -> Bool {
  every name: Name {
    if after.bookings.row(name) is some(week) and before.bookings.row(name) is none {
      not is_over(week, today)
    }
  }
}

// No wave takes a computer from another.
pub spec fn moves_no_booking(before: State, after: State) -> Bool {
  every name: Name {
    if before.bookings.row(name) is some(was) and after.bookings.row(name) is some(now) {
      now == was
    }
  }
}

// Every computer that was in a wave is still in it.
pub spec fn keeps_bookings(before: State, after: State) -> Bool {
  every name: Name {
    if before.bookings.row(name) is some(week) { after.bookings.row(name) == some(week) }
  }
}

pub spec fn is_whole(state: State, group: Group) -> Bool {
  every one in group.members {
    every other in group.members { state.bookings.row(one) == state.bookings.row(other) }
  }
}

pub spec fn all_whole(state: State) -> Bool {
  every name: Name {
    if state.groups.row(name) is some(group) { is_whole(state, group) }
  }
}

// The counter has enough working desks in every week that isn't over.
pub spec fn is_staffed(state: State, counter: Counter, today: time.Date) -> Bool {
  every week: Week {
    if not is_over(week, today) {
      counter.desks.count(desk => state.bookings.row(desk) != some(week)) >= counter.required
    }
  }
}

pub spec fn all_staffed(state: State, today: time.Date) -> Bool {
  every name: Name {
    if state.counters.row(name) is some(counter) { is_staffed(state, counter, today) }
  }
}

pub spec fn forbids(freeze: Freeze, computer: Name, week: Week) -> Bool {
  freeze.period.first.day_number() <= week.day_number() <= freeze.period.last.day_number()
    and (freeze.computers.size == 0 or freeze.computers.has(computer))
}

// No computer breaks the freeze in a wave whose week isn't over.
pub spec fn obeys(state: State, freeze: Freeze, today: time.Date) -> Bool {
  every computer: Name {
    if state.bookings.row(computer) is some(week) and not is_over(week, today) {
      not forbids(freeze, computer, week)
    }
  }
}

pub spec fn obeys_freezes(state: State, today: time.Date) -> Bool {
  every name: Name {
    if state.freezes.row(name) is some(freeze) { obeys(state, freeze, today) }
  }
}

pub spec fn exist(state: State, computers: [Name]) -> Bool {
  every name in computers { state.computers.row(name) is not none }
}

// A desk that's counted as working is a computer in the inventory.
pub spec fn all_desks_exist(state: State) -> Bool {
  every name: Name {
    if state.counters.row(name) is some(counter) { exist(state, counter.desks) }
  }
}

pub spec fn all_members_exist(state: State) -> Bool {
  every name: Name {
    if state.groups.row(name) is some(group) { exist(state, group.members) }
  }
}

pub spec fn all_frozen_exist(state: State) -> Bool {
  every name: Name {
    if state.freezes.row(name) is some(freeze) { exist(state, freeze.computers) }
  }
}

pub spec fn all_booked_exist(state: State) -> Bool {
  every name: Name {
    if state.bookings.row(name) is not none { state.computers.row(name) is not none }
  }
}

// Every computer that a counter, a group, a freeze or a wave names is in the inventory.
pub spec fn all_exist(state: State) -> Bool {
  all_desks_exist(state)
    and all_members_exist(state)
    and all_frozen_exist(state)
    and all_booked_exist(state)
}

pub proof fn a_new_server_keeps_them(today: time.Date) {
  claim all_whole(State {}) and all_staffed(State {}, today) and all_exist(State {})
  claim obeys_freezes(State {}, today)
}

// Each change is proved for its own day, and this carries the rule on to the next change's.
pub proof fn counters_stay_staffed_as_time_passes(
  state: State,
  today: time.Date,
  later: time.Date,
) {
  require all_staffed(state, today) and today.day_number() <= later.day_number()
  claim all_staffed(state, later)
}

pub proof fn freezes_stay_obeyed_as_time_passes(state: State, today: time.Date, later: time.Date) {
  require obeys_freezes(state, today) and today.day_number() <= later.day_number()
  claim obeys_freezes(state, later)
}

// ## What an edit does

// The inventory now says what the edit says.
pub spec fn has_recorded(state: State, change: Edit) -> Bool {
  match change {
    :computer(name, needs) => state.computers.row(name) is some(it) and it.needs == needs
    :finding(need, finding) => (state.findings.row(need) else :untested) == finding
    :group(name, members) => state.groups.row(name) is some(it) and it.members == members
    :counter(name, required, desks) =>
      state.counters.row(name) is some(it) and it.required == required and it.desks == desks
    :freeze(name, freeze) => state.freezes.row(name) == some(freeze)
    :remove_computer(name) => state.computers.row(name) is none
    :remove_group(name) => state.groups.row(name) is none
    :remove_counter(name) => state.counters.row(name) is none
    :remove_freeze(name) => state.freezes.row(name) is none
  }
}

// Every computer, finding, group, counter and freeze is as it was, except the one that's edited.
pub spec fn keeps_the_rest(before: State, after: State, change: Edit) -> Bool {
  match change {
    :computer(name, _) | :remove_computer(name) => after.computers.differs_only_at(
      before.computers, name,
    )
      and identical(after, State {
        ..before,
        computers: after.computers,
        need_counts: after.need_counts,
      })
    :finding(need, _) => after.findings.differs_only_at(before.findings, need)
      and identical(after, State { ..before, findings: after.findings })
    :group(name, _) | :remove_group(name) => after.groups.differs_only_at(before.groups, name)
      and identical(after, State { ..before, groups: after.groups })
    :counter(name, _, _) | :remove_counter(name) => after.counters.differs_only_at(
      before.counters, name,
    ) and identical(after, State { ..before, counters: after.counters })
    :freeze(name, _) | :remove_freeze(name) => after.freezes.differs_only_at(before.freezes, name)
      and identical(after, State { ..before, freezes: after.freezes })
  }
}

// What `State.rules` needs to know of edits, which leave the bookings alone.
pub spec fn edits_safely(before: State, after: State, today: time.Date) -> Bool {
  (if all_whole(before) { all_whole(after) })
    and (if all_exist(before) { all_exist(after) })
    and (if all_staffed(before, today) { all_staffed(after, today) })
    and if obeys_freezes(before, today) { obeys_freezes(after, today) }
}

// ## What a plan does

// None of these computers is pinned to another week, and they include all that must move with them.
pub spec fn keeps_pins(state: State, pins: Pins, computers: [Name], week: Week) -> Bool {
  divides_no_group(state, computers) and every name in computers {
    if pins.get(name) is some(pinned) { pinned == week }
  }
}

pub spec fn is_waiting(state: State, name: Name) -> Bool {
  state.computers.row(name) is not none and state.bookings.row(name) is none
}

pub spec fn is_in_a_unit(units: [Unit], name: Name) -> Bool {
  any unit in units { unit.computers.has(name) }
}

pub spec fn is_left_out(rows: [LeftOut], name: Name) -> Bool {
  any row in rows { row.unit.computers.has(name) }
}

// ## What a commit does

pub spec fn keeps_inventory(before: State, after: State) -> Bool {
  identical(after, State { ..before, bookings: after.bookings })
}

// These are the draft's wave for the week or, with no week, all of its waves.
pub spec fn are_chosen(drafted: [Wave], week: Week?, chosen: [Wave]) -> Bool {
  (every wave in chosen { drafted.has(wave) and (week is none or week == wave.week) })
    and every wave in drafted {
      if week is none or week == wave.week { chosen.has(wave) }
    }
}

pub spec fn is_drafted(waves: [Wave], name: Name) -> Bool {
  any wave in waves { wave.computers.has(name) }
}

// Each of the waves' computers was in no wave and is now in its own, and no other has changed.
pub spec fn books_exactly(before: State, after: State, waves: [Wave]) -> Bool {
  (every wave in waves {
    every name in wave.computers {
      before.bookings.row(name) is none and after.bookings.row(name) == some(wave.week)
    }
  })
    and every name: Name {
      is_drafted(waves, name) or after.bookings.row(name) == before.bookings.row(name)
    }
}

// What `State.rules` needs to know of new bookings.
pub spec fn books_safely(before: State, after: State, today: time.Date) -> Bool {
  books_only_cleared(before, after)
    and books_no_past_week(before, after, today)
    and all_whole(after)
    and all_staffed(after, today)
    and if obeys_freezes(before, today) { obeys_freezes(after, today) }
}

pub spec fn wave_size(state: State, week: Week) -> Int {
  state.bookings.rows_with(it => it.week, week).size()
}

// The week would be within its plan's size with this many more computers. The store counts only up
// to 1 << 50.
pub spec fn has_room(state: State, wave: Wave, more: Int) -> Bool {
  min(wave_size(state, wave.week) + more, 1 << 50) <= wave.max_size
}

// The week isn't over and has room, and each computer is cleared, in no wave, and listed once.
pub spec fn can_book(state: State, wave: Wave, today: time.Date) -> Bool {
  not is_over(wave.week, today)
    and has_room(state, wave, wave.computers.size)
    and every at, name in wave.computers {
      is_cleared(state, name)
        and state.bookings.row(name) is none
        and not wave.computers[..at].has(name)
    }
}

pub spec fn is_unfrozen(state: State, computer: Name, week: Week) -> Bool {
  every name: Name {
    if state.freezes.row(name) is some(freeze) { not forbids(freeze, computer, week) }
  }
}

pub spec fn are_unfrozen(state: State, waves: [Wave]) -> Bool {
  every wave in waves {
    every computer in wave.computers { is_unfrozen(state, computer, wave.week) }
  }
}

// No two of the waves have a week or a computer in common.
pub spec fn are_apart(waves: [Wave]) -> Bool {
  every i in 0..waves.size {
    every j in 0..i {
      waves[i].week != waves[j].week
        and every name in waves[i].computers { not waves[j].computers.has(name) }
    }
  }
}

// ## What a commit holds

// The computer is cleared, and so are all that must move with it.
pub spec fn is_tested(state: State, name: Name) -> Bool {
  every other: Name {
    if must_move_with(state, name, other) { is_cleared(state, other) }
  }
}

// Each of the waves' computers was in no wave. It's still in none if it's held, and is otherwise in
// its own. No other has changed.
pub spec fn books_all_but(before: State, after: State, waves: [Wave], held: Set<Name>) -> Bool {
  (every wave in waves {
    every name in wave.computers {
      is_waiting(before, name)
        and after.bookings.row(name) == if held.has(name) { none } else { some(wave.week) }
    }
  })
    and every name: Name {
      is_drafted(waves, name) or after.bookings.row(name) == before.bookings.row(name)
    }
}

pub spec fn is_drafted_for(waves: [Wave], name: Name, week: Week) -> Bool {
  any wave in waves { wave.week == week and wave.computers.has(name) }
}

// A computer stays drafted for its week exactly if it's held or its wave wasn't chosen.
pub spec fn keeps_held(before: [Wave], after: [Wave], chosen: Week?, held: Set<Name>) -> Bool {
  every name: Name {
    every week: Week {
      is_drafted_for(after, name, week)
        == (is_drafted_for(before, name, week)
          and (held.has(name) or (chosen is not none and chosen != week)))
    }
  }
}

// The week isn't over, and each computer is in the inventory and in no wave.
pub spec fn is_current(state: State, wave: Wave, today: time.Date) -> Bool {
  not is_over(wave.week, today) and every name in wave.computers { is_waiting(state, name) }
}

// ## What a withdrawal does

// No group has members both among these computers and outside them.
pub spec fn divides_no_group(state: State, computers: [Name]) -> Bool {
  every name: Name {
    if state.groups.row(name) is some(group) {
      every one in group.members {
        every other in group.members { computers.has(one) == computers.has(other) }
      }
    }
  }
}

// There's no way to move `computer` without `other`, except by dividing a group.
pub spec fn must_move_with(state: State, computer: Name, other: Name) -> Bool {
  every moved: List<Name> {
    if moved.has(computer) and divides_no_group(state, moved) { moved.has(other) }
  }
}

// These are `computer`, all that must move with it, and no others.
pub spec fn is_unit_of(state: State, computer: Name, computers: [Name]) -> Bool {
  computers.has(computer)
    and divides_no_group(state, computers)
    and every other in computers { must_move_with(state, computer, other) }
}

pub spec fn is_wave_of(state: State, week: Week, computers: [Name]) -> Bool {
  every name: Name {
    computers.has(name) == (state.bookings.row(name) == some(week))
  }
}

pub spec fn frees_exactly(before: State, after: State, computers: [Name]) -> Bool {
  every name: Name {
    after.bookings.row(name) == if computers.has(name) { none } else { before.bookings.row(name) }
  }
}

// ## What WAVES warns of

pub spec fn is_at_risk(state: State, name: Name) -> Bool {
  state.bookings.row(name) is not none and not is_cleared(state, name)
}

// The desk is moving in that week, or has moved and is at risk.
pub spec fn is_out(state: State, desk: Name, week: Week) -> Bool {
  state.bookings.row(desk) is some(moves)
    and (moves == week or (moves.day_number() < week.day_number() and is_at_risk(state, desk)))
}

pub spec fn is_short(state: State, counter: Counter, week: Week) -> Bool {
  counter.desks.count(desk => not is_out(state, desk, week)) < counter.required
}

// The counter has an at-risk desk and would be short in that week, which isn't over.
pub spec fn needs_warning(state: State, name: Name, week: Week, today: time.Date) -> Bool {
  state.counters.row(name) is some(counter)
    and (any desk in counter.desks { is_at_risk(state, desk) })
    and not is_over(week, today)
    and is_short(state, counter, week)
}
