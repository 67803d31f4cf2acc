// Edits to the inventory. Each runs on a draft of the State, which is discarded if it fails.
import time
import ./limits
import ./names { Name, Names, Need }
import ./promises
import ./rejection { check_limit, Rejection }
import ./safety
import ./state { Computer, Counter, Finding, Freeze, Group, State }

// An edit replaces whatever was recorded under its name, so it's safe to send one again.
pub type Edit =
  | computer(name: Name, needs: List<Need>)
  | finding(need: Need, finding: Finding)
  | group(name: Name, members: Names)
  | counter(name: Name, required: Size, desks: Names)
  | freeze(name: Name, freeze: Freeze)
  | remove_computer(Name)
  | remove_group(Name)
  | remove_counter(Name)
  | remove_freeze(Name)

// The needs that the edit finds incompatible or untested.
pub fn Edit.bad_news(self) -> List<Need> {
  if self is :finding(need, :incompatible | :untested) { [need] } else { [] }
}

pub fn apply(edit state: State, change: Edit, today: time.Date) {
  claim if succeeds {
    promises.has_recorded(state, change) and promises.keeps_the_rest(old state, state, change)
  }

  // Bad news is never turned away, unless it would be one finding too many.
  spec findings = (old state).findings
  claim if change is :finding(need, _) {
    if findings.size() + (if findings.row(need) is none { 1 } else { 0 }) <= limits.max_needs {
      succeeds
    }
  }

  // Not even bad news changes a committed wave.
  claim identical(state.bookings, old state.bookings)
  claim if succeeds { promises.edits_safely(old state, state, today) }

  match change {
    :computer(name, needs) => put_computer(edit state, name, needs)
    :finding(need, finding) => put_finding(edit state, need, finding)
    :group(name, members) => put_group(edit state, name, members)
    :counter(name, required, desks) => put_counter(edit state, name, required, desks, today)
    :freeze(name, freeze) => put_freeze(edit state, name, freeze, today)
    :remove_computer(name) => remove_computer(edit state, name)
    :remove_group(name) => {
      _ = state.group(name)
      state.groups.remove(name)
    }
    :remove_counter(name) => {
      _ = state.counter(name)
      state.counters.remove(name)
    }
    :remove_freeze(name) => {
      _ = state.freeze(name)
      state.freezes.remove(name)
    }
  }
}

fn put_computer(edit state: State, name: Name, needs: [Need]) {
  check_limit(needs.size, limits.max_needs_per_computer, "needs for a computer")
  if state.computers.get(name) is some(previous) { count_needs(edit state, previous.needs, -1) }
  count_needs(edit state, needs, 1)
  check_limit(state.need_counts.size(), limits.max_needs, "different needs")

  state.computers.put(name, Computer { needs })
  check_limit(state.computers.size(), limits.max_computers, "computers")
}

fn remove_computer(edit state: State, name: Name) {
  state.check_unbooked(name)
  if state.groups_of(name).first() is some(group) {
    fail Rejection(:in_use, "{name} is in group {group}")
  }

  if state.counter_of(name) is some(counter) {
    fail Rejection(:in_use, "{name} is a desk at counter {counter}")
  }

  if state.freezes_naming(name).first() is some(freeze) {
    fail Rejection(:in_use, "{name} is named by freeze {freeze}")
  }

  count_needs(edit state, state.computer(name).needs, -1)
  state.computers.remove(name)
}

fn count_needs(edit state: State, needs: [Need], change: Int) {
  for need in needs {
    count = (state.need_counts.get(need) else 0) + change
    if count == 0 { state.need_counts.remove(need) } else { state.need_counts.put(need, count) }
  }
}

fn put_finding(edit state: State, need: Need, finding: Finding) {
  if finding is :untested { return state.findings.remove(need) }
  state.findings.put(need, finding)
  check_limit(state.findings.size(), limits.max_needs, "findings")
}

fn put_group(edit state: State, name: Name, members: Names) {
  claim if succeeds and promises.all_exist(old state) { promises.all_exist(state) }

  check_computers_exist(state, members)
  group = Group { members }
  safety.check_whole(state, name, group)
  state.groups.put(name, group)
  check_limit(state.groups.size(), limits.max_groups, "groups")
  for member in members {
    memberships = state.groups.count_by(it => it.member, member)
    check_limit(memberships, limits.max_groups_per_computer, "groups for a computer")
  }
}

fn put_counter(edit state: State, name: Name, required: Size, desks: Names, today: time.Date) {
  check_limit(desks.size, limits.max_desks_per_counter, "desks at a counter")
  check_computers_exist(state, desks)
  for desk in desks {
    if state.counter_of(desk) is some(other) and other != name {
      fail Rejection(:in_use, "{desk} is a desk at counter {other}")
    }
  }

  if required > desks.size {
    fail Rejection(:understaffed, "counter {name} has too few desks")
  }

  counter = Counter { required, desks }
  safety.check_staffed(state, name, counter, today)
  state.counters.put(name, counter)
}

fn put_freeze(edit state: State, name: Name, freeze: Freeze, today: time.Date) {
  check_computers_exist(state, freeze.computers)
  safety.check_spares_waves(state, name, freeze, today)
  state.freezes.put(name, freeze)
  check_limit(state.freezes.size(), limits.max_freezes, "freezes")
  for computer in freeze.computers {
    count = state.freezes.count_by(it => it.computer, computer)
    check_limit(count, limits.max_freezes_per_computer, "freezes that name a computer")
  }
}

fn check_computers_exist(state: State, computers: [Name]) {
  claim succeeds == promises.exist(state, computers)

  for name in computers { state.check_exists(name) }
}
