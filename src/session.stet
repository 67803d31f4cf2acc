// What's private to one planning session. Its connection's task owns it, and it's never saved.
import time
import ./limits
import ./names { Name, Need }
import ./packing { Draft, Pins }
import ./rejection { check_limit, Rejection }
import ./state { State }
import ./weeks { Week }

pub type Session {
  pub readonly planner: Text,
  pub readonly assumed: Set<Need> = Set(),
  pub readonly pins: Pins = Map(),
  pub draft: Draft = Draft {},
}

pub fn Session.new(planner: Str) -> Session { Session { planner } }

// A need that no computer has is refused, since it's likely to be a misspelling.
pub fn Session.assume(edit self, state: State, fixes: [Need]) {
  if fixes.first_where(fix => not state.need_counts.has(fix)) is some(unused) {
    fail Rejection(:missing, "no computer needs {unused}")
  }

  added = fixes.count(fix => not @assumed.has(fix))
  check_limit(@assumed.size + added, limits.max_needs, "assumed fixes")
  @assumed.extend(fixes)
}

pub fn Session.retract(edit self, fixes: [Need]) {
  if fixes.first_where(fix => not @assumed.has(fix)) is some(other) {
    fail Rejection(:missing, "{other} isn't assumed")
  }

  for fix in fixes { @assumed.swap_remove(fix) }
}

pub fn Session.pin(edit self, state: State, computer: Name, week: Week, today: time.Date) {
  state.check_exists(computer)
  state.check_unbooked(computer)
  weeks.check_not_over(week, today)
  if not @pins.has(computer) { check_limit(@pins.size + 1, limits.max_pins, "pins") }
  @pins[computer] = week
}

pub fn Session.unpin(edit self, computer: Name) {
  if not @pins.has(computer) { fail Rejection(:missing, "{computer} isn't pinned") }
  @pins.swap_remove(computer)
}

pub fn Session.reset(edit self) { self = Session(@planner) }
