// Works out which weeks of a plan are frozen, for the whole office and for each unit.
import time
import ./names { Name }
import ./state { State }
import ./units { Unit }
import ./weeks { Week }

// A plan's weeks, which follow each other from `first`, and whether each is unfrozen.
pub type Calendar { first: Week, is_unfrozen: List<Bool> }

// Applies the office-wide freezes.
pub fn for_office(state: State, planned_weeks: [Week]) -> Calendar {
  var calendar = Calendar { first: planned_weeks[0], is_unfrozen: planned_weeks.map(_ => true) }
  calendar.apply(state, Set.of(state.office_wide_freezes()))
  calendar
}

// Also applies the freezes that name any of the unit's computers.
pub fn Calendar.for_unit(self, state: State, unit: Unit) -> Calendar {
  var freezes = Set<Name>(), calendar = copy self
  for computer in unit.computers { freezes.extend(state.freezes_naming(computer)) }
  calendar.apply(state, freezes)
  calendar
}

pub fn Calendar.has(self, week: Week) -> Bool { 0 <= @position(week) < @is_unfrozen.size }

// It's out of range for a week that isn't in the plan.
pub fn Calendar.position(self, week: Week) -> Int { time.days_between(@first, week) / 7 }

pub fn Calendar.is_frozen_at(self, position: Int) -> Bool { not @is_unfrozen[position] }

pub fn Calendar.count_unfrozen(self) -> Int { @is_unfrozen.count(it => it) }

fn Calendar.apply(edit self, state: State, freezes: Set<Name>) {
  for name in freezes {
    // A freeze may begin before the plan, or end after it.
    period = state.period_of(name)
    start = max(@position(period.first), 0)
    end = min(@position(period.last) + 1, @is_unfrozen.size)
    if start < end { @is_unfrozen[start..end].fill(false) }
  }
}
