// Works out what could migrate, given the findings and a session's assumed fixes.
import ./names { Need }
import ./promises
import ./state { State }
import ./units { Unit }

// Why a unit is ready: by the findings alone, or only with some assumed fix.
pub type Basis = tested | assumed

pub data Ready { unit: Unit, basis: Basis }

pub fn ready_units(state: State, assumed: Set<Need>) -> List<Ready> {
  units.waiting(state)
    .filter_map(unit => { Ready { unit, basis: try basis_of(state, unit, assumed) } })
}

// Returns none if the unit isn't ready, even with the assumed fixes.
pub fn basis_of(state: State, unit: Unit, assumed: Set<Need>) -> Basis? {
  proved require if promises.all_exist(state) { promises.exist(state, unit.computers) }

  unmet = unmet_needs(state, unit)
  if not assumed.has_all(unmet) { return none }
  if unmet.is_empty() { :tested } else { :assumed }
}

// A need that's neither compatible nor assumed to be fixed. It holds back every computer of a
// unit that has it, and holds them back alone if the unit has no other blocker.
pub data Blocker { need: Need, held_alone: Int = 0, held: Int = 0 }

// The blocker whose fix would free the most computers comes first.
pub fn ranked_blockers(state: State, assumed: Set<Need>) -> List<Blocker> {
  var blockers = Map<Need, Blocker>()
  for unit in units.waiting(state) {
    remaining = unmet_needs(state, unit).difference(assumed)
    for need in remaining {
      edit blocker = blockers.get_or_insert_by(need, () => Blocker { need })
      blocker.held += unit.computers.size
      if remaining.size == 1 { blocker.held_alone += unit.computers.size }
    }
  }

  blockers.values().sorted_by(it => (-it.held_alone, -it.held, it.need[..]))
}

// The unit's needs that haven't been found compatible.
fn unmet_needs(state: State, unit: Unit) -> Set<Need> {
  proved require if promises.all_exist(state) { promises.exist(state, unit.computers) }

  var unmet = Set<Need>()
  for name in unit.computers {
    for need in state.known_computer(name).needs {
      if state.finding(need) is not :compatible { unmet.add(need) }
    }
  }

  unmet
}
