// Works out which computers have to move together.
import ./names { Name }
import ./promises
import ./state { State }

// What migrates as one: a group, along with every group that it overlaps, directly or through
// others. A computer that's in no group is a unit by itself.
pub data Unit { computers: List<Name>, groups: List<Name> }

// Returns the units that are in no wave yet, in the order of their first computers' names.
pub fn waiting(state: State) -> List<Unit> {
  claim if promises.all_exist(state) {
    every unit in result { promises.exist(state, unit.computers) }
  }

  claim every unit in result { promises.divides_no_group(state, unit.computers) }
  claim every name: Name {
    if promises.is_waiting(state, name) { promises.is_in_a_unit(result, name) }
  }

  var units = List<Unit>(), seen = Set<Name>()
  computers = state.computers.all().keys()
  for done, computer in computers {
    invariant every it in seen { promises.is_in_a_unit(units, it) }
    invariant every it in computers[..done] { seen.has(it) or state.bookings.row(it) is not none }

    if seen.has(computer) or state.bookings.has(computer) { continue }
    unit = unit_of(state, computer)
    seen.extend(unit.computers)
    units.push(unit)
  }

  units
}

pub fn unit_of(state: State, computer: Name) -> Unit {
  claim promises.is_unit_of(state, computer, result.computers)
  claim if promises.all_exist(state) and state.computers.row(computer) is not none {
    promises.exist(state, result.computers)
  }

  var to_visit: List<Name> = [computer]
  var computers = Set.of(to_visit), groups = Set<Name>()
  while to_visit.pop() is some(next) {
    invariant is_on_track(state, computer, computers, to_visit)
    invariant every it in groups { has_members_of(state, computers, it) }
    invariant every it in computers { to_visit.has(it) or has_groups_of(state, groups, it) }

    names = state.groups_of(next)
    for done, name in names {
      invariant is_on_track(state, computer, computers, to_visit)
      invariant every it in groups { has_members_of(state, computers, it) }
      invariant every it in computers {
        it == next or to_visit.has(it) or has_groups_of(state, groups, it)
      }

      invariant every it in names[..done] { groups.has(it) }

      if not groups.add(name) { continue }
      group = state.groups.get(name) else panic("an index only has rows that exist")
      prove every it in group.members { belongs(state, computer, it) }
      add_new(edit computers, edit to_visit, group.members)
    }
  }

  in_order = computers.keys().sorted()
  prove every it: Name { in_order.has(it) == computers.has(it) }
  prove promises.divides_no_group(state, in_order)
  Unit { computers: in_order, groups: groups.keys().sorted() }
}

fn add_new(edit found: Set<Name>, edit to_visit: List<Name>, members: [Name]) {
  claim every it: Name { found.has(it) == ((old found).has(it) or members.has(it)) }
  claim every it: Name {
    to_visit.has(it) == ((old to_visit).has(it) or (members.has(it) and not (old found).has(it)))
  }

  for member in members {
    if found.add(member) { to_visit.push(member) }
  }
}

// So one search serves for every computer that it finds.
pub proof fn is_shared_by_its_members(
  state: State,
  computer: Name,
  unit: List<Name>,
  member: Name,
) {
  require promises.is_unit_of(state, computer, unit) and unit.has(member)
  claim promises.is_unit_of(state, member, unit)

  prove every moved: List<Name> {
    if moved.has(member) and promises.divides_no_group(state, moved) { moved.has(computer) }
  } by {
    moves_with_member(state, computer, unit, member, moved)
  }
}

// If `member` could move without `computer`, the rest of the unit could move without `member`.
proof fn moves_with_member(
  state: State,
  computer: Name,
  unit: List<Name>,
  member: Name,
  moved: List<Name>,
) {
  require promises.is_unit_of(state, computer, unit) and unit.has(member)
  require moved.has(member) and promises.divides_no_group(state, moved)
  claim moved.has(computer)

  rest: List<Name> = unit.filter(it => not moved.has(it))
  prove every it: Name { rest.has(it) == (unit.has(it) and not moved.has(it)) }
}

// ## The search's invariants

spec fn is_on_track(state: State, start: Name, found: Set<Name>, to_visit: [Name]) -> Bool {
  found.has(start)
    and (every it in to_visit { found.has(it) })
    and every it in found { belongs(state, start, it) }
}

spec fn belongs(state: State, start: Name, computer: Name) -> Bool {
  promises.must_move_with(state, start, computer)
    and if promises.all_exist(state) and computer != start {
      state.computers.row(computer) is not none
    }
}

spec fn has_members_of(state: State, computers: Set<Name>, name: Name) -> Bool {
  state.groups.row(name) is some(group) and every it in group.members { computers.has(it) }
}

spec fn has_groups_of(state: State, groups: Set<Name>, computer: Name) -> Bool {
  every name: Name {
    if state.groups.row(name) is some(group) and group.members.has(computer) { groups.has(name) }
  }
}
