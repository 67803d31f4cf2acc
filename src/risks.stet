// Works out what bad news means for the waves that are already committed. It only warns.
import time
import ./names { Name }
import ./promises
import ./safety
import ./state { Counter, State }
import ./weeks { Week }

// The booked computers whose needs or their findings have since changed for the worse.
pub fn find_at_risk(state: State) -> Set<Name> {
  claim are_those_at_risk(state, result)

  var at_risk = Set<Name>()
  booked = state.bookings.all().keys()
  for done, name in booked {
    invariant every it: Name {
      at_risk.has(it) == (booked[..done].has(it) and promises.is_at_risk(state, it))
    }

    if safety.first_unmet_need(state, state.known_computer(name)) is not none { at_risk.add(name) }
  }

  at_risk
}

pub data Shortage { counter: Name, first_week: Week }

// Each counter that has an at-risk desk and would be short in a week that isn't over, by name.
pub fn find_shortages(state: State, at_risk: Set<Name>, today: time.Date) -> List<Shortage> {
  proved require are_those_at_risk(state, at_risk)
  claim every it in result {
    promises.needs_warning(state, it.counter, it.first_week, today)
  }

  claim every name: Name { warn_in_time(state, result, name, today) }

  var shortages = List<Shortage>()
  counters = state.counters.all().to_list()
  for done, (name, counter) in counters {
    invariant every it in counters[..done] { warn_in_time(state, shortages, it.0, today) }

    if not counter.desks.any(desk => at_risk.has(desk)) { continue }
    first_week = first_short_week(state, counter, at_risk, today.monday()) else continue
    shortages.push(Shortage { counter: name, first_week })
  }

  shortages
}

// A counter can only lose a desk in the week of that desk's wave, so no other later week is tried.
fn first_short_week(state: State, counter: Counter, at_risk: Set<Name>, from: Week) -> Week? {
  proved require are_those_at_risk(state, at_risk)
  claim if result is some(first) { first >= from and promises.is_short(state, counter, first) }
  claim every week: Week {
    if week >= from and promises.is_short(state, counter, week) {
      result is some(first) and first <= week
    }
  }

  desks =
    counter.desks.map(it => Desk { moves: state.bookings.get(it), is_at_risk: at_risk.has(it) })
  to_try: List<Week> = [from] + desks.filter_map(it => it.moves).filter(week => week > from)
  prove every week: Week {
    desks.count(it => it.is_usable(week))
      == counter.desks.count(desk => not promises.is_out(state, desk, week))
  }

  prove every week: Week {
    if week >= from and promises.is_short(state, counter, week) {
      any it in to_try { it <= week and promises.is_short(state, counter, it) }
    }
  } by {
    shortages_begin_with_a_move(state, counter, to_try, week)
  }

  to_try.filter(week => desks.count(it => it.is_usable(week)) < counter.required).min()
}

type Desk { moves: Week?, is_at_risk: Bool }

fn Desk.is_usable(self, week: Week) -> Bool {
  moves = @moves else return true
  if @is_at_risk { week < moves } else { week != moves }
}

// ## Terms for the proof

spec fn are_those_at_risk(state: State, computers: Set<Name>) -> Bool {
  every name: Name { computers.has(name) == promises.is_at_risk(state, name) }
}

spec fn warn_in_time(state: State, shortages: [Shortage], counter: Name, today: time.Date) -> Bool {
  every week: Week {
    if promises.needs_warning(state, counter, week, today) {
      any it in shortages { it.counter == counter and it.first_week <= week }
    }
  }
}

// Any desk that's out in a short week was also out in the last week that was tried before it.
proof fn shortages_begin_with_a_move(
  state: State,
  counter: Counter,
  tried: List<Week>,
  week: Week,
) {
  require promises.is_short(state, counter, week)
  require tried.size > 0 and tried[0] <= week
  require every desk in counter.desks {
    if state.bookings.row(desk) is some(moves) { moves <= tried[0] or tried.has(moves) }
  }

  claim any it in tried { it <= week and promises.is_short(state, counter, it) }

  latest: Week = tried.filter(it => it <= week).max() else tried[0]
  prove every desk in counter.desks {
    if promises.is_out(state, desk, week) { promises.is_out(state, desk, latest) }
  }
}
