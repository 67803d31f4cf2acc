// Works out what bad news means for the waves that are already committed. It only warns.
import time
import ./names { Name }
import ./promises
import ./safety
import ./state { Counter, State }
import ./weeks { Week }

// The booked computers whose needs or their findings have since changed for the worse.
pub fn find_at_risk(state: State) -> Set<Name> {
  Set.of(state.bookings.all().keys().filter(name => {
    safety.first_unmet_need(state, state.known_computer(name)) is not none
  }))
}

pub data Shortage { counter: Name, first_week: Week }

// Each counter that has an at-risk desk and would be short in a week that isn't over, by name.
pub fn find_shortages(state: State, at_risk: Set<Name>, today: time.Date) -> List<Shortage> {
  var shortages = List<Shortage>()
  for (name, counter) in state.counters.all().to_list() {
    if not counter.desks.any(desk => at_risk.has(desk)) { continue }
    first_week = first_short_week(state, counter, at_risk, today.monday()) else continue
    shortages.push(Shortage { counter: name, first_week })
  }

  shortages
}

// A counter can only lose a desk in the week of that desk's wave, so no other later week is tried.
fn first_short_week(state: State, counter: Counter, at_risk: Set<Name>, from: Week) -> Week? {
  desks =
    counter.desks.map(it => Desk { moves: state.bookings.get(it), is_at_risk: at_risk.has(it) })
  to_try: List<Week> = [from] + desks.filter_map(it => it.moves).filter(week => week > from)
  to_try.filter(week => desks.count(it => it.is_usable(week)) < counter.required).min()
}

type Desk { moves: Week?, is_at_risk: Bool }

fn Desk.is_usable(self, week: Week) -> Bool {
  moves = @moves else return true
  if @is_at_risk { week < moves } else { week != moves }
}
