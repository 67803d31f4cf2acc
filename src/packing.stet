// Packs ready clusters into a draft of weekly waves.
import ./clusters { Cluster }
import ./names { Name }
import ./readiness { Basis, Ready }
import ./state { State }
import ./weeks { Period, Week }

// The week that a planner has chosen for each of some computers.
pub type Pins = Map<Name, Week>

pub data Draft { waves: List<Wave> = [], left_out: List<LeftOut> = [] }

// `max_size` is the most computers that may move in the week.
pub data Wave { week: Week, max_size: Size, computers: List<Name> = [], basis: Basis = :tested }

pub data LeftOut { cluster: Cluster, obstacle: Obstacle }

pub type Obstacle =
  | too_large      // It's larger than a whole wave.
  | counter(Name)  // It has more of this counter's desks than the counter can ever spare.
  | frozen         // It's frozen in every week of the plan.
  | no_room        // It would fit in an empty week.

// Gives each cluster the first week that has room for it and isn't frozen. That's quick, but may
// not use the fewest weeks possible.
pub fn pack(state: State, ready: [Ready], calendar: [Week], max_size: Size) -> Draft {
  closed = state.office_wide_freezes().map(name => state.period_of(name))
  open_weeks = calendar.filter(week => not closed.any(it => it.has(week)))
  var slots = open_weeks.map(week => Slot(state, week, max_size)), left_out = List<LeftOut>()
  for candidate in in_packing_order(ready.map(it => Candidate(state, it))) {
    at = find_slot(state, slots, candidate, max_size) catch obstacle {
      left_out.push(LeftOut { cluster: candidate.cluster, obstacle })
      continue
    }

    slots[at].add(candidate)
  }

  Draft { waves: slots.map(slot => slot.wave).filter(wave => wave.computers.size > 0), left_out }
}

// Tested clusters come first, so that an assumption never displaces one. Next are those with desks,
// which a counter may release only a few at a time, and then the largest.
fn in_packing_order(candidates: [Candidate]) -> List<Candidate> {
  candidates.sorted_by(it => (it.basis is :assumed, it.demands.is_empty(), -it.size()))
}

// Fails with the first obstacle that applies.
fn find_slot(state: State, slots: [Slot], candidate: Candidate, max_size: Size) -> Int {
  if candidate.demands.first_where(it => it.desks > it.spare) is some(demand) {
    fail Obstacle.counter(demand.counter)
  }

  if candidate.size() > max_size { fail Obstacle.too_large }

  frozen = frozen_periods(state, candidate.cluster)
  var obstacle = Obstacle.frozen
  for at, slot in slots {
    if frozen.any(it => it.has(slot.wave.week)) { continue }
    if slot.has_room_for(candidate) { return at }
    obstacle = :no_room
  }

  fail obstacle
}

// The periods of the freezes that name any of the cluster's computers.
fn frozen_periods(state: State, cluster: Cluster) -> List<Period> {
  var freezes = Set<Name>()
  for computer in cluster.computers { freezes.extend(state.freezes_naming(computer)) }
  freezes.map(name => state.period_of(name))
}

// ## A cluster to place

type Candidate { cluster: Cluster, basis: Basis, demands: List<Demand> }

// How many of a counter's desks a cluster has, and how many the counter can do without.
type Demand { counter: Name, desks: Int, spare: Int }

fn Candidate.new(state: State, ready: Ready) -> Candidate {
  demands = desks_by_counter(state, ready.cluster.computers).map((name, desks) => {
    counter = state.counters.get(name) else panic("an index only has rows that exist")
    Demand { counter: name, desks, spare: counter.desks.size - counter.required }
  })

  Candidate { cluster: ready.cluster, basis: ready.basis, demands }
}

fn Candidate.size(self) -> Size { @cluster.computers.size }

fn desks_by_counter(state: State, computers: [Name]) -> Map<Name, Int> {
  var desks = Map<Name, Int>()
  for computer in computers {
    if state.counter_of(computer) is some(counter) { desks.increment(counter) }
  }

  desks
}

// ## A week that's being filled

// A week in which the whole office is frozen has no slot. Both counts include what's already
// committed for the week.
type Slot { wave: Wave, moving: Int, desks_out: Map<Name, Int> }

fn Slot.new(state: State, week: Week, max_size: Size) -> Slot {
  booked = state.booked_in(week)
  Slot {
    wave: Wave { week, max_size },
    moving: booked.size,
    desks_out: desks_by_counter(state, booked),
  }
}

fn Slot.has_room_for(self, candidate: Candidate) -> Bool {
  @moving + candidate.size() <= @wave.max_size
    and candidate.demands.all(it => (@desks_out.get(it.counter) else 0) + it.desks <= it.spare)
}

fn Slot.add(edit self, candidate: Candidate) {
  @wave.computers.extend(candidate.cluster.computers)
  @moving += candidate.size()
  if candidate.basis is :assumed { @wave.basis = :assumed }
  for demand in candidate.demands { @desks_out.get_or_insert(demand.counter, 0) += demand.desks }
}
