// Packs ready units into a draft of weekly waves.
import ./calendars { Calendar }
import ./names { Name, Need }
import ./promises
import ./readiness { Basis }
import ./rejection { Rejection }
import ./state { State }
import ./units { Unit }
import ./weeks { Week }

// The week that a planner has chosen for each of some computers.
pub type Pins = Map<Name, Week>

pub data Draft { waves: List<Wave> = [], left_out: List<LeftOut> = [] }

// `max_size` is the most computers that may move in the week.
pub data Wave { week: Week, max_size: Size, computers: List<Name> = [], basis: Basis = :tested }

// A commit chooses one week's wave or, with no week, every wave.
fn Wave.is_chosen(self, week: Week?) -> Bool { week is none or week == @week }

pub fn Draft.choose(self, week: Week?) -> List<Wave> {
  chosen = @waves.filter(wave => wave.is_chosen(week))
  if chosen.is_empty() { fail Rejection(:missing, "no such wave in the draft") }
  chosen
}

// After a plain commit, the chosen waves leave.
pub fn Draft.remove(edit self, week: Week?) { @waves.retain(wave => not wave.is_chosen(week)) }

// After one with TESTED, they keep just their held computers, and leave if they have none.
pub fn Draft.keep_held(edit self, week: Week?, held: Set<Name>) {
  claim promises.keeps_held(old @waves, @waves, week, held)

  for edit wave in @waves {
    if wave.is_chosen(week) { wave.computers.retain(computer => held.has(computer)) }
  }

  @waves.retain(wave => wave.computers.size > 0)
}

pub data LeftOut { unit: Unit, obstacle: Obstacle }

// A unit that's left out is given the first of these that applies.
pub type Obstacle =
  | not_ready      // It's pinned, and isn't ready even with the assumed fixes.
  | counter(Name)  // It has more of this counter's desks than the counter can ever spare.
  | too_large      // It's larger than a whole wave.
  | pin_conflict   // Its pins name different weeks.
  | pin_outside    // Its pinned week isn't in the plan.
  | frozen         // It's frozen in its pinned week or, if unpinned, in every week of the plan.
  | no_room        // It would fit in an empty week.

// Gives each ready unit its pinned week, or if it has no pin, the first week that has room for it
// and isn't frozen. That's quick, but may not use the fewest weeks, or find a plan that fits.
pub fn pack(
  state: State,
  assumed: Set<Need>,
  pins: Pins,
  planned_weeks: [Week],
  max_size: Size,
) -> Draft {
  claim every wave in result.waves { promises.keeps_pins(state, pins, wave.computers, wave.week) }
  claim every name: Name {
    if pins.has(name) and promises.is_waiting(state, name) {
      promises.is_drafted(result.waves, name) or promises.is_left_out(result.left_out, name)
    }
  }

  calendar = calendars.for_office(state, planned_weeks)
  (candidates, unready) = gather(state, assumed, pins, calendar)
  var slots = planned_weeks
    .map(week => Slot(state, week, calendar.position(week), max_size))
    .filter(slot => not calendar.is_frozen_at(slot.position))
  var left_out = List<LeftOut>()
  for done, candidate in candidates {
    invariant all_keep_pins(state, pins, slots)
    invariant every name: Name {
      if is_candidate(candidates[..done], name) {
        is_placed(slots, name) or promises.is_left_out(left_out, name)
      }
    }

    at = find_slot(state, slots, candidate, calendar, max_size) catch obstacle {
      left_out.push(LeftOut { unit: candidate.unit, obstacle })
      continue
    }

    slots[at].add(candidate)
  }

  waves = slots.map(slot => slot.wave).filter(wave => wave.computers.size > 0)
  Draft { waves, left_out: left_out + unready }
}

// Returns the ready units in packing order, and a row for each other one that has a pin.
fn gather(
  state: State,
  assumed: Set<Need>,
  pins: Pins,
  calendar: Calendar,
) -> (List<Candidate>, List<LeftOut>) {
  claim every it in result.0 { it.knows_its_pins(state, pins) }
  claim every name: Name {
    if pins.has(name) and promises.is_waiting(state, name) {
      is_candidate(result.0, name) or promises.is_left_out(result.1, name)
    }
  }

  var candidates = List<Candidate>(), unready = List<LeftOut>()
  waiting = units.waiting(state)
  for done, unit in waiting {
    invariant every it in candidates { it.knows_its_pins(state, pins) }
    invariant every name: Name {
      if pins.has(name) and promises.is_in_a_unit(waiting[..done], name) {
        is_candidate(candidates, name) or promises.is_left_out(unready, name)
      }
    }

    pinned_weeks = unit.computers.filter_map(computer => pins.get(computer))

    // Without this step, the proof needs a long search.
    prove every name in unit.computers {
      if pins.get(name) is some(week) { pinned_weeks.has(week) }
    }

    if readiness.basis_of(state, unit, assumed) is some(basis) {
      candidates.push(Candidate(state, unit, basis, pinned_weeks, calendar))
    } else if not pinned_weeks.is_empty() {
      unready.push(LeftOut { unit, obstacle: :not_ready })
    }
  }

  candidates.sort_with((one, other) => one.goes_before(other))
  (candidates, unready)
}

// Fails with the first obstacle that applies.
fn find_slot(
  state: State,
  slots: [Slot],
  candidate: Candidate,
  calendar: Calendar,
  max_size: Size,
) -> Int {
  claim if succeeds {
    0 <= result < slots.size
      and every pinned in candidate.pinned_weeks { pinned == slots[result].wave.week }
  }

  candidate.check_suits_plan(calendar, max_size)
  own_calendar = calendar.for_unit(state, candidate.unit)
  var obstacle = Obstacle.frozen
  for at, slot in slots {
    if candidate.pin() is some(pinned) and pinned != slot.wave.week { continue }
    if own_calendar.is_frozen_at(slot.position) { continue }
    if slot.has_room_for(candidate) { return at }
    obstacle = :no_room
  }

  fail obstacle
}

// ## A unit to place

type Candidate {
  unit: Unit,
  basis: Basis,
  demands: List<Demand>,
  pinned_weeks: List<Week>,
  // How many weeks of the plan it isn't frozen in, full or not. It's none if the unit is pinned.
  unfrozen_count: Int?,
}

// How many of a counter's desks a unit has, and how many the counter can do without.
type Demand { counter: Name, desks: Int, spare: Int }

fn Candidate.new(
  state: State,
  unit: Unit,
  basis: Basis,
  pinned_weeks: [Week],
  calendar: Calendar,
) -> Candidate {
  demands = desks_by_counter(state, unit.computers).map((name, desks) => {
    counter = state.counters.get(name) else panic("an index only has rows that exist")
    Demand { counter: name, desks, spare: counter.desks.size - counter.required }
  })

  unfrozen_count = if pinned_weeks.is_empty() {
    calendar.for_unit(state, unit).count_unfrozen()
  } else {
    none
  }

  Candidate { unit, basis, demands, pinned_weeks, unfrozen_count }
}

fn Candidate.size(self) -> Size { @unit.computers.size }

fn Candidate.pin(self) -> Week? { @pinned_weeks.first() }

fn Candidate.is_pinned(self) -> Bool { not @pinned_weeks.is_empty() }

fn Candidate.has_desks(self) -> Bool { not @demands.is_empty() }

// The packing order, in which the first difference decides.
fn Candidate.goes_before(self, other: Candidate) -> Bool {
  if @is_pinned() != other.is_pinned() { return @is_pinned() }

  // An assumption alone never displaces a tested unit.
  if @basis != other.basis { return @basis is :tested }

  // A counter may release only a few desks at a time.
  if @has_desks() != other.has_desks() { return @has_desks() }

  if @unfrozen_count is some(mine) and other.unfrozen_count is some(theirs) and mine != theirs {
    return mine < theirs
  }

  @size() > other.size()
}

// Fails with the first obstacle that's there however empty and unfrozen the weeks are.
fn Candidate.check_suits_plan(self, calendar: Calendar, max_size: Size) {
  if @demands.first_where(it => it.desks > it.spare) is some(demand) {
    fail Obstacle.counter(demand.counter)
  }

  if @size() > max_size { fail Obstacle.too_large }
  pinned = @pin() else return
  if @pinned_weeks.any(week => week != pinned) { fail Obstacle.pin_conflict }
  if not calendar.has(pinned) { fail Obstacle.pin_outside }
}

fn desks_by_counter(state: State, computers: [Name]) -> Map<Name, Int> {
  var desks = Map<Name, Int>()
  for computer in computers {
    if state.counter_of(computer) is some(counter) { desks.increment(counter) }
  }

  desks
}

// ## A week that's being filled

// `position` is the week's in the Calendar. Both counts include what's already committed for it.
type Slot { wave: Wave, position: Int, moving: Int, desks_out: Map<Name, Int> }

fn Slot.new(state: State, week: Week, position: Int, max_size: Size) -> Slot {
  booked = state.booked_in(week)
  Slot {
    wave: Wave { week, max_size },
    position,
    moving: booked.size,
    desks_out: desks_by_counter(state, booked),
  }
}

fn Slot.has_room_for(self, candidate: Candidate) -> Bool {
  @moving + candidate.size() <= @wave.max_size
    and candidate.demands.all(it => (@desks_out.get(it.counter) else 0) + it.desks <= it.spare)
}

fn Slot.add(edit self, candidate: Candidate) {
  claim @wave.week == old @wave.week
  claim every name: Name {
    @wave.computers.has(name)
      == ((old @wave.computers).has(name) or candidate.unit.computers.has(name))
  }

  @wave.computers.extend(candidate.unit.computers)
  @moving += candidate.size()
  if candidate.basis is :assumed { @wave.basis = :assumed }
  for demand in candidate.demands { @desks_out.get_or_insert(demand.counter, 0) += demand.desks }
}

// ## Terms for the proof about pins

spec fn Candidate.knows_its_pins(self, state: State, pins: Pins) -> Bool {
  promises.divides_no_group(state, @unit.computers) and every name in @unit.computers {
    if pins.get(name) is some(week) { @pinned_weeks.has(week) }
  }
}

spec fn all_keep_pins(state: State, pins: Pins, slots: [Slot]) -> Bool {
  every slot in slots {
    promises.keeps_pins(state, pins, slot.wave.computers, slot.wave.week)
  }
}

spec fn is_candidate(candidates: [Candidate], name: Name) -> Bool {
  any candidate in candidates { candidate.unit.computers.has(name) }
}

spec fn is_placed(slots: [Slot], name: Name) -> Bool {
  any slot in slots { slot.wave.computers.has(name) }
}
