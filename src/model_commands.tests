// The model's rules for the commands that change something. Each says what the server has to
// answer, and changes the model only if that's a confirmation.
import ./model { Edit, Office, Pins }
import ./model_drafts { Draft }
import ./model_replies

// Where several reasons apply, a refusal may give any of them.
pub type Answer = exactly(Text) | refused(reasons: List<Text>)

pub data Session {
  assumed: List<Text> = [],
  pins: Pins = Map(),
  draft: Draft = Draft {},
  has_mistyped: Bool = false,
}

// ## Edits

pub fn Session.record(self, edit office: Office, change: Edit) -> Answer {
  if @has_mistyped {
    return :exactly("ERR bad an unknown command may have been a LOAD, so send END first")
  }

  var next = copy office
  faults = next.apply(change)
  if not faults.is_empty() { return :refused(faults) }
  office = next
  :exactly(model_replies.confirmation(office, [change]))
}

// A load is refused at the first line that would be refused by itself.
pub fn load(edit office: Office, changes: [Edit]) -> Answer {
  var next = copy office
  for index, change in changes {
    faults = next.apply(change)
    if not faults.is_empty() { return :refused(faults.map(it => "{it} line {index + 1}:")) }
  }

  office = next
  :exactly(model_replies.confirmation(office, changes))
}

pub fn Session.mistype(edit self) -> Answer {
  @has_mistyped = true
  :exactly("ERR unknown command")
}

pub fn Session.stray_end(edit self) -> Answer {
  @has_mistyped = false
  :exactly("ERR bad no load is open")
}

// ## What's private to a session

pub fn Session.assume(edit self, office: Office, fixes: [Text]) -> Answer {
  if not fixes.all(fix => office.is_used(fix)) { return :refused(["missing"]) }
  for fix in fixes { @assumed.push_unique(fix) }
  :exactly("OK")
}

pub fn Session.retract(edit self, fixes: [Text]) -> Answer {
  if not fixes.all(fix => @assumed.has(fix)) { return :refused(["missing"]) }
  @assumed.retain(it => not fixes.has(it))
  :exactly("OK")
}

pub fn Session.pin(edit self, office: Office, computer: Text, week: Text) -> Answer {
  if not office.uses.has(computer) { return :refused(["missing"]) }
  if office.week_of(computer) is not none { return :refused(["booked"]) }
  if office.is_over(week) { return :refused(["past"]) }
  @pins[computer] = week
  :exactly("OK")
}

pub fn Session.unpin(edit self, computer: Text) -> Answer {
  if not @pins.has(computer) { return :refused(["missing"]) }
  @pins.swap_remove(computer)
  :exactly("OK")
}

pub fn Session.reset(edit self) -> Answer {
  self = Session { has_mistyped: @has_mistyped }
  :exactly("OK")
}

// The model makes no draft itself. It judges the rows of the server's reply, and keeps those.
pub fn Session.plan(
  edit self,
  office: Office,
  calendar: [Text],
  max_size: Int,
  rows: [Text],
) -> Answer {
  if office.is_over(calendar[0]) { return :refused(["past"]) }
  @draft = Draft { calendar, max_size, pins: @pins, rows }
  @draft.check(office, @assumed)
  :exactly(model_replies.listing(rows))
}

// ## The committed waves

// `choice` is a week or "ALL".
pub fn Session.commit(edit self, edit office: Office, choice: Text, is_tested: Bool) -> Answer {
  waves = @draft.waves().filter(it => choice == "ALL" or it.0 == choice)
  chosen: List<Text> = waves.flat_map(it => it.1)
  held = chosen.filter(it => is_tested and not office.blockers(office.linked(it), []).is_empty())

  var next = copy office, faults = fault_if(waves.is_empty(), "missing")
  faults += fault_if(held.any(it => not office.uses.has(it)), "missing")
  faults += fault_if(held.any(it => office.week_of(it) is not none), "booked")
  for (week, wave) in waves {
    moving = wave.filter(it => not held.has(it))
    next = next.with_wave(week, moving)
    faults += fault_if(office.is_over(week), "past")
    faults += fault_if(not office.blockers(moving, []).is_empty(), "not_ready")
    faults += fault_if(moving.size > 0 and next.wave(week).size > @draft.max_size, "full")
  }

  faults += fault_if(faults.is_empty() and held == chosen, "not_ready")
  faults += next.faults()
  if not faults.is_empty() { return :refused(faults) }

  office = next
  booked = chosen.filter(it => not held.has(it))
  @draft.remove(booked)
  :exactly("OK booked={booked.size}" + if is_tested { " held={held.size}" } else { "" })
}

pub fn withdraw_wave(edit office: Office, week: Text) -> Answer {
  withdraw(edit office, office.wave(week))
}

pub fn withdraw_computer(edit office: Office, computer: Text) -> Answer {
  withdraw(edit office, office.linked(computer).filter(it => office.week_of(it) is not none))
}

fn withdraw(edit office: Office, freed: [Text]) -> Answer {
  if freed.is_empty() { return :refused(["missing"]) }
  office.bookings.retain(it => not freed.has(it.0))
  :exactly("OK withdrawn={freed.size}")
}

fn fault_if(is_broken: Bool, reason: Text) -> List<Text> {
  if is_broken { [reason] } else { [] }
}
