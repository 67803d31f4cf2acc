// Planners send random commands to the real server, and each reply is compared with the model.
import server/scenarios { close, day, kill, move_clock, power_loss, send_sigterm, start }
import ./dice { Dice }
import ./helpers { send, send_unanswered, sign_in, with_server }
import ./model { Edit, Office, Pins }
import ./model_drafts { Draft }
import ./model_replies { Exchanges }

test "the server agrees with the model" (seed: u64) with scenarios {
  with_server(() => {
    var trial = Trial { dice: Dice(seed) }
    sign_in("ann again")
    var planners = [Planner("ann", "ann"), Planner("bo", "bo"), Planner("ann again", "ann")]
    for change in trial.dice.inventory() { trial.record(planners[0], change) }
    for _ in 0..150 {
      match trial.dice.below(60) {
        0 => {
          trial.restart()
          for edit planner in planners { planner.reconnect() }
        }
        1..=3 => trial.let_days_pass()
        else => trial.step(edit planners[trial.dice.below(planners.size)])
      }

      trial.compare_reports(planners[trial.dice.below(planners.size)])
    }

    planners[0].reconnect()
    planners[0].check(model_replies.about_inventory(trial.office))
  })
}

// With just two computers, needs keep coming into use and going out of it, even within a load.
test "the server and the model warn of the same unused needs" (seed: u64) with scenarios {
  with_server(() => {
    var trial = Trial { dice: Dice(seed) }
    planner = Planner("ann", "ann")
    for _ in 0..10 {
      trial.record(planner, trial.dice.change_of_needs())
      changes = List.filled_by(trial.dice.below(9), _ => trial.dice.change_of_needs())
      planner.send_without_end(changes)
      trial.end_load(planner, changes)
    }

    planner.check(model_replies.about_inventory(trial.office))
  })
}

// Few random stories commit several desks of a counter and then get bad news, so these all do.
test "the server and the model warn of the same counters" (seed: u64) with scenarios {
  with_server(() => {
    var trial = Trial { dice: Dice(seed) }, planner = Planner("ann", "ann")
    for change in trial.dice.inventory() + trial.dice.counters() { trial.record(planner, change) }
    for need in model.needs { trial.record(planner, :finding(need, "compatible")) }
    for _ in 0..6 { trial.commit(edit planner, is_tested: false) }
    for _ in 0..12 {
      trial.record(planner, trial.dice.change_of_needs())
      trial.compare_reports(planner)
      trial.let_days_pass()
    }
  })
}

test "drafts agree with the model under freezes that overlap" (seed: u64) with scenarios {
  with_server(() => {
    var trial = Trial { dice: Dice(seed) }, planner = Planner("ann", "ann")
    for change in trial.dice.inventory() { trial.record(planner, change) }
    for _ in 0..12 {
      trial.record(planner, :freeze(trial.dice.one_of(model.freezes), trial.dice.freeze()))
      trial.record(planner, trial.dice.change())
      trial.assume(edit planner)
      if trial.dice.below(3) == 0 { trial.pin(edit planner) }
      trial.plan(edit planner)
    }
  })
}

test "an unknown command stops just its session's lone edits, until a stray END" (seed: u64)
    with scenarios {
  with_server(() => {
    var trial = Trial { dice: Dice(seed) }, planner = Planner("ann", "ann")
    for change in trial.dice.inventory() { trial.record(planner, change) }
    for _ in 0..6 {
      trial.assume(edit planner)
      trial.pin(edit planner)
      trial.plan(edit planner)
      trial.mistype(edit planner)
      trial.compare_reports(planner)
      match trial.dice.below(4) {
        0 => planner.reset()
        1 => planner.send_stray_end()
        2 => trial.begin_load(edit planner)
        else => trial.step(edit planner)
      }

      if planner.open_load.take() is some(changes) { trial.end_load(planner, changes) }
      trial.record(planner, trial.dice.change())
      trial.record(Planner("bo", "bo"), trial.dice.change())
    }
  })
}

type Trial { dice: Dice, office: Office = Office {} }

type Planner {
  connection: Text,
  name: Text,
  assumed: List<Text> = [],
  pins: Pins = Map(),
  draft: Draft = Draft {},
  open_load: List<Edit>? = none,
  has_mistyped: Bool = false,
}

fn Planner.new(connection: Text, name: Text) -> Planner { Planner { connection, name } }

fn Planner.reconnect(edit self) {
  close(@connection)
  sign_in(@connection, @name)
  self = Planner(@connection, @name)
}

fn Trial.restart(edit self) {
  match @dice.below(3) {
    0 => kill()
    1 => power_loss()
    else => send_sigterm()
  }

  start([])
}

fn Trial.let_days_pass(edit self) {
  days = min(1 + @dice.below(7), 7 * model.weeks.size - 1 - @office.day)
  move_clock(day * days)
  @office.day += days
}

fn Trial.step(edit self, edit planner: Planner) {
  if planner.open_load.take() is some(changes) {
    if @dice.below(6) == 0 { planner.reconnect() } else { @end_load(planner, changes) }
  } else {
    match @dice.below(60) {
      0..=12 => @record(planner, @dice.change())
      13 | 14 => @begin_load(edit planner)
      15..=18 => @withdraw(planner)
      19..=21 => @assume(edit planner)
      22 | 23 => @retract(edit planner)
      24..=29 => @plan(edit planner)
      30..=37 => @commit(edit planner, is_tested: false)
      38..=43 => @commit_tested(edit planner)
      44..=51 => @pin(edit planner)
      52 | 53 => @unpin(edit planner)
      54 => planner.reset()
      55 => @mistype(edit planner)
      56..=58 => planner.send_stray_end()
      else => planner.reconnect()
    }
  }

  @compare_reports(planner)
}

fn Trial.compare_reports(edit self, planner: Planner) {
  if planner.open_load is not none { return }
  planner.check([("DRAFT", model_replies.listing(planner.draft.rows))])
  planner.check([("PINS", model_replies.pins(planner.pins))])
  planner.check(model_replies.about_migration(@office, planner.assumed))
  planner.check(model_replies.about_inventory(@office).filter(_ => @dice.below(12) == 0))
}

fn Planner.check(self, exchanges: Exchanges) {
  for (request, reply) in exchanges {
    expect (request, send(@connection, request)) == (request, reply)
  }
}

// Sends a request, which has to be refused for one of `faults`, or accepted if there are none.
fn Planner.attempt(self, request: Str, faults: [Text], confirmation: Str = "OK") -> Bool {
  reply = send(@connection, request)
  if faults.is_empty() {
    expect reply == confirmation
  } else {
    expect faults.any(fault => reply.starts_with("ERR {fault} "))
  }

  faults.is_empty()
}

fn fault_if(is_broken: Bool, reason: Text) -> List<Text> {
  if is_broken { [reason] } else { [] }
}

fn Trial.record(edit self, planner: Planner, change: Edit) {
  if planner.has_mistyped {
    refusal = "ERR bad an unknown command may have been a LOAD, so send END first"
    return planner.check([(change.line(), refusal)])
  }

  var next = copy @office
  faults = next.apply(change)
  confirmation = model_replies.confirmation(next, [change])
  if planner.attempt(change.line(), faults, confirmation) { @office = next }
}

// The other planners carry on while it's open.
fn Trial.begin_load(edit self, edit planner: Planner) {
  changes = List.filled_by(@dice.below(4), _ => @dice.change())
  planner.send_without_end(changes)
  planner.open_load = changes
}

fn Planner.send_without_end(self, changes: [Edit]) {
  send_unanswered(@connection, "LOAD\n" + changes.map(it => "{it.line()}\n").join(""))
}

// A load is refused at the first line that would be refused by itself.
fn Trial.end_load(edit self, planner: Planner, changes: [Edit]) {
  var next = copy @office, faults = List<Text>()
  for index, change in changes {
    if faults.is_empty() {
      faults = next.apply(change).map(it => "{it} line {index + 1}:")
    }
  }

  if planner.attempt("END", faults, model_replies.confirmation(next, changes)) { @office = next }
}

fn Trial.withdraw(edit self, planner: Planner) {
  (week, computer) = (@dice.one_of(model.weeks), @dice.computer())
  (target, freed) = if @dice.below(2) == 0 {
    ("WAVE {week}", @office.wave(week))
  } else {
    ("COMPUTER {computer}", @office.linked(computer).filter(it => @office.week_of(it) is not none))
  }

  faults = fault_if(freed.is_empty(), "missing")
  if planner.attempt("WITHDRAW {target}", faults, "OK withdrawn={freed.size}") {
    @office.bookings.retain(it => not freed.has(it.0))
  }
}

fn Trial.assume(edit self, edit planner: Planner) {
  fixes = @dice.some_of(model.needs, 1)
  are_used = fixes.all(fix => @office.is_used(fix))
  if planner.attempt("ASSUME {fixes.join(" ")}", fault_if(not are_used, "missing")) {
    for fix in fixes { planner.assumed.push_unique(fix) }
  }
}

fn Trial.retract(edit self, edit planner: Planner) {
  fixes = @dice.some_of(model.needs + planner.assumed + planner.assumed, 1)
  are_assumed = fixes.all(fix => planner.assumed.has(fix))
  if planner.attempt("RETRACT {fixes.join(" ")}", fault_if(not are_assumed, "missing")) {
    planner.assumed.retain(it => not fixes.has(it))
  }
}

// Most pins are near the present, where the plans are.
fn Trial.pin(edit self, edit planner: Planner) {
  computer = @dice.computer()
  near = model.weeks[@office.day / 7..].first_items(2)
  week = @dice.one_of(if @dice.below(4) == 0 { model.weeks } else { near })
  faults = fault_if(not @office.uses.has(computer), "missing")
    + fault_if(@office.week_of(computer) is not none, "booked")
    + fault_if(@office.is_over(week), "past")
  if planner.attempt("PIN {computer} {week}", faults.first_items(1)) {
    planner.pins[computer] = week
  }
}

fn Trial.unpin(edit self, edit planner: Planner) {
  computer = @dice.one_of(planner.pins.keys() + [@dice.computer()])
  if planner.attempt("UNPIN {computer}", fault_if(not planner.pins.has(computer), "missing")) {
    planner.pins.swap_remove(computer)
  }
}

fn Planner.reset(edit self) {
  expect send(@connection, "RESET") == "OK"
  self = Planner { connection: @connection, name: @name, has_mistyped: @has_mistyped }
}

const unknown_commands: List<Text> = [
  "REDY", "LAOD", "LOAD now", "END now", "COMPUTR a", "LOGIN again", "GET / HTTP/1.1", "LÖAD", "?",
]

fn Trial.mistype(edit self, edit planner: Planner) {
  planner.check([(@dice.one_of(unknown_commands), "ERR unknown command")])
  planner.has_mistyped = true
}

fn Planner.send_stray_end(edit self) {
  @check([("END", "ERR bad no load is open")])
  @has_mistyped = false
}

// Plans start near the present, so that they compete for weeks, and some start too late.
fn Trial.plan(edit self, edit planner: Planner) {
  first = (@office.day / 7 + [-1, 0, 0, 0, 0, 1][@dice.below(6)]).clamp(0, model.weeks.size - 1)
  calendar = model.weeks[first..].first_items(1 + @dice.below(4))
  max_size = 1 + @dice.below(5)
  request = "PLAN {calendar[0]} {calendar.size} {max_size}"
  if @office.is_over(calendar[0]) {
    expect not planner.attempt(request, ["past"])
    return
  }

  reply = send(planner.connection, request)
  rows = reply.lines()[1..].map(row => "{row}")
  planner.draft = Draft { calendar, max_size, pins: planner.pins, rows }
  expect reply == model_replies.listing(planner.draft.rows)
  planner.draft.check(@office, planner.assumed)
}

// Few random drafts mix tested and assumed computers, so this often makes one, and lets it age.
fn Trial.commit_tested(edit self, edit planner: Planner) {
  if @dice.below(3) > 0 {
    @record(planner, :finding(@dice.one_of(model.needs), "compatible"))
    @record(planner, :finding(@dice.one_of(model.needs), "untested"))
    @withdraw(planner)
    for _ in 0..3 { @assume(edit planner) }
    @plan(edit planner)
    for _ in 0..@dice.below(3) { @record(planner, @dice.change()) }
  }

  @commit(edit planner, is_tested: true)
}

// Chooses all of the draft, one of its weeks, or a week that may not be in it.
fn Trial.commit(edit self, edit planner: Planner, is_tested: Bool) {
  if planner.draft.waves().is_empty() and @dice.below(4) > 0 { @plan(edit planner) }
  drafted_weeks: List<Text> = planner.draft.waves().map(it => it.0)
  choice = @dice.one_of(drafted_weeks + ["ALL", "ALL", @dice.one_of(model.weeks)])
  waves = planner.draft.waves().filter(it => choice == "ALL" or it.0 == choice)

  chosen: List<Text> = waves.flat_map(it => it.1)
  held = chosen.filter(it => is_tested and not @office.blockers(@office.linked(it), []).is_empty())

  var next = copy @office, faults = fault_if(waves.is_empty(), "missing")
  faults += fault_if(held.any(it => not @office.uses.has(it)), "missing")
  faults += fault_if(held.any(it => @office.week_of(it) is not none), "booked")
  for (week, wave) in waves {
    moving = wave.filter(it => not held.has(it))
    next = next.with_wave(week, moving)
    faults += fault_if(@office.is_over(week), "past")
    faults += fault_if(not @office.blockers(moving, []).is_empty(), "not_ready")
    faults += fault_if(moving.size > 0 and next.wave(week).size > planner.draft.max_size, "full")
  }

  faults += fault_if(faults.is_empty() and held == chosen, "not_ready")
  (request, confirmation) = if is_tested {
    ("COMMIT {choice} TESTED", "OK booked={chosen.size - held.size} held={held.size}")
  } else {
    ("COMMIT {choice}", "OK booked={chosen.size}")
  }

  if planner.attempt(request, faults + next.faults(), confirmation) {
    @office = next
    planner.draft.remove(chosen.filter(it => not held.has(it)))
  }
}
