// Planners send random commands to the real server, and each reply is compared with the model.
// This file only draws and sends them. Their rules are in model_commands.tests.
import server/scenarios { day, kill, move_clock, power_loss, send_sigterm, start }
import ./dice { Dice }
import ./helpers { send, send_unanswered, sign_in, with_server }
import ./model { Edit, Office }
import ./model_commands { Answer }
import ./model_replies { Exchanges }

test "the server agrees with the model" (seed: u64) with scenarios {
  with_server(() => {
    var trial = Trial { dice: Dice(seed) }
    sign_in("ann again")
    var planners = [Planner("ann", "ann"), Planner("bo", "bo"), Planner("ann again", "ann")]
    for change in trial.dice.inventory() { trial.record(planners[0], change) }
    for _ in 0..150 {
      match trial.dice.below(60) {
        0 => {
          trial.restart()
          for edit planner in planners { planner.reconnect() }
        }
        1..=3 => trial.let_days_pass()
        else => trial.step(edit planners[trial.dice.below(planners.size)])
      }

      trial.compare_reports(planners[trial.dice.below(planners.size)])
    }

    planners[0].reconnect()
    planners[0].check(model_replies.about_inventory(trial.office))
  })
}

// With just two computers, needs keep coming into use and going out of it, even within a load.
test "the server and the model warn of the same unused needs" (seed: u64) with scenarios {
  with_server(() => {
    var trial = Trial { dice: Dice(seed) }
    planner = Planner("ann", "ann")
    for _ in 0..10 {
      trial.record(planner, trial.dice.change_of_needs())
      changes = List.filled_by(trial.dice.below(9), _ => trial.dice.change_of_needs())
      planner.send_without_end(changes)
      trial.end_load(planner, changes)
    }

    planner.check(model_replies.about_inventory(trial.office))
  })
}

// Few random stories commit several desks of a counter and then get bad news, so these all do.
test "the server and the model warn of the same counters" (seed: u64) with scenarios {
  with_server(() => {
    var trial = Trial { dice: Dice(seed) }, planner = Planner("ann", "ann")
    for change in trial.dice.inventory() + trial.dice.counters() { trial.record(planner, change) }
    for need in model.needs { trial.record(planner, :finding(need, "compatible")) }
    for _ in 0..6 { trial.commit(edit planner, is_tested: false) }
    for _ in 0..12 {
      trial.record(planner, trial.dice.change_of_needs())
      trial.compare_reports(planner)
      trial.let_days_pass()
    }
  })
}

test "drafts agree with the model under freezes that overlap" (seed: u64) with scenarios {
  with_server(() => {
    var trial = Trial { dice: Dice(seed) }, planner = Planner("ann", "ann")
    for change in trial.dice.inventory() { trial.record(planner, change) }
    for _ in 0..12 {
      trial.record(planner, :freeze(trial.dice.one_of(model.freezes), trial.dice.freeze()))
      trial.record(planner, trial.dice.change())
      trial.assume(edit planner)
      if trial.dice.below(3) == 0 { trial.pin(edit planner) }
      trial.plan(edit planner)
    }
  })
}

test "an unknown command stops just its session's lone edits, until a stray END" (seed: u64)
    with scenarios {
  with_server(() => {
    var trial = Trial { dice: Dice(seed) }, planner = Planner("ann", "ann")
    for change in trial.dice.inventory() { trial.record(planner, change) }
    for _ in 0..6 {
      trial.assume(edit planner)
      trial.pin(edit planner)
      trial.plan(edit planner)
      trial.mistype(edit planner)
      trial.compare_reports(planner)
      match trial.dice.below(4) {
        0 => planner.reset()
        1 => planner.send_stray_end()
        2 => trial.begin_load(edit planner)
        else => trial.step(edit planner)
      }

      if planner.open_load.take() is some(changes) { trial.end_load(planner, changes) }
      trial.record(planner, trial.dice.change())
      trial.record(Planner("bo", "bo"), trial.dice.change())
    }
  })
}

type Trial { dice: Dice, office: Office = Office {} }

type Planner {
  connection: Text,
  name: Text,
  session: model_commands.Session = model_commands.Session {},
  open_load: List<Edit>? = none,
}

fn Planner.new(connection: Text, name: Text) -> Planner { Planner { connection, name } }

fn Planner.reconnect(edit self) {
  helpers.reconnect(@connection, @name)
  self = Planner(@connection, @name)
}

fn Trial.restart(edit self) {
  match @dice.below(3) {
    0 => kill()
    1 => power_loss()
    else => send_sigterm()
  }

  start([])
}

fn Trial.let_days_pass(edit self) {
  days = min(1 + @dice.below(7), 7 * model.weeks.size - 1 - @office.day)
  move_clock(day * days)
  @office.day += days
}

fn Trial.step(edit self, edit planner: Planner) {
  if planner.open_load.take() is some(changes) {
    if @dice.below(6) == 0 { planner.reconnect() } else { @end_load(planner, changes) }
  } else {
    match @dice.below(60) {
      0..=12 => @record(planner, @dice.change())
      13 | 14 => @begin_load(edit planner)
      15..=18 => @withdraw(planner)
      19..=21 => @assume(edit planner)
      22 | 23 => @retract(edit planner)
      24..=29 => @plan(edit planner)
      30..=37 => @commit(edit planner, is_tested: false)
      38..=43 => {
        if @dice.below(3) > 0 { @draft_a_mixed_wave(edit planner) }
        @commit(edit planner, is_tested: true)
      }
      44..=51 => @pin(edit planner)
      52 | 53 => @unpin(edit planner)
      54 => planner.reset()
      55 => @mistype(edit planner)
      56..=58 => planner.send_stray_end()
      else => planner.reconnect()
    }
  }

  @compare_reports(planner)
}

fn Trial.compare_reports(edit self, planner: Planner) {
  if planner.open_load is not none { return }
  planner.check([("DRAFT", model_replies.listing(planner.session.draft.rows))])
  planner.check([("PINS", model_replies.pins(planner.session.pins))])
  planner.check(model_replies.about_migration(@office, planner.session.assumed))
  planner.check(model_replies.about_inventory(@office).filter(_ => @dice.below(12) == 0))
}

fn Planner.check(self, exchanges: Exchanges) {
  for (request, reply) in exchanges {
    expect (request, send(@connection, request)) == (request, reply)
  }
}

fn Planner.attempt(self, request: Str, answer: Answer) {
  expect_answer(request, send(@connection, request), answer)
}

fn expect_answer(request: Str, reply: Str, answer: Answer) {
  match answer {
    :exactly(expected) => expect (request, reply) == (request, expected[..])
    :refused(reasons) => expect reasons.any(reason => reply.starts_with("ERR {reason} "))
  }
}

fn Trial.record(edit self, planner: Planner, change: Edit) {
  planner.attempt(change.line(), planner.session.record(edit @office, change))
}

// The other planners carry on while it's open.
fn Trial.begin_load(edit self, edit planner: Planner) {
  changes = List.filled_by(@dice.below(4), _ => @dice.change())
  planner.send_without_end(changes)
  planner.open_load = changes
}

fn Planner.send_without_end(self, changes: [Edit]) {
  send_unanswered(@connection, "LOAD\n" + changes.map(it => "{it.line()}\n").join(""))
}

fn Trial.end_load(edit self, planner: Planner, changes: [Edit]) {
  planner.attempt("END", model_commands.load(edit @office, changes))
}

fn Trial.withdraw(edit self, planner: Planner) {
  (week, computer) = (@dice.one_of(model.weeks), @dice.computer())
  if @dice.below(2) == 0 {
    planner.attempt("WITHDRAW WAVE {week}", model_commands.withdraw_wave(edit @office, week))
  } else {
    answer = model_commands.withdraw_computer(edit @office, computer)
    planner.attempt("WITHDRAW COMPUTER {computer}", answer)
  }
}

fn Trial.assume(edit self, edit planner: Planner) {
  fixes = @dice.some_of(model.needs, 1)
  answer = planner.session.assume(@office, fixes)
  planner.attempt("ASSUME {fixes.join(" ")}", answer)
}

fn Trial.retract(edit self, edit planner: Planner) {
  fixes = @dice.some_of(model.needs + planner.session.assumed + planner.session.assumed, 1)
  answer = planner.session.retract(fixes)
  planner.attempt("RETRACT {fixes.join(" ")}", answer)
}

// Most pins are near the present, where the plans are.
fn Trial.pin(edit self, edit planner: Planner) {
  computer = @dice.computer()
  near = model.weeks[@office.day / 7..].first_items(2)
  week = @dice.one_of(if @dice.below(4) == 0 { model.weeks } else { near })
  answer = planner.session.pin(@office, computer, week)
  planner.attempt("PIN {computer} {week}", answer)
}

fn Trial.unpin(edit self, edit planner: Planner) {
  computer = @dice.one_of(planner.session.pins.keys() + [@dice.computer()])
  answer = planner.session.unpin(computer)
  planner.attempt("UNPIN {computer}", answer)
}

fn Planner.reset(edit self) {
  answer = @session.reset()
  @attempt("RESET", answer)
}

const unknown_commands: List<Text> = [
  "REDY", "LAOD", "LOAD now", "END now", "COMPUTR a", "LOGIN again", "GET / HTTP/1.1", "LÖAD", "?",
]

fn Trial.mistype(edit self, edit planner: Planner) {
  answer = planner.session.mistype()
  planner.attempt(@dice.one_of(unknown_commands), answer)
}

fn Planner.send_stray_end(edit self) {
  answer = @session.stray_end()
  @attempt("END", answer)
}

// Plans start near the present, so that they compete for weeks, and some start too late.
fn Trial.plan(edit self, edit planner: Planner) {
  first = (@office.day / 7 + [-1, 0, 0, 0, 0, 1][@dice.below(6)]).clamp(0, model.weeks.size - 1)
  calendar = model.weeks[first..].first_items(1 + @dice.below(4))
  max_size = 1 + @dice.below(5)
  request = "PLAN {calendar[0]} {calendar.size} {max_size}"
  reply = send(planner.connection, request)
  rows = reply.lines()[1..].map(row => "{row}")
  expect_answer(request, reply, planner.session.plan(@office, calendar, max_size, rows))
}

// Few random drafts mix tested and assumed computers, so this tries to make one, and lets it age.
fn Trial.draft_a_mixed_wave(edit self, edit planner: Planner) {
  @record(planner, :finding(@dice.one_of(model.needs), "compatible"))
  @record(planner, :finding(@dice.one_of(model.needs), "untested"))
  @withdraw(planner)
  for _ in 0..3 { @assume(edit planner) }
  @plan(edit planner)
  for _ in 0..@dice.below(3) { @record(planner, @dice.change()) }
}

// Chooses all of the draft, one of its weeks, or a week that may not be in it.
fn Trial.commit(edit self, edit planner: Planner, is_tested: Bool) {
  if planner.session.draft.waves().is_empty() and @dice.below(4) > 0 { @plan(edit planner) }
  drafted_weeks: List<Text> = planner.session.draft.waves().map(it => it.0)
  choice = @dice.one_of(drafted_weeks + ["ALL", "ALL", @dice.one_of(model.weeks)])
  answer = planner.session.commit(edit @office, choice, is_tested)
  planner.attempt(if is_tested { "COMMIT {choice} TESTED" } else { "COMMIT {choice}" }, answer)
}
