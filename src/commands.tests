// Planners send random commands to the real server, and each reply is compared with the model.
import server/scenarios
import ./dice { Dice }
import ./helpers { send, with_server }
import ./model { Edit, Office }
import ./model_replies { Exchanges }

test "the server agrees with the model" (seed: u64) with scenarios {
  with_server(() => {
    var trial = Trial { dice: Dice(seed) }
    var planners = [Planner { name: "ann" }, Planner { name: "bo" }]
    for change in trial.dice.inventory() { trial.record(planners[0], change) }
    for _ in 0..60 { trial.step(edit planners[trial.dice.below(planners.size)]) }
    planners[0].check(model_replies.about_inventory(trial.office))
  })
}

type Trial { dice: Dice, office: Office = Office {} }

type Planner {
  name: Text,
  assumed: List<Text> = [],
  draft: List<(Text, List<Text>)> = [],
  max_size: Int = 0,
}

fn Trial.step(edit self, edit planner: Planner) {
  match @dice.below(14) {
    0..=5 => @record(planner, @dice.change())
    6 => @load(planner)
    7 => @withdraw(planner)
    8 => @toggle_assumption(edit planner)
    9 | 10 => @plan(edit planner)
    else => @commit_one(edit planner)
  }

  planner.check(model_replies.about_migration(@office, planner.assumed))
  planner.check(model_replies.about_inventory(@office).filter(_ => @dice.below(12) == 0))
}

fn Planner.check(self, exchanges: Exchanges) {
  for (request, reply) in exchanges { expect (request, send(@name, request)) == (request, reply) }
}

// Sends a request, which has to be refused for one of `faults`, or accepted if there are none.
fn Planner.attempt(self, request: Str, faults: [Text], confirmation: Str = "OK") -> Bool {
  reply = send(@name, request)
  if faults.is_empty() {
    expect reply == confirmation
  } else {
    expect faults.any(fault => reply.starts_with("ERR {fault} "))
  }

  faults.is_empty()
}

fn fault_if(is_broken: Bool, reason: Text) -> List<Text> {
  if is_broken { [reason] } else { [] }
}

fn Trial.record(edit self, planner: Planner, change: Edit) {
  var next = copy @office
  if planner.attempt(change.line(), next.apply(change)) { @office = next }
}

// A load is refused at the first line that would be refused by itself.
fn Trial.load(edit self, planner: Planner) {
  changes = List.filled_by(@dice.below(4), _ => @dice.change())
  var next = copy @office, faults = List<Text>()
  for index, change in changes {
    if faults.is_empty() {
      faults = next.apply(change).map(it => "{it} line {index + 1}:")
    }
  }

  lines = changes.map(change => "{change.line()}\n").join("")
  if planner.attempt("LOAD\n{lines}END", faults) { @office = next }
}

fn Trial.withdraw(edit self, planner: Planner) {
  computer = @dice.computer()
  freed = @office.linked(computer).filter(it => @office.week_of(it) is not none)
  faults = fault_if(freed.is_empty(), "missing")
  if planner.attempt("WITHDRAW COMPUTER {computer}", faults, "OK withdrawn={freed.size}") {
    @office.bookings.retain(it => not freed.has(it.0))
  }
}

fn Trial.toggle_assumption(edit self, edit planner: Planner) {
  need = @dice.one_of(model.needs)
  if planner.assumed.has(need) {
    expect send(planner.name, "RETRACT {need}") == "OK"
    planner.assumed.retain(it => it != need)
  } else {
    is_used = @office.uses.values().any(it => it.has(need))
    if planner.attempt("ASSUME {need}", fault_if(not is_used, "missing")) {
      planner.assumed.push(need)
    }
  }
}

// Any draft will do that's safe, has only ready computers, and leaves out none that would fit.
fn Trial.plan(edit self, edit planner: Planner) {
  planner.max_size = 1 + @dice.below(3)
  rows = fetch(planner, "PLAN {model.weeks[0]} {model.weeks.size} {planner.max_size}")
  expect computers_in(rows) == @office.ready(planner.assumed)

  planner.draft.clear()
  var drafted = copy @office
  for row in rows.filter(it => it.starts_with("week=")) {
    (week, wave) = (field(row, "week"), computers_in([row]))
    drafted = drafted.with_wave(week, wave)
    expect drafted.obeys_rules() and drafted.wave(week).size <= planner.max_size
    expect (field(row, "basis") == "tested") == @office.blockers(wave, []).is_empty()
    planner.draft.push((week, wave))
  }

  for computer in drafted.ready(planner.assumed) {
    for week in model.weeks {
      fuller = drafted.with_wave(week, drafted.linked(computer))
      expect not fuller.obeys_rules() or fuller.wave(week).size > planner.max_size
    }
  }
}

fn Trial.commit_one(edit self, edit planner: Planner) {
  if planner.draft.is_empty() { return }
  (week, wave) = planner.draft.remove(@dice.below(planner.draft.size))
  next = @office.with_wave(week, wave)
  faults = next.faults()
    + fault_if(not @office.blockers(wave, []).is_empty(), "not_ready")
    + fault_if(next.wave(week).size > planner.max_size, "full")
  if planner.attempt("COMMIT {week}", faults, "OK booked={wave.size}") { @office = next }
}

// Returns the rows of a listing.
fn fetch(planner: Planner, request: Str) -> List<Text> {
  lines: List<Text> = send(planner.name, request).lines().map(line => "{line}")
  expect lines[0] == "OK {lines.size - 1}"
  lines[1..]
}

fn field(row: Str, key: Str) -> Text { row.words().filter_map(it => it.strip_prefix("{key}="))[0] }

fn computers_in(rows: [Text]) -> List<Text> {
  rows.flat_map(row => field(row, "computers").split(',').map(name => "{name}")).sorted()
}
