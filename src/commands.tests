// Two planners send random commands to the real server, and each reply is compared with the model.
import random
import server/scenarios
import ./helpers { record, send, with_server }
import ./model { Office }

test "the server agrees with the model" (seed: u64) with scenarios {
  with_server(() => {
    var trial = Trial { rng: random.new(seed) }
    var planners = [Planner { name: "ann" }, Planner { name: "bo" }]
    for computer in model.computers { trial.put_computer(computer) }
    for _ in 0..40 { trial.step(edit planners[trial.rng.below(2)]) }
  })
}

type Trial { rng: random.Rng, office: Office = Office {} }

type Planner {
  name: Text,
  assumed: List<Text> = [],
  draft: List<(Text, List<Text>)> = [],
  max_size: Int = 0,
}

fn Trial.step(edit self, edit planner: Planner) {
  match @rng.below(12) {
    0 => @put_computer(@one_of(model.computers))
    1 | 2 => @put_finding()
    3 => @put_group()
    4 => @put_counter()
    5 => @withdraw()
    6 => @toggle_assumption(edit planner)
    7 | 8 => @plan(edit planner)
    else => @commit_one(edit planner)
  }

  @compare_reports(planner)
}

fn Trial.one_of(edit self, choices: [Text]) -> Text { choices[@rng.below(choices.size)] }

fn Trial.some_of(edit self, choices: [Text], at_least: Int) -> List<Text> {
  count = at_least + @rng.below(3)
  Set.of(List.filled_by(count, _ => @one_of(choices))).keys()
}

// Sends a request, which has to succeed exactly when `next` is allowed.
fn Trial.attempt(edit self, who: Str, request: Str, next: Office, is_allowed: Bool = true) -> Bool {
  was_accepted = send(who, request).starts_with("OK")
  expect was_accepted == (is_allowed and next.obeys_rules())
  if was_accepted { @office = next }
  was_accepted
}

fn Trial.put_computer(edit self, name: Text) {
  needs = @some_of(model.needs, 0)
  record(["COMPUTER {name} {needs.join(" ")}"])
  @office.uses[name] = needs
}

fn Trial.put_finding(edit self) {
  need = @one_of(model.needs)
  finding = @one_of(["compatible", "compatible", "compatible", "incompatible", "untested"])
  record(["FINDING {need} {finding}"])
  @office.compatible.retain(it => it != need)
  if finding == "compatible" { @office.compatible.push(need) }
}

fn Trial.put_group(edit self) {
  name = @one_of(["g1", "g2", "g3"])
  members = @some_of(model.computers, 1)
  var next = copy @office
  next.groups[name] = members
  _ = @attempt("ann", "GROUP {name} {members.join(" ")}", next)
}

fn Trial.put_counter(edit self) {
  name = @one_of(["front", "back"])
  desks = @some_of(model.computers, 2)
  required: Int = @rng.below(3)
  var next = copy @office
  next.counters[name] = (required, desks)
  _ = @attempt("ann", "COUNTER {name} {required} {desks.join(" ")}", next)
}

fn Trial.withdraw(edit self) {
  computer = @one_of(model.computers)
  var next = copy @office
  next.bookings.retain(it => not @office.linked(computer).has(it.0))
  _ = @attempt("ann", "WITHDRAW COMPUTER {computer}", next, next.bookings != @office.bookings)
}

fn Trial.toggle_assumption(edit self, edit planner: Planner) {
  need = @one_of(model.needs)
  if planner.assumed.has(need) {
    expect send(planner.name, "RETRACT {need}") == "OK"
    planner.assumed.retain(it => it != need)
  } else {
    is_used = @office.uses.values().any(it => it.has(need))
    if @attempt(planner.name, "ASSUME {need}", @office, is_used) { planner.assumed.push(need) }
  }
}

// Any draft will do that's safe, has only ready computers, and leaves out none that would fit.
fn Trial.plan(edit self, edit planner: Planner) {
  planner.max_size = 1 + @rng.below(3)
  rows = fetch(planner, "PLAN {model.weeks[0]} {model.weeks.size} {planner.max_size}")
  expect computers_in(rows) == @office.ready(planner.assumed)

  planner.draft.clear()
  var drafted = copy @office
  for row in rows.filter(it => it.starts_with("week=")) {
    (week, wave) = (field(row, "week"), computers_in([row]))
    drafted = drafted.with_wave(week, wave)
    expect drafted.obeys_rules() and drafted.wave(week).size <= planner.max_size
    expect (field(row, "basis") == "tested") == @office.blockers(wave, []).is_empty()
    planner.draft.push((week, wave))
  }

  for computer in drafted.ready(planner.assumed) {
    for week in model.weeks {
      fuller = drafted.with_wave(week, drafted.linked(computer))
      expect not fuller.obeys_rules() or fuller.wave(week).size > planner.max_size
    }
  }
}

fn Trial.commit_one(edit self, edit planner: Planner) {
  @rng.shuffle(edit planner.draft)
  (week, wave) = planner.draft.pop() else return
  next = @office.with_wave(week, wave)
  is_allowed = @office.blockers(wave, []).is_empty() and next.wave(week).size <= planner.max_size
  _ = @attempt(planner.name, "COMMIT {week}", next, is_allowed)
}

fn Trial.compare_reports(self, planner: Planner) {
  ready = @office.ready(planner.assumed)
  expect computers_in(fetch(planner, "READY")) == ready
  expect computers_in(fetch(planner, "READY NEW"))
    == ready.filter(it => not @office.ready([]).has(it))

  ranking = model.needs
    .map(
      need => (need, @office.held_alone(need, planner.assumed), @office.held(need, planner.assumed))
    )
    .filter(((_, _, total)) => total > 0)
    .sorted_by(((_, alone, total)) => (-alone, -total))
  blockers = fetch(planner, "BLOCKERS")
  expect blockers.map(row => "{field(row, "need")} {field(row, "alone")} {field(row, "total")}")
    == ranking.map(((need, alone, total)) => "{need} {alone} {total}")

  waves = model.weeks.filter(week => not @office.wave(week).is_empty()).map(week => {
    at_risk = @office.wave(week).filter(it => not @office.blockers([it], []).is_empty())
    "week={week} computers={@office.wave(week).join(",")} at_risk={at_risk.join(",")}"
  })

  expect fetch(planner, "WAVES") == waves
}

// Returns the rows of a listing.
fn fetch(planner: Planner, request: Str) -> List<Text> {
  lines: List<Text> = send(planner.name, request).lines().map(line => "{line}")
  expect lines[0] == "OK {lines.size - 1}"
  lines[1..]
}

fn field(row: Str, key: Str) -> Text { row.words().filter_map(it => it.strip_prefix("{key}="))[0] }

fn computers_in(rows: [Text]) -> List<Text> {
  rows.flat_map(row => field(row, "computers").split(',').map(name => "{name}")).sorted()
}
