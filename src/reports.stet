// Words the replies to queries and writes. A row is a line of KEY=VALUE words, and a value may be a
// list.
import time
import ./names { Name, Need }
import ./packing { Draft, LeftOut, Pins, Wave }
import ./protocol { Query }
import ./readiness { Ready }
import ./risks
import ./schedule { Split }
import ./session { Session }
import ./state { Finding, State }
import ./units { Unit }

pub fn answer(state: State, session: Session, query: Query, today: time.Date) -> Text {
  match query {
    :computer(name) => show_computer(state, name)
    :group(name) => "OK computers={commas(state.group(name).members)}"
    :counter(name) => {
      counter = state.counter(name)
      "OK required={counter.required} desks={commas(counter.desks)}"
    }
    :freeze(name) => {
      freeze = state.freeze(name)
      period = freeze.period
      "OK first={period.first} last={period.last} computers={commas(freeze.computers)}"
    }
    :list(:computers) => listing(state.computers.all().keys())
    :list(:groups) => listing(state.groups.all().keys())
    :list(:counters) => listing(state.counters.all().keys())
    :list(:findings) => listing(state.findings.all().map(row => "{row.key()}={row.value().name}"))
    :list(:freezes) => listing(state.freezes.all().keys())
    :assumed => listing(session.assumed.keys().sorted())
    :pins => list_pins(session.pins)
    :ready => list_ready(readiness.ready_units(state, session.assumed))
    :newly_ready =>
      list_ready(readiness.ready_units(state, session.assumed).filter(it => it.basis is :assumed))
    :blockers(count) => list_blockers(state, session, count)
    :draft => list_draft(session.draft)
    :waves => list_waves(state, today)
  }
}

// Bad news about a need that no computer has may be misspelled, and then it would stop nothing.
pub fn confirm_edits(edited: State, bad_news: [Need]) -> Text {
  unused = Set.of(bad_news).keys().filter(need => not edited.need_counts.has(need))
  if unused.is_empty() { "OK" } else { "OK unused={commas(unused)}" }
}

pub fn confirm_commit(booked: [Wave]) -> Text {
  "OK booked={booked.sum(wave => wave.computers.size)}"
}

pub fn confirm_tested_commit(split: Split) -> Text {
  "{confirm_commit(split.booked)} held={split.held.size}"
}

pub fn confirm_withdrawal(computers: [Name]) -> Text { "OK withdrawn={computers.size}" }

fn show_computer(state: State, name: Name) -> Text {
  needs = state.computer(name).needs
  by_finding = Finding.all.map(finding => {
    "{finding.name}={commas(needs.filter(need => state.finding(need) == finding))}"
  })

  counter = state.counter_of(name) else ""
  week = state.bookings.get(name).map(it => "{it}") else ""
  "OK week={week} groups={commas(state.groups_of(name))} counter={counter} {by_finding.join(" ")}"
}

fn list_pins(pins: Pins) -> Text {
  listing(pins.keys().sorted().map(computer => "computer={computer} week={pins[computer]}"))
}

fn list_ready(ready: [Ready]) -> Text {
  listing(ready.map(it => "basis={it.basis.name} {describe_unit(it.unit)}"))
}

fn list_blockers(state: State, session: Session, count: Size?) -> Text {
  ranked = readiness.ranked_blockers(state, session.assumed)
  rows = ranked.first_items(count else ranked.size).map(it => {
    "need={it.need} finding={state.finding(it.need).name} alone={it.held_alone} total={it.held}"
  })

  listing(rows)
}

pub fn list_draft(draft: Draft) -> Text {
  rows =
    draft.waves.map(it => "week={it.week} basis={it.basis.name} computers={commas(it.computers)}")
  listing(rows + draft.left_out.map(describe_left_out))
}

fn list_waves(state: State, today: time.Date) -> Text {
  all_at_risk = risks.find_at_risk(state)
  rows = Set.of(state.bookings.all().values()).keys().sorted().map(week => {
    computers = state.booked_in(week)
    at_risk = computers.filter(name => all_at_risk.has(name))
    "week={week} computers={commas(computers)} at_risk={commas(at_risk)}"
  })

  shortages = risks.find_shortages(state, all_at_risk, today)
  listing(rows + shortages.map(it => "counter={it.counter} short_in={it.first_week}"))
}

fn describe_left_out(left_out: LeftOut) -> Text {
  reason: Text = match left_out.obstacle {
    :not_ready => "not_ready"
    :counter(name) => "counter:{name}"
    :too_large => "too_large"
    :pin_conflict => "pin_conflict"
    :pin_outside => "pin_outside"
    :frozen => "frozen"
    :no_room => "no_room"
  }

  "left_out={reason} {describe_unit(left_out.unit)}"
}

fn describe_unit(unit: Unit) -> Text {
  "groups={commas(unit.groups)} computers={commas(unit.computers)}"
}

// A listing is "OK n" and then n rows.
fn listing(rows: [Text]) -> Text {
  var reply = "OK {rows.size}"
  for row in rows { reply.add("\n{row}") }
  reply
}

fn commas(names: [Text]) -> Text { names.sorted().join(",") }
