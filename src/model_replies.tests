// The exact reply that the model expects to each query and edit.
import ./model { Edit, Office, Pins }

// Each is a request and its reply.
pub type Exchanges = List<(Text, Text)>

pub fn listing(rows: [Text]) -> Text { "OK {rows.size}" + rows.map(row => "\n{row}").join("") }

// The reply to edits that were accepted, and have left the office like this.
pub fn confirmation(office: Office, changes: [Edit]) -> Text {
  unused = model.needs.filter(need => {
    ["incompatible", "untested"].any(news => changes.has(:finding(need, news)))
      and not office.is_used(need)
  })

  if unused.is_empty() { "OK" } else { "OK unused={unused.join(",")}" }
}

pub fn about_inventory(office: Office) -> Exchanges {
  tested = model.needs.filter(need => office.finding(need) != "untested")
  var exchanges: Exchanges = [
    ("LIST COMPUTERS", listing(office.uses.keys().sorted())),
    ("LIST GROUPS", listing(office.groups.keys().sorted())),
    ("LIST COUNTERS", listing(office.counters.keys().sorted())),
    ("LIST FREEZES", listing(office.freezes.keys().sorted())),
    ("LIST FINDINGS", listing(tested.map(need => "{need}={office.finding(need)}"))),
  ]
  for name in model.computers {
    exchanges.push(shown("computer", name, computer(office, name)))
  }

  for name in model.groups {
    fields = office.groups.get(name).map(members => "computers={members.join(",")}")
    exchanges.push(shown("group", name, fields))
  }

  for name in model.counters {
    fields = office.counters.get(name).map(it => "required={it.0} desks={it.1.join(",")}")
    exchanges.push(shown("counter", name, fields))
  }

  for name in model.freezes {
    fields = office.freezes.get(name).map(it => {
      "first={it.first} last={it.last} computers={it.named.sorted().join(",")}"
    })

    exchanges.push(shown("freeze", name, fields))
  }

  exchanges
}

fn shown(kind: Str, name: Str, fields: Text?) -> (Text, Text) {
  ("SHOW {kind} {name}", fields.map(it => "OK {it}") else "ERR missing no {kind} {name}")
}

fn computer(office: Office, name: Text) -> Text? {
  needs = (try office.uses.get(name)).sorted()
  counters = office.counters.keys().filter(it => office.counters[it].1.has(name))
  var fields = "week={office.week_of(name) else ""} groups={office.groups_of([name]).join(",")}"
  fields.add(" counter={counters.join(",")}")
  for finding in ["untested", "incompatible", "compatible"] {
    fields.add(" {finding}={needs.filter(need => office.finding(need) == finding).join(",")}")
  }

  fields
}

pub fn about_migration(office: Office, assumed: [Text]) -> Exchanges {
  ready = office.ready(assumed)
  really_ready = office.ready([])
  ranking = blockers(office, assumed)
  [
    ("ASSUMED", listing(assumed.sorted())),
    ("READY", list_ready(office, ready)),
    ("READY NEW", list_ready(office, ready.filter(it => not really_ready.has(it)))),
    ("BLOCKERS", listing(ranking)),
    ("BLOCKERS 2", listing(ranking.first_items(2))),
    ("WAVES", list_waves(office)),
  ]
}

pub fn pins(pinned: Pins) -> Text {
  listing(model.computers.filter_map(it => pinned.get(it).map(week => "computer={it} week={week}")))
}

pub fn basis(office: Office, computers: [Text]) -> Text {
  if office.blockers(computers, []).is_empty() { "basis=tested" } else { "basis=assumed" }
}

pub fn unit(office: Office, computers: [Text]) -> Text {
  "groups={office.groups_of(computers).join(",")} computers={computers.join(",")}"
}

fn list_ready(office: Office, computers: [Text]) -> Text {
  units = Set.of(computers.map(it => office.linked(it))).keys()
  listing(units.map(it => "{basis(office, it)} {unit(office, it)}"))
}

fn blockers(office: Office, assumed: [Text]) -> List<Text> {
  model.needs
    .map(need => (need, office.held_alone(need, assumed), office.held(need, assumed)))
    .filter(((_, _, total)) => total > 0)
    .sorted_by(((_, alone, total)) => (-alone, -total))
    .map(((need, alone, total)) => {
      "need={need} finding={office.finding(need)} alone={alone} total={total}"
    })
}

fn list_waves(office: Office) -> Text {
  rows = model.weeks.filter(week => not office.wave(week).is_empty()).map(week => {
    at_risk = office.wave(week).filter(it => office.is_at_risk(it))
    "week={week} computers={office.wave(week).join(",")} at_risk={at_risk.join(",")}"
  })

  listing(rows + model.counters.filter_map(name => warning(office, name)))
}

fn warning(office: Office, counter: Text) -> Text? {
  (_, desks) = try office.counters.get(counter)
  if not desks.any(it => office.is_at_risk(it)) { return none }
  week = try model.weeks.first_where(it => {
    not office.is_over(it) and office.short_counters(office.unusable(it)).has(counter)
  })

  "counter={counter} short_in={week}"
}
