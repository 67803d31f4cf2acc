// A slow, plain model of the spec, which shares no code with the server. A change is allowed
// exactly when the office would still obey the rules afterward.

// Each list is in order.
pub const computers: List<Text> = ["a", "b", "c", "d", "e", "f", "g", "h", "i", "j", "k", "l"]
pub const needs: List<Text> = ["app:x", "app:y", "device:x", "device:z"]
pub const groups: List<Text> = ["g1", "g2", "g3", "g4", "g5"]
pub const counters: List<Text> = ["back", "front", "side"]
pub const freezes: List<Text> = ["audit", "rush", "vote"]

pub const weeks: List<Text> = [
  "2030-01-07", "2030-01-14", "2030-01-21", "2030-01-28", "2030-02-04", "2030-02-11",
]

pub data Office {
  uses: Map<Text, List<Text>> = Map(),
  findings: Map<Text, Text> = Map(),
  groups: Map<Text, List<Text>> = Map(),
  counters: Map<Text, (Int, List<Text>)> = Map(),
  freezes: Map<Text, Freeze> = Map(),
  bookings: List<(Text, Text)> = [],
  day: Int = 0,  // Days since the first week's Monday.
}

pub data Freeze { first: Text, last: Text, named: List<Text> }

// Each pinned computer's week.
pub type Pins = Map<Text, Text>

pub type Edit =
  | computer(name: Text, uses: List<Text>)
  | finding(need: Text, finding: Text)
  | group(name: Text, members: List<Text>)
  | counter(name: Text, required: Int, desks: List<Text>)
  | freeze(name: Text, freeze: Freeze)
  | remove_computer(Text)
  | remove_group(Text)
  | remove_counter(Text)
  | remove_freeze(Text)

pub fn Edit.line(self) -> Text {
  match self {
    :computer(name, used) => "COMPUTER {name} {used.join(" ")}"
    :finding(need, finding) => "FINDING {need} {finding}"
    :group(name, members) => "GROUP {name} {members.join(" ")}"
    :counter(name, required, desks) => "COUNTER {name} {required} {desks.join(" ")}"
    :freeze(name, it) => "FREEZE {name} {it.first} {it.last} {it.named.join(" ")}"
    :remove_computer(name) => "REMOVE COMPUTER {name}"
    :remove_group(name) => "REMOVE GROUP {name}"
    :remove_counter(name) => "REMOVE COUNTER {name}"
    :remove_freeze(name) => "REMOVE FREEZE {name}"
  }
}

// Makes the edit regardless, and returns every reason for which it should have been refused.
pub fn Office.apply(edit self, change: Edit) -> List<Text> {
  match change {
    :computer(name, used) => @uses[name] = used
    :finding(need, finding) => @findings[need] = finding
    :group(name, members) => @groups[name] = members.sorted()
    :counter(name, required, desks) => @counters[name] = (required, desks.sorted())
    :freeze(name, freeze) => @freezes[name] = freeze
    :remove_computer(name) => if @uses.swap_remove(name) is none { return ["missing"] }
    :remove_group(name) => if @groups.swap_remove(name) is none { return ["missing"] }
    :remove_counter(name) => if @counters.swap_remove(name) is none { return ["missing"] }
    :remove_freeze(name) => if @freezes.swap_remove(name) is none { return ["missing"] }
  }

  if change is :remove_computer(name) and not @obeys_rules() {
    return if @week_of(name) is none { ["in_use"] } else { ["booked"] }
  }

  @faults()
}

pub fn Office.obeys_rules(self) -> Bool { @faults().is_empty() }

// The rules that are broken, each as the reason that a refusal would give.
pub fn Office.faults(self) -> List<Text> {
  var faults = List<Text>()
  booked: List<Text> = @bookings.map(it => it.0)
  desks: List<Text> = @counters.values().flat_map(it => it.1)
  members: List<Text> = @groups.values().flat_map(it => it)
  named: List<Text> = @freezes.values().flat_map(it => it.named)
  if (booked + desks + members + named).any(it => not @uses.has(it)) { faults.push("missing") }
  if Set.of(booked).size < booked.size { faults.push("booked") }
  if Set.of(desks).size < desks.size { faults.push("in_use") }
  for week in weeks {
    wave = @wave(week)
    for _, group in @groups {
      if 0 < group.count(it => wave.has(it)) < group.size { faults.push("divided") }
    }

    if not @is_over(week) and not @short_counters(wave).is_empty() { faults.push("understaffed") }
    if not @is_over(week) and @is_frozen(wave, week) { faults.push("frozen") }
  }

  faults
}

pub fn Office.is_over(self, week: Text) -> Bool { weeks[..@day / 7].has(week) }

pub fn Office.is_frozen(self, some_computers: [Text], week: Text) -> Bool {
  some_computers.any(computer => @freezes.values().any(it => {
    it.first <= week <= it.last and (it.named.is_empty() or it.named.has(computer))
  }))
}

pub fn Office.short_counters(self, away: [Text]) -> List<Text> {
  @counters.keys().filter(name => {
    (required, desks) = @counters[name]
    desks.count(it => not away.has(it)) < required
  })
}

pub fn Office.is_at_risk(self, computer: Text) -> Bool {
  @week_of(computer) is not none and not @blockers([computer], []).is_empty()
}

// The computers that are moving in the week, or that have moved and are at risk.
pub fn Office.unusable(self, week: Text) -> List<Text> {
  moved: List<Text> = weeks.filter(it => it < week).flat_map(it => @wave(it))
  @wave(week) + moved.filter(it => @is_at_risk(it))
}

pub fn Office.finding(self, need: Text) -> Text { @findings.get(need) else "untested" }

pub fn Office.is_used(self, need: Text) -> Bool { @uses.values().any(it => it.has(need)) }

pub fn Office.week_of(self, computer: Text) -> Text? {
  @bookings.first_where(it => it.0 == computer).map(it => it.1)
}

pub fn Office.wave(self, week: Str) -> List<Text> {
  @bookings.filter(it => it.1 == week).map(it => "{it.0}").sorted()
}

pub fn Office.with_wave(self, week: Text, wave: [Text]) -> Office {
  Office { ..self, bookings: @bookings + wave.map(computer => (computer, week)) }
}

pub fn Office.groups_of(self, some_computers: [Text]) -> List<Text> {
  @groups.keys().filter(name => @groups[name].any(it => some_computers.has(it))).sorted()
}

// The computers that have to move with this one, including itself.
pub fn Office.linked(self, computer: Text) -> List<Text> {
  var found = Set<Text>.of([computer])
  for _ in 0..@groups.size {
    for _, group in @groups {
      if group.any(it => found.has(it)) { found.extend(group) }
    }
  }

  found.keys().sorted()
}

pub fn Office.blockers(self, some_computers: [Text], assumed: [Text]) -> List<Text> {
  needs.filter(need => {
    some_computers.any(it => @uses.get(it) is some(used) and used.has(need))
      and @finding(need) != "compatible"
      and not assumed.has(need)
  })
}

pub fn Office.unbooked(self) -> List<Text> {
  @uses.keys().filter(computer => @week_of(computer) is none).sorted()
}

pub fn Office.ready(self, assumed: [Text]) -> List<Text> {
  @unbooked().filter(it => @blockers(@linked(it), assumed).is_empty())
}

// What a need alone holds back is what fixing it would make ready.
pub fn Office.held_alone(self, need: Text, assumed: [Text]) -> Int {
  @ready(assumed + [need]).size - @ready(assumed).size
}

pub fn Office.held(self, need: Text, assumed: [Text]) -> Int {
  @unbooked().count(it => @blockers(@linked(it), assumed).has(need))
}
