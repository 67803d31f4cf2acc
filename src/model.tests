// A slow, plain model of the spec, which shares no code with the server. A change is allowed
// exactly when the office would still obey the rules afterward.

pub const computers: List<Text> = ["a", "b", "c", "d", "e"]
pub const needs: List<Text> = ["app:x", "app:y", "device:x"]
pub const weeks: List<Text> = ["2030-01-07", "2030-01-14"]

pub data Office {
  uses: Map<Text, List<Text>> = Map(),
  compatible: List<Text> = [],
  groups: Map<Text, List<Text>> = Map(),
  counters: Map<Text, (Int, List<Text>)> = Map(),
  bookings: List<(Text, Text)> = [],
}

pub fn Office.wave(self, week: Str) -> List<Text> {
  computers.filter(computer => @bookings.any(it => it.0 == computer and it.1 == week))
}

pub fn Office.obeys_rules(self) -> Bool {
  counters = @counters.values()
  for computer in computers {
    if @bookings.count(it => it.0 == computer) > 1 { return false }
    if counters.count(((_, desks)) => desks.has(computer)) > 1 { return false }
  }

  weeks.all(week => {
    wave = @wave(week)
    @groups.values()
        .all(group => group.all(it => wave.has(it)) or not group.any(it => wave.has(it)))
      and counters.all(((required, desks)) => desks.count(it => not wave.has(it)) >= required)
  })
}

pub fn Office.with_wave(self, week: Text, wave: [Text]) -> Office {
  Office { ..self, bookings: @bookings + wave.map(computer => (computer, week)) }
}

// The computers that have to move with this one, including itself.
pub fn Office.linked(self, computer: Text) -> List<Text> {
  var found: List<Text> = [computer]
  for _ in computers {
    for _, group in @groups {
      if group.any(it => found.has(it)) { found.extend(group) }
    }
  }

  computers.filter(it => found.has(it))
}

pub fn Office.blockers(self, some_computers: [Text], assumed: [Text]) -> List<Text> {
  needs.filter(need => {
    some_computers.any(it => @uses[it].has(need))
      and not @compatible.has(need)
      and not assumed.has(need)
  })
}

fn Office.unbooked(self) -> List<Text> {
  computers.filter(computer => not @bookings.any(it => it.0 == computer))
}

pub fn Office.ready(self, assumed: [Text]) -> List<Text> {
  @unbooked().filter(it => @blockers(@linked(it), assumed).is_empty())
}

// What a need alone holds back is what fixing it would make ready.
pub fn Office.held_alone(self, need: Text, assumed: [Text]) -> Int {
  @ready(assumed + [need]).size - @ready(assumed).size
}

pub fn Office.held(self, need: Text, assumed: [Text]) -> Int {
  @unbooked().count(it => @blockers(@linked(it), assumed).has(need))
}
