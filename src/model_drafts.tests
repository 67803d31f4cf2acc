// Judges a draft by the rules, without making one itself.
import ./model { Office, Pins }
import ./model_replies

// What was asked for, and the rows of the reply.
pub data Draft {
  calendar: List<Text> = [],
  max_size: Int = 0,
  pins: Pins = Map(),
  rows: List<Text> = [],
}

// Each wave's week and computers.
pub fn Draft.waves(self) -> List<(Text, List<Text>)> {
  @rows.filter(row => row.starts_with("week=")).map(row => (field(row, "week"), computers_in(row)))
}

// Takes booked computers out of their rows, and drops a row that has none left.
pub fn Draft.remove(edit self, booked: [Text]) {
  @rows = @rows.filter_map(row => {
    rest = computers_in(row).filter(it => not booked.has(it))
    if rest.is_empty() { none } else { "{row.cut_last('=').0}={rest.join(",")}" }
  })
}

pub fn Draft.check(self, office: Office, assumed: [Text]) {
  ready = office.ready(assumed)
  unready =
    office.unbooked().filter(it => not ready.has(it) and not @pinned_weeks(office, it).is_empty())
  last_rows = Set.of(unready.map(it => office.linked(it)))
    .map(it => "left_out=not_ready {model_replies.unit(office, it)}")
  expect @rows.last_items(last_rows.size) == last_rows

  ready_rows = @rows[..@rows.size - last_rows.size]
  expect ready_rows.flat_map(row => computers_in(row)).sorted() == ready
  used_weeks: List<Text> = @waves().map(it => it.0)
  expect used_weeks == @calendar.filter(week => used_weeks.has(week))

  var drafted = copy office
  for at, (week, wave) in @waves() {
    drafted = drafted.with_wave(week, wave)
    expect drafted.obeys_rules() and drafted.wave(week).size <= @max_size
    expect @rows[at] == "week={week} {model_replies.basis(office, wave)} computers={wave.join(",")}"
    for computer in wave {
      expect @pinned_weeks(office, computer).all(it => it == week)
      @check_no_room(office, computer, @calendar.filter(it => it < week))
    }
  }

  left_out = ready_rows[used_weeks.size..]
  expect left_out.map(row => @rank(office, computers_in(row)[0])).is_sorted()
  for row in left_out {
    unit = office.linked(computers_in(row)[0])
    expect @excuses(office, unit)
      .any(it => row == "left_out={it} {model_replies.unit(office, unit)}")
    @check_no_room(office, unit[0], @calendar)
  }
}

// A computer is kept out of a week only by its pins, a freeze, what's committed, and those that
// rank no lower.
fn Draft.check_no_room(self, office: Office, computer: Text, weeks: [Text]) {
  for week in weeks {
    if @pinned_weeks(office, computer).any(it => it != week) { continue }
    drafted: List<Text> = @waves().filter(it => it.0 == week).flat_map(it => it.1)
    ahead = drafted.filter(it => @rank(office, it) <= @rank(office, computer))
    fuller = office.with_wave(week, ahead + office.linked(computer))
    expect not fuller.obeys_rules() or fuller.wave(week).size > @max_size
  }
}

// The different weeks that are named by the pins of all that must move with this computer.
fn Draft.pinned_weeks(self, office: Office, computer: Text) -> List<Text> {
  unit = office.linked(computer)
  model.weeks.filter(week => unit.any(it => @pins.get(it) == week))
}

// Pinned groups go first. In each lot it's the tested, those with counter desks, if unpinned those
// with the fewest unfrozen weeks, and then the largest. Ties go by first computer.
fn Draft.rank(self, office: Office, computer: Text) -> (Bool, Bool, Bool, Int, Int, Text) {
  unit = office.linked(computer)
  is_tested = office.blockers(unit, []).is_empty()
  has_desk = office.counters.values().any(((_, desks)) => desks.any(it => unit.has(it)))
  is_pinned = unit.any(it => @pins.has(it))
  unfrozen = if is_pinned { 0 } else { @calendar.count(it => not office.is_frozen(unit, it)) }
  (not is_pinned, not is_tested, not has_desk, unfrozen, -unit.size, unit[0])
}

fn Draft.excuses(self, office: Office, unit: [Text]) -> List<Text> {
  short = office.short_counters(unit)
  if not short.is_empty() { return short.map(name => "counter:{name}") }
  if unit.size > @max_size { return ["too_large"] }
  pinned = @pinned_weeks(office, unit[0])
  if pinned.size > 1 { return ["pin_conflict"] }
  if pinned.any(it => not @calendar.has(it)) { return ["pin_outside"] }
  wanted = if pinned.is_empty() { @calendar } else { pinned }
  if wanted.all(week => office.is_frozen(unit, week)) { ["frozen"] } else { ["no_room"] }
}

fn field(row: Str, key: Str) -> Text { row.words().filter_map(it => it.strip_prefix("{key}="))[0] }

fn computers_in(row: Str) -> List<Text> {
  field(row, "computers").split(',').map(name => "{name}").sorted()
}
