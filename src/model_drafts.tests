// Judges a draft. The spec doesn't say how ties are broken, so the model doesn't make one itself.
import ./model { Office }
import ./model_replies

// What was asked for, and the rows of the reply.
pub data Draft { calendar: List<Text> = [], max_size: Int = 0, rows: List<Text> = [] }

// Each wave's week and computers.
pub fn Draft.waves(self) -> List<(Text, List<Text>)> {
  @rows.filter(row => row.starts_with("week=")).map(row => (field(row, "week"), computers_in(row)))
}

pub fn Draft.check(self, office: Office, assumed: [Text]) {
  expect @rows.flat_map(row => computers_in(row)).sorted() == office.ready(assumed)
  used_weeks: List<Text> = @waves().map(it => it.0)
  expect used_weeks == @calendar.filter(week => used_weeks.has(week))

  var drafted = copy office
  for at, (week, wave) in @waves() {
    drafted = drafted.with_wave(week, wave)
    expect drafted.obeys_rules() and drafted.wave(week).size <= @max_size
    expect @rows[at] == "week={week} {model_replies.basis(office, wave)} computers={wave.join(",")}"
    for computer in wave {
      @check_no_room(office, computer, @calendar.filter(it => it < week))
    }
  }

  for row in @rows[used_weeks.size..] {
    cluster = office.linked(computers_in(row)[0])
    expect @excuses(office, cluster)
      .any(it => row == "left_out={it} {model_replies.cluster(office, cluster)}")
    @check_no_room(office, cluster[0], @calendar)
  }
}

// A computer is kept out of a week only by what's committed, and by those that rank no lower.
fn Draft.check_no_room(self, office: Office, computer: Text, weeks: [Text]) {
  for week in weeks {
    drafted: List<Text> = @waves().filter(it => it.0 == week).flat_map(it => it.1)
    ahead = drafted.filter(it => rank(office, it) <= rank(office, computer))
    fuller = office.with_wave(week, ahead + office.linked(computer))
    expect not fuller.obeys_rules() or fuller.wave(week).size > @max_size
  }
}

// Tested groups go first, then those with counter desks, then the largest.
fn rank(office: Office, computer: Text) -> (Bool, Bool, Int) {
  cluster = office.linked(computer)
  is_tested = office.blockers(cluster, []).is_empty()
  has_desk = office.counters.values().any(((_, desks)) => desks.any(it => cluster.has(it)))
  (not is_tested, not has_desk, -cluster.size)
}

fn Draft.excuses(self, office: Office, cluster: [Text]) -> List<Text> {
  short = office.short_counters(cluster)
  if not short.is_empty() { return short.map(name => "counter:{name}") }
  if cluster.size > @max_size { return ["too_large"] }
  if @calendar.all(week => office.is_frozen(cluster, week)) { ["frozen"] } else { ["no_room"] }
}

fn field(row: Str, key: Str) -> Text { row.words().filter_map(it => it.strip_prefix("{key}="))[0] }

fn computers_in(row: Str) -> List<Text> {
  field(row, "computers").split(',').map(name => "{name}").sorted()
}
