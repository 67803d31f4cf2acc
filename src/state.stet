// The saved data, which all sessions share.
import time
import server/saved_state
import server/store
import ./names { Name, Names, Need }
import ./promises
import ./rejection { Rejection }
import ./weeks { Period, Week }

pub data Computer { needs: List<Need> }

// What testing an application or a peripheral on the new system has shown.
pub type Finding = untested | incompatible | compatible

// Computers that share files, and so have to move together. Groups may overlap.
pub data Group { members: Names }
pub data GroupIndexes { member: store.Index<Name> }

pub GroupIndexes is store.Indexes<Name, Group> {
  fn add_keys(edit self, _name: Name, group: Group) {
    claim every key: Name {
      @member.has(key) == ((old @member).has(key) or group.members.has(key))
    }

    for member in group.members { @member.add(member) }
  }
}

// A public counter. Each desk is a computer, which is out of service in the week of its wave.
pub data Counter { required: Size, desks: Names } where required <= desks.size
pub data CounterIndexes { desk: store.Index<Name> }

pub CounterIndexes is store.Indexes<Name, Counter> {
  fn add_keys(edit self, _name: Name, counter: Counter) {
    claim every key: Name {
      @desk.has(key) == ((old @desk).has(key) or counter.desks.has(key))
    }

    for desk in counter.desks { @desk.add_unique(desk) }
  }
}

// Weeks in which some computers can't move. With none named, it covers the whole office, including
// computers that are added later.
pub data Freeze { period: Period, computers: List<Name> }
pub data FreezeIndexes { computer: store.Index<Name> }

pub FreezeIndexes is store.Indexes<Name, Freeze> {
  fn add_keys(edit self, _name: Name, freeze: Freeze) {
    claim every key: Name {
      @computer.has(key) == ((old @computer).has(key) or freeze.computers.has(key))
    }

    for computer in freeze.computers { @computer.add(computer) }
  }
}

// `day` is the week's day number, since a proof can follow a range of numbers but not of dates.
pub data BookingIndexes { week: store.Index<Week>, day: store.Index<Int> }

pub BookingIndexes is store.Indexes<Name, Week> {
  fn add_keys(edit self, _computer: Name, week: Week) {
    @week.add(week)
    @day.add(week.day_number())
  }
}

pub data State {
  computers: store.Table<Name, Computer> = store.Table(),
  // How many computers have each need. One that no computer has is left out.
  need_counts: store.Table<Need, Int> = store.Table(),
  // An untested need is left out.
  findings: store.Table<Need, Finding> = store.Table(),
  groups: store.Table<Name, Group, store.InMemory, GroupIndexes> = store.Table(),
  counters: store.Table<Name, Counter, store.InMemory, CounterIndexes> = store.Table(),
  freezes: store.Table<Name, Freeze, store.InMemory, FreezeIndexes> = store.Table(),
  // The committed waves, as the week of each computer that's in one.
  bookings: store.Table<Name, Week, store.InMemory, BookingIndexes> = store.Table(),
}

pub State is store.Tables

pub const database = saved_state.Database<State>.new()

pub State is saved_state.Stored {
  // These are proved of every change that the program can save.
  fn rules(before: State, after: State, edit tx: saved_state.Tx) {
    proved require promises.books_only_cleared(before, after)
    proved require promises.books_no_past_week(before, after, time.date(tx.now))
    proved require promises.moves_no_booking(before, after)
    proved require if promises.all_whole(before) { promises.all_whole(after) }
    proved require if promises.all_exist(before) { promises.all_exist(after) }
    proved require if promises.all_staffed(before, time.date(tx.now)) {
      promises.all_staffed(after, time.date(tx.now))
    }

    proved require if promises.obeys_freezes(before, time.date(tx.now)) {
      promises.obeys_freezes(after, time.date(tx.now))
    }
  }
}

pub fn State.computer(self, name: Name) -> Computer {
  @computers.get(name) else fail no_such("computer", name)
}

// For a name that came from the State itself, and not from a request.
pub fn State.known_computer(self, name: Name) -> Computer {
  proved require if promises.all_exist(self) { @computers.row(name) is not none }

  @computers.get(name) else panic("groups and waves only have computers that exist")
}

pub fn State.finding(self, need: Need) -> Finding { @findings.get(need) else :untested }

pub fn State.group(self, name: Name) -> Group { @groups.get(name) else fail no_such("group", name) }

pub fn State.counter(self, name: Name) -> Counter {
  @counters.get(name) else fail no_such("counter", name)
}

pub fn State.freeze(self, name: Name) -> Freeze {
  @freezes.get(name) else fail no_such("freeze", name)
}

pub fn State.groups_of(self, computer: Name) -> List<Name> {
  claim every name: Name {
    result.has(name) == (@groups.row(name) is some(group) and group.members.has(computer))
  }

  @groups.all_with_key(it => it.member, computer).keys()
}

pub fn State.counter_of(self, computer: Name) -> Name? {
  @counters.all_with_key(it => it.desk, computer).keys().first()
}

pub fn State.freezes_naming(self, computer: Name) -> List<Name> {
  claim every name: Name {
    result.has(name) == (@freezes.row(name) is some(freeze) and freeze.computers.has(computer))
  }

  @freezes.all_with_key(it => it.computer, computer).keys()
}

pub fn State.office_wide_freezes(self) -> List<Name> {
  claim every name: Name {
    result.has(name) == (@freezes.row(name) is some(freeze) and freeze.computers.size == 0)
  }

  @freezes.all().keys().filter(name => @freezes.read(name, it => it.computers.size) == 0)
}

// For a name that came from the State itself. Unlike `freeze`, it doesn't copy the computers.
pub fn State.period_of(self, freeze: Name) -> Period {
  claim @freezes.row(freeze) is some(it) and result == it.period

  @freezes.read(freeze, it => it.period) else panic("only a recorded freeze is looked up")
}

pub fn State.booked_in(self, week: Week) -> List<Name> {
  claim promises.is_wave_of(self, week, result)

  @bookings.all_with_key(it => it.week, week).keys()
}

// The computers whose weeks begin on the days that are numbered `start..end`.
pub fn State.booked_between(self, start: Int, end: Int) -> List<Name> {
  claim every name: Name {
    if @bookings.row(name) is some(week) and start <= week.day_number() < end { result.has(name) }
  }

  @bookings.all_by(it => it.day).from(start).before(end).keys()
}

pub fn State.check_exists(self, computer: Name) {
  if not @computers.has(computer) { fail no_such("computer", computer) }
}

pub fn State.check_unbooked(self, computer: Name) {
  if @bookings.get(computer) is some(week) {
    fail Rejection(:booked, "{computer} is in the wave of {week}")
  }
}

fn no_such(kind: Str, name: Name) -> Rejection { Rejection(:missing, "no {kind} {name}") }
