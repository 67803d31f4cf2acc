// The saved data, which all sessions share.
import server/saved_state
import server/store
import ./names { Name, Need }
import ./rejection { Rejection }

pub data Computer { needs: List<Need> }

// What testing an application or a peripheral on the new system has shown.
pub type Finding = untested | incompatible | compatible

pub data State {
  computers: store.Table<Name, Computer> = store.Table(),
  // How many computers have each need. One that no computer has is left out.
  need_counts: store.Table<Need, Int> = store.Table(),
  // An untested need is left out.
  findings: store.Table<Need, Finding> = store.Table(),
}

pub State is store.Tables

pub const database = saved_state.Database<State>.new()

pub State is saved_state.Stored {
  fn rules(_before: State, _after: State, edit _tx: saved_state.Tx) {}
}

pub fn State.computer(self, name: Name) -> Computer {
  @computers.get(name) else fail Rejection(:missing, "no computer {name}")
}

pub fn State.finding(self, need: Need) -> Finding { @findings.get(need) else :untested }
