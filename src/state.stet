// The saved data, which all sessions share.
import server/saved_state
import server/store
import ./names { Name, Need }
import ./rejection { Rejection }

pub data Computer { needs: List<Need> }

pub data State { computers: store.Table<Name, Computer> = store.Table() }

pub State is store.Tables

pub const database = saved_state.Database<State>.new()

pub State is saved_state.Stored {
  fn rules(_before: State, _after: State, edit _tx: saved_state.Tx) {}
}

pub fn State.computer(self, name: Name) -> Computer {
  @computers.get(name) else fail Rejection(:missing, "no computer {name}")
}
