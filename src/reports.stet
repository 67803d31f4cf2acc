// Words the replies to queries.
import ./names { Name }
import ./protocol { Query }
import ./state { State }

pub fn answer(state: State, query: Query) -> Text {
  match query {
    :computer(name) => show_computer(state, name)
  }
}

fn show_computer(state: State, name: Name) -> Text {
  "OK needs={state.computer(name).needs.sorted().join(",")}"
}
