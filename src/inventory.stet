// Edits to the inventory. Each runs on a draft of the State, which is discarded if it fails.
import ./limits
import ./names { Name, Need }
import ./rejection { check_limit }
import ./state { Computer, State }

// An edit replaces whatever was recorded under its name, so it's safe to send one again.
pub type Edit = computer(name: Name, needs: List<Need>)

pub fn apply(edit state: State, change: Edit) {
  match change {
    :computer(name, needs) => put_computer(edit state, name, needs)
  }
}

fn put_computer(edit state: State, name: Name, needs: [Need]) {
  check_limit(needs.size, limits.max_needs_per_computer, "needs for a computer")
  state.computers.put(name, Computer { needs })
  check_limit(state.computers.size(), limits.max_computers, "computers")
}
