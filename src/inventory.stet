// Edits to the inventory. Each runs on a draft of the State, which is discarded if it fails.
import ./limits
import ./names { Name, Need }
import ./rejection { check_limit }
import ./state { Computer, Finding, State }

// An edit replaces whatever was recorded under its name, so it's safe to send one again.
pub type Edit = computer(name: Name, needs: List<Need>) | finding(need: Need, finding: Finding)

pub fn apply(edit state: State, change: Edit) {
  match change {
    :computer(name, needs) => put_computer(edit state, name, needs)
    :finding(need, finding) => put_finding(edit state, need, finding)
  }
}

fn put_computer(edit state: State, name: Name, needs: [Need]) {
  check_limit(needs.size, limits.max_needs_per_computer, "needs for a computer")
  if state.computers.get(name) is some(previous) { count_needs(edit state, previous.needs, -1) }
  count_needs(edit state, needs, 1)
  check_limit(state.need_counts.size(), limits.max_needs, "different needs")

  state.computers.put(name, Computer { needs })
  check_limit(state.computers.size(), limits.max_computers, "computers")
}

fn count_needs(edit state: State, needs: [Need], change: Int) {
  for need in needs {
    count = (state.need_counts.get(need) else 0) + change
    if count == 0 { state.need_counts.remove(need) } else { state.need_counts.put(need, count) }
  }
}

fn put_finding(edit state: State, need: Need, finding: Finding) {
  if finding is :untested { return state.findings.remove(need) }
  state.findings.put(need, finding)
  check_limit(state.findings.size(), limits.max_needs, "findings")
}
