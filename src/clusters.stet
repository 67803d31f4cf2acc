// Works out which computers have to move together.
import ./names { Name }
import ./promises
import ./state { State }

// The unit that migrates: a group, along with every group that it overlaps, directly or through
// others. A computer that's in no group is a cluster by itself.
pub data Cluster { computers: List<Name>, groups: List<Name> }

// Returns the clusters that are in no wave yet, in the order of their first computers' names.
pub fn waiting(state: State) -> List<Cluster> {
  claim if promises.all_exist(state) {
    every cluster in result { promises.exist(state, cluster.computers) }
  }

  var clusters = List<Cluster>(), seen = Set<Name>()
  for computer in state.computers.all().keys() {
    if seen.has(computer) or state.bookings.has(computer) { continue }
    cluster = cluster_of(state, computer)
    seen.extend(cluster.computers)
    clusters.push(cluster)
  }

  clusters
}

pub fn cluster_of(state: State, computer: Name) -> Cluster {
  spec is_known = promises.all_exist(state) and state.computers.row(computer) is not none
  claim if is_known { promises.exist(state, result.computers) }

  var to_visit: List<Name> = [computer]
  var computers = Set.of(to_visit), groups = Set<Name>()
  while to_visit.pop() is some(next) {
    invariant if is_known {
      every it in computers { state.computers.row(it) is not none }
    }

    for name in state.groups_of(next) {
      invariant if is_known {
        every it in computers { state.computers.row(it) is not none }
      }

      if not groups.add(name) { continue }
      group = state.groups.get(name) else panic("an index only has rows that exist")
      for member in group.members {
        invariant if is_known {
          every it in computers { state.computers.row(it) is not none }
        }

        if computers.add(member) { to_visit.push(member) }
      }
    }
  }

  Cluster { computers: computers.keys().sorted(), groups: groups.keys().sorted() }
}
