// Works out what could migrate, given the findings and a session's assumed fixes.
import ./clusters { Cluster }
import ./names { Need }
import ./state { State }
import ./promises

// Why a cluster is ready: by the findings alone, or only with some assumed fix.
pub type Basis = tested | assumed

pub data Ready { cluster: Cluster, basis: Basis }

pub fn ready_clusters(state: State, assumed: Set<Need>) -> List<Ready> {
  clusters.waiting(state).filter_map(cluster => {
    Ready { cluster, basis: try basis_of(state, cluster, assumed) }
  })
}

// Returns none if the cluster isn't ready, even with the assumed fixes.
pub fn basis_of(state: State, cluster: Cluster, assumed: Set<Need>) -> Basis? {
  proved require if promises.all_exist(state) { promises.exist(state, cluster.computers) }

  unmet = unmet_needs(state, cluster)
  if not assumed.has_all(unmet) { return none }
  if unmet.is_empty() { :tested } else { :assumed }
}

// A need that's neither compatible nor assumed to be fixed. It holds back every computer of a
// cluster that has it, and holds them back alone if the cluster has no other blocker.
pub data Blocker { need: Need, held_alone: Int = 0, held: Int = 0 }

// The blocker whose fix would free the most computers comes first.
pub fn ranked_blockers(state: State, assumed: Set<Need>) -> List<Blocker> {
  var blockers = Map<Need, Blocker>()
  for cluster in clusters.waiting(state) {
    remaining = unmet_needs(state, cluster).difference(assumed)
    for need in remaining {
      edit blocker = blockers.get_or_insert_by(need, () => Blocker { need })
      blocker.held += cluster.computers.size
      if remaining.size == 1 { blocker.held_alone += cluster.computers.size }
    }
  }

  blockers.values().sorted_by(it => (-it.held_alone, -it.held, it.need[..]))
}

// The cluster's needs that haven't been found compatible.
fn unmet_needs(state: State, cluster: Cluster) -> Set<Need> {
  proved require if promises.all_exist(state) { promises.exist(state, cluster.computers) }

  var unmet = Set<Need>()
  for name in cluster.computers {
    for need in state.known_computer(name).needs {
      if state.finding(need) is not :compatible { unmet.add(need) }
    }
  }

  unmet
}
