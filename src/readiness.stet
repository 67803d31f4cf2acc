// Works out what could migrate, given the findings and a session's assumed fixes.
import ./clusters { Cluster }
import ./names { Need }
import ./state { State }

// Why a cluster is ready: by the findings alone, or only with some assumed fix.
pub type Basis = tested | assumed

pub data Ready { cluster: Cluster, basis: Basis }

pub fn ready_clusters(state: State, assumed: Set<Need>) -> List<Ready> {
  clusters.waiting(state).filter_map(cluster => {
    unmet = unmet_needs(state, cluster)
    if not assumed.has_all(unmet) { return none }
    Ready { cluster, basis: if unmet.is_empty() { :tested } else { :assumed } }
  })
}

// The cluster's needs that haven't been found compatible.
fn unmet_needs(state: State, cluster: Cluster) -> Set<Need> {
  var unmet = Set<Need>()
  for name in cluster.computers {
    computer = state.computers.get(name) else panic("a group only has computers that exist")
    for need in computer.needs {
      if state.finding(need) is not :compatible { unmet.add(need) }
    }
  }

  unmet
}
