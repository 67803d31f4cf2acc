// Works out which computers have to move together.
import ./names { Name }
import ./promises
import ./state { State }

// The unit that migrates: a group, along with every group that it overlaps, directly or through
// others. A computer that's in no group is a cluster by itself.
pub data Cluster { computers: List<Name>, groups: List<Name> }

// Returns the clusters that are in no wave yet, in the order of their first computers' names.
pub fn waiting(state: State) -> List<Cluster> {
  claim if promises.all_exist(state) {
    every cluster in result { promises.exist(state, cluster.computers) }
  }

  claim every cluster in result { promises.divides_no_group(state, cluster.computers) }
  claim every name: Name {
    if promises.is_waiting(state, name) { promises.is_clustered(result, name) }
  }

  var clusters = List<Cluster>(), seen = Set<Name>()
  computers = state.computers.all().keys()
  for done, computer in computers {
    invariant every it in seen { promises.is_clustered(clusters, it) }
    invariant every it in computers[..done] { seen.has(it) or state.bookings.row(it) is not none }

    if seen.has(computer) or state.bookings.has(computer) { continue }
    cluster = cluster_of(state, computer)
    seen.extend(cluster.computers)
    clusters.push(cluster)
  }

  clusters
}

pub fn cluster_of(state: State, computer: Name) -> Cluster {
  claim promises.is_cluster_of(state, computer, result.computers)
  claim if promises.all_exist(state) and state.computers.row(computer) is not none {
    promises.exist(state, result.computers)
  }

  var to_visit: List<Name> = [computer]
  var computers = Set.of(to_visit), groups = Set<Name>()
  while to_visit.pop() is some(next) {
    invariant is_on_track(state, computer, computers, to_visit)
    invariant every it in groups { has_members_of(state, computers, it) }
    invariant every it in computers { to_visit.has(it) or has_groups_of(state, groups, it) }

    names = state.groups_of(next)
    for done, name in names {
      invariant is_on_track(state, computer, computers, to_visit)
      invariant every it in groups { has_members_of(state, computers, it) }
      invariant every it in computers {
        it == next or to_visit.has(it) or has_groups_of(state, groups, it)
      }

      invariant every it in names[..done] { groups.has(it) }

      if not groups.add(name) { continue }
      group = state.groups.get(name) else panic("an index only has rows that exist")
      prove every it in group.members { belongs(state, computer, it) }
      add_new(edit computers, edit to_visit, group.members)
    }
  }

  in_order = computers.keys().sorted()
  prove every it: Name { in_order.has(it) == computers.has(it) }
  prove promises.divides_no_group(state, in_order)
  Cluster { computers: in_order, groups: groups.keys().sorted() }
}

fn add_new(edit found: Set<Name>, edit to_visit: List<Name>, members: [Name]) {
  claim every it: Name { found.has(it) == ((old found).has(it) or members.has(it)) }
  claim every it: Name {
    to_visit.has(it) == ((old to_visit).has(it) or (members.has(it) and not (old found).has(it)))
  }

  for member in members {
    if found.add(member) { to_visit.push(member) }
  }
}

// So one search serves for every computer that it finds.
pub proof fn is_shared_by_its_members(
  state: State,
  computer: Name,
  cluster: List<Name>,
  member: Name,
) {
  require promises.is_cluster_of(state, computer, cluster) and cluster.has(member)
  claim promises.is_cluster_of(state, member, cluster)

  prove every moved: List<Name> {
    if moved.has(member) and promises.divides_no_group(state, moved) { moved.has(computer) }
  } by {
    moves_with_member(state, computer, cluster, member, moved)
  }
}

// If `member` could move without `computer`, the rest of the cluster could move without `member`.
proof fn moves_with_member(
  state: State,
  computer: Name,
  cluster: List<Name>,
  member: Name,
  moved: List<Name>,
) {
  require promises.is_cluster_of(state, computer, cluster) and cluster.has(member)
  require moved.has(member) and promises.divides_no_group(state, moved)
  claim moved.has(computer)

  rest: List<Name> = cluster.filter(it => not moved.has(it))
  prove every it: Name { rest.has(it) == (cluster.has(it) and not moved.has(it)) }
}

// ## The search's invariants

spec fn is_on_track(state: State, start: Name, found: Set<Name>, to_visit: [Name]) -> Bool {
  found.has(start)
    and (every it in to_visit { found.has(it) })
    and every it in found { belongs(state, start, it) }
}

spec fn belongs(state: State, start: Name, computer: Name) -> Bool {
  promises.must_move_with(state, start, computer)
    and if promises.all_exist(state) and computer != start {
      state.computers.row(computer) is not none
    }
}

spec fn has_members_of(state: State, computers: Set<Name>, name: Name) -> Bool {
  state.groups.row(name) is some(group) and every it in group.members { computers.has(it) }
}

spec fn has_groups_of(state: State, groups: Set<Name>, computer: Name) -> Bool {
  every name: Name {
    if state.groups.row(name) is some(group) and group.members.has(computer) { groups.has(name) }
  }
}
