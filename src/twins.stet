// Finds which servers could be which systems' twins, if the standby site is an exact copy apart
// from unused systems at either site. Those depend on nothing, and nothing depends on them.
import graph
import ./effort { Effort }
import ./outline { Outline }
import ./pool { number_alike }
import ./sketch { waits_of }

// A system and a server are of one kind if they have the same role and size, and so have the things
// that they depend on and that depend on them, and so on outward.
pub data Kinds { of_servers: List<Int>, of_systems: List<Int> }

// Returns none unless each system and server that's in use can have a twin of its kind.
pub fn Kinds.of(outline: Outline, edit effort: Effort) -> Kinds? {
  count = outline.servers.size

  // The servers are numbered first, and then the systems.
  dependencies = graph.Graph.of_lists(
    outline.servers.map(server => server.depends_on) + List.filled_by(
      outline.systems.size,
      system => waits_of(outline, system).map(wait => count + wait.system),
    )
  )

  dependents = dependencies.reversed()
  var is_used = List.filled_by(dependencies.node_count, node => {
    not dependencies.successors(node).is_empty() or not dependents.successors(node).is_empty()
  })

  for _, waits in outline.services {
    for wait in (waits else []) { is_used[count + wait.system] = true }
  }

  var kinds = number_alike(
    outline.servers.map(server => (server.role, server.size))
      + outline.systems.map(system => (system.role, system.needs))
  )

  while has_enough_twins(kinds[..count], is_used[..count], kinds[count..])
      and has_enough_twins(kinds[count..], is_used[count..], kinds[..count]) {
    effort.spend(300 * kinds.size + 40 * dependencies.targets.size)
    finer = number_alike(List.filled_by(kinds.size, node => {
      below = dependencies.successors(node).map(other => kinds[other])
      above = dependents.successors(node).map(other => kinds[other])
      (kinds[node], below.sorted(), above.sorted())
    }))

    if finer == kinds {
      return Kinds { of_servers: kinds[..count], of_systems: kinds[count..] }
    }

    kinds = finer
  }

  none
}

// Whether the other site has as many of each kind as this one uses.
fn has_enough_twins(kinds: [Int], is_used: [Bool], other_kinds: [Int]) -> Bool {
  var surplus = List.filled(kinds.size + other_kinds.size, 0)
  for kind in other_kinds { surplus[kind] += 1 }
  for at, kind in kinds {
    if is_used[at] { surplus[kind] -= 1 }
  }

  surplus.all(count => count >= 0)
}
