// Finds which servers could be which systems' twins, if the standby site is an exact copy.
import graph
import ./effort { Effort }
import ./outline { Outline }
import ./pool { number_alike }
import ./sketch { waits_of }

// A system and a server are of one kind if they have the same role and size, and so have the things
// that they depend on and that depend on them, and so on outward.
pub data Kinds { of_servers: List<Int>, of_systems: List<Int> }

// Returns none unless each kind has as many servers as systems.
pub fn Kinds.of(outline: Outline, edit effort: Effort) -> Kinds? {
  count = outline.servers.size
  if outline.systems.size != count { return none }

  // The servers are numbered first, and then the systems.
  dependencies = graph.Graph.of_lists(
    outline.servers.map(server => server.depends_on)
      + List.filled_by(count, system => waits_of(outline, system).map(wait => count + wait.system))
  )

  dependents = dependencies.reversed()
  var kinds = number_alike(
    outline.servers.map(server => (server.role, server.size))
      + outline.systems.map(system => (system.role, system.needs))
  )

  while kinds[..count].sorted() == kinds[count..].sorted() {
    effort.spend(300 * kinds.size + 40 * dependencies.targets.size)
    finer = number_alike(List.filled_by(kinds.size, node => {
      below = dependencies.successors(node).map(other => kinds[other])
      above = dependents.successors(node).map(other => kinds[other])
      (kinds[node], below.sorted(), above.sorted())
    }))

    if finer == kinds {
      return Kinds { of_servers: kinds[..count], of_systems: kinds[count..] }
    }

    kinds = finer
  }

  none
}
