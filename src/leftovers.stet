// Completes a pairing. A system that has no good counterpart gets the leftover servers that come
// nearest, so that the report can say what they lack.
import ./amounts { Amounts }
import ./faults
import ./groups { Vacancy }
import ./pairing { Pairing }
import ./sites { ServerId, Sites, SystemId }
import ./sketch { Holder }

// The pairing that has these holders, with the undecided servers handed out.
pub fn filled_in(sites: Sites, holders: [Holder], by_urgency: [SystemId]) -> Pairing {
  var pairing = Pairing.of_holders(sites, holders.map(holder => {
    if holder is :system(at) { SystemId.at(sites.systems, at) } else { none }
  }))

  spares = Set.of(sites.server_ids().filter(id => holders[Int(id)] == :spare))
  hand_out(sites, edit pairing, by_urgency, spares)
  pairing
}

// Gives the leftover servers, apart from `spares`, to the systems that have no free one yet.
pub fn hand_out(
  sites: Sites,
  edit pairing: Pairing,
  by_urgency: [SystemId],
  spares: Set<ServerId>,
) {
  waiting = by_urgency.filter(id => pairing.counterparts(id) == sites.reserved.counterparts(id))
  for role, systems in waiting.group_by(id => sites.systems[id].role) {
    servers = sites.free_by_role.get(role) else continue
    resources = amounts.resources_of(sites, role)
    keeps_a_spare = servers.any(server => spares.has(server))
    var free = servers.filter(server => not pairing.holders.has(server) and not spares.has(server))
    var without_any = systems.count(id => pairing.counterparts(id).is_empty())
    for id in systems {
      vacancy = Vacancy.of(sites, id, resources)
      if vacancy.places == 0 { continue }
      if pairing.counterparts(id).is_empty() { without_any -= 1 }

      // While a free server stays unpaired, every system of its role has to get one.
      held_back = if keeps_a_spare { without_any } else { 0 }
      places = min(vacancy.places, free.size - held_back)
      for server in nearest_group(sites, id, Vacancy { ..vacancy, places }, resources, free) {
        pairing.promise(server, id)
      }

      free.retain(server => not pairing.holders.has(server))
    }
  }
}

// The servers that come nearest to what a system needs. Size counts most, since a server that's
// fallen behind is likelier to be the intended one than a tiny one is.
fn nearest_group(
  sites: Sites,
  id: SystemId,
  vacancy: Vacancy,
  resources: [Text],
  servers: [ServerId],
) -> List<ServerId> {
  system = sites.systems[id]
  var free = copy servers, lacking = copy vacancy.needs
  var group = List<ServerId>(), sizes = List<Amounts>()
  while group.size < vacancy.places {
    nearest = free.find_min_by(server => {
      size = amounts.of(sites.servers[server].capacity, resources)
      (-amounts.share_met(lacking, size), not faults.suits(sites.servers[server], system))
    }) else break

    size = amounts.of(sites.servers[free[nearest]].capacity, resources)
    has_any = not group.is_empty() or not sites.reserved.counterparts(id).is_empty()
    if has_any and amounts.share_met(lacking, size) == 0.0 { break }
    amounts.take_off(edit lacking, size)
    group.push(free.remove(nearest))
    sizes.push(size)
  }

  amounts.needed_members(vacancy.needs, sizes).map(at => group[at])
}
