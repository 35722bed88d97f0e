// What room a system's group has for free servers. Its reserved ones come first, and always stay.
import ./amounts { Amounts }
import ./faults
import ./pool { Request }
import ./sites { ServerId, Sites, SystemId }

// What a system's reserved servers leave it needing, and how many free ones may join them.
pub data Vacancy { needs: Amounts, places: Int }

pub fn Vacancy.of(sites: Sites, id: SystemId, resources: [Text]) -> Vacancy {
  system = sites.systems[id]
  reserved = sites.reserved.counterparts(id)
  var needs = amounts.of(system.capacity, resources)
  for server in reserved {
    amounts.take_off(edit needs, amounts.of(sites.servers[server].capacity, resources))
  }

  Vacancy {
    needs,
    places: if is_covered(sites, id) { 0 } else { system.max_servers - reserved.size },
  }
}

pub fn Vacancy.request(self, take options: List<Int>) -> Request {
  Request { needs: @needs, max_servers: @places, options }
}

// Whether a system's reserved servers are large enough, so that a free one would be padding.
pub fn is_covered(sites: Sites, id: SystemId) -> Bool {
  reserved = sites.reserved.counterparts(id)
  not reserved.is_empty()
    and sites.systems[id].capacity.all(
      (resource, need) => faults.total(sites, reserved, resource) >= need
    )
}

// Whether a group has a needless member, after the system's reserved ones.
pub fn is_padded(sites: Sites, group: [ServerId], taker: SystemId) -> Bool {
  if group.size < 2 { return false }
  system = sites.systems[taker]
  reserved = sites.reserved.counterparts(taker)
  resources = system.capacity.keys()
  sizes = group.map(id => amounts.of(sites.servers[id].capacity, resources))
  amounts.needed_members(amounts.of(system.capacity, resources), sizes, reserved.size).size
    < group.size
}
