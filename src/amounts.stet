// Capacities and needs as plain lists, which are quicker to compare than the inventories' maps.
import ./inventory { Capacity, Role }
import ./sites { Sites }

// An amount of each of a role's resources.
pub type Amounts = List<Int>

// The resources that any of a role's systems needs.
pub fn resources_of(sites: Sites, role: Role) -> List<Text> {
  systems = sites.systems_by_role.get(role) else []
  Set.of(systems.flat_map(id => sites.systems[id].capacity.keys())).keys()
}

pub fn of(capacity: Capacity, resources: [Text]) -> Amounts {
  resources.map(resource => Int(capacity.get(resource) else 0))
}

pub fn is_within(needs: Amounts, size: Amounts) -> Bool {
  every resource in 0..needs.size { needs[resource] <= size[resource] }
}

// Lessens what's lacking by what a server has.
pub fn take_off(edit lacking: Amounts, size: Amounts) {
  for resource, amount in size { lacking[resource] = max(lacking[resource] - amount, 0) }
}

// How much of each need a server meets, from 0 to 1, added up.
pub fn share_met(needs: Amounts, size: Amounts) -> F64 {
  var share = 0.0
  for resource, need in needs {
    if need > 0 { share += F64(min(size[resource], need)) / F64(need) }
  }

  share
}

// The positions of a group's members, less any that the others make needless. A group that needs
// nothing still needs one server. The reserved members come first, and always stay.
pub fn needed_members(needs: Amounts, sizes: [Amounts], reserved_count: Int = 0) -> List<Int> {
  var surplus = List.filled_by(needs.size, at => sizes.sum(size => i128(size[at])) - needs[at])
  var kept = List<Int>()
  for member, size in reverse sizes {
    is_needed = any at in 0..needs.size { size[at] > max(surplus[at], 0) }
    if is_needed or member < reserved_count or (member == 0 and kept.is_empty()) {
      kept.push(member)
    } else {
      for at, amount in size { surplus[at] -= amount }
    }
  }

  kept.reversed()
}
