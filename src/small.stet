// Tries every pairing of a small site, for one that has fewer systems with a gap of their own.
import graph
import ./deadlines { is_up_by }
import ./faults
import ./groups { is_padded }
import ./pairing { Pairing }
import ./schedule { Schedule }
import ./sites { Part, ServerId, Sites, SystemId, systems_among }

// Of the pairings that set no service back and put no more systems in circles, returns the one with
// the fewest gaps, and then the fewest servers moved. It's none unless that saves a gap.
pub fn with_fewer_gaps(sites: Sites, pairing: Pairing) -> Pairing? {
  gaps = faults.count_short(sites, pairing)
  if gaps == 0 { return none }

  start = Schedule.new(sites, pairing)
  due = deadlines.of_systems(sites, start, kept: sites.reserved)
  parts = parts_that_affect_systems(sites)
  ranked = candidates(sites, gaps - 1).sorted_by(candidate => {
    (
      candidate.gaps,
      sites.server_ids().count(id => candidate.holders[Int(id)] != pairing.holders.get(id)),
    )
  })

  for candidate in ranked {
    other = Pairing.of_holders(sites, candidate.holders)
    schedule = Schedule.of_parts(sites, other, parts)
    if count_in_circles(schedule) > count_in_circles(start) { continue }
    if sites.system_ids().all(id => is_up_by(schedule, :system(id), due[Int(id)])) { return other }
  }

  none
}

// The systems and servers, and the services that a system waits for. Even a small site can have
// thousands of other services, which would slow each candidate's schedule.
fn parts_that_affect_systems(sites: Sites) -> List<Part> {
  starts = sites.dependencies.keys().filter(part => part is not :service(_))
  graph.reachable(starts, part => sites.dependencies[part]).keys()
}

fn count_in_circles(schedule: Schedule) -> Int {
  schedule.circles.sum(members => systems_among(members).size)
}

type Candidate { holders: List<SystemId?>, gaps: Int }

// Every pairing that counts, and has at most `max_gaps`.
fn candidates(sites: Sites, max_gaps: Int) -> List<Candidate> {
  var found: List<Candidate> = [Candidate { holders: sites.servers.map(_ => none), gaps: 0 }]
  for id: SystemId, system in sites.systems {
    earlier = replace(edit found, [])
    for group in possible_groups(sites, id) {
      added = if faults.falls_short(sites, group, system) { 1 } else { 0 }
      for candidate in earlier {
        if candidate.gaps + added > max_gaps { continue }
        if group.any(server => candidate.holders[Int(server)] is not none) { continue }
        var holders = copy candidate.holders
        for server in group { holders[Int(server)] = id }
        found.push(Candidate { holders, gaps: candidate.gaps + added })
      }
    }
  }

  found.filter(candidate => not candidate.leaves_one_out(sites))
}

// A system's reserved servers, with each set of free ones that may join them.
fn possible_groups(sites: Sites, id: SystemId) -> List<List<ServerId>> {
  system = sites.systems[id]
  var groups: List<List<ServerId>> = [copy sites.reserved.counterparts(id)]
  for server in (sites.free_by_role.get(system.role) else []) {
    groups.extend(groups.map(group => group + [server]))
  }

  groups.filter(group => group.size <= system.max_servers and not is_padded(sites, group, id))
}

// Whether a system has no counterpart, while a free server of its role is unpaired.
fn Candidate.leaves_one_out(self, sites: Sites) -> Bool {
  sites.system_ids().any(id => {
    free = sites.free_by_role.get(sites.systems[id].role) else return false
    not @holders.has(id) and free.any(server => @holders[Int(server)] is none)
  })
}
