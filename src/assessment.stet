// Traces each gap at the standby site to the services that it blocks.
import graph
import ./faults { Fault }
import ./pairing { Pairing }
import ./schedule { Schedule, Step, is_ready_by, needs }
import ./sites { Part, ServerId, ServiceId, Sites }

part proofs/assessment

// `blocked` has the most critical services first.
pub data Gap { part: Part, faults: List<Fault>, blocked: List<ServiceId> }

// `gaps` has the one that blocks the most critical services first.
pub data Assessment { schedule: Schedule, gaps: List<Gap> }

// Whether each part in the chain needs the next.
pub spec fn is_chain(sites: Sites, pairing: Pairing, chain: [Part]) -> Bool {
  chain.size > 0 and every at in 1..chain.size { needs(sites, pairing, chain[at - 1], chain[at]) }
}

// Whether `listed` has every service that needs `part`, however indirectly.
pub spec fn lists_dependents(
  sites: Sites,
  pairing: Pairing,
  part: Part,
  listed: [ServiceId],
) -> Bool {
  every chain: List<Part> {
    if is_chain(sites, pairing, chain) and chain.last() == part and chain[0] is :service(id) {
      Int(id) >= sites.services.size or listed.has(id)
    }
  }
}

pub spec fn reports_strays(sites: Sites, server: ServerId, gap: Gap) -> Bool {
  gap.part == :server(server)
    and every stray in sites.strays_of(server) { gap.faults.has(:stray(stray)) }
}

pub fn Assessment.new(sites: Sites, pairing: Pairing) -> Assessment {
  claim every part, time in result.schedule.ready_after {
    is_ready_by(sites, pairing, result.schedule.ready_after, part, time)
  }

  claim every server: ServerId {
    if sites.has(:server(server)) and not sites.strays_of(server).is_empty() {
      any gap in result.gaps { reports_strays(sites, server, gap) }
    }
  }

  claim every gap in result.gaps { lists_dependents(sites, pairing, gap.part, gap.blocked) }

  schedule = Schedule.new(sites, pairing)
  var gaps = find_gaps(schedule, sites.services_by_tier())
  prove every server: ServerId {
    if sites.has(:server(server)) and not sites.strays_of(server).is_empty() {
      schedule.steps[:server(server)].faults.has(:stray(sites.strays_of(server)[0]))
        and any gap in gaps { reports_strays(sites, server, gap) and not gap.is_harmless() }
    }
  }

  prove every gap in gaps { lists_dependents(sites, pairing, gap.part, gap.blocked) } by {
    prove every chain: List<Part> {
      if is_chain(sites, pairing, chain) { waits_along(schedule.steps, chain) }
    }
  }

  gaps.retain(gap => not gap.is_harmless())
  gaps.sort_with((one, other) => blocks_more(sites, one, other))
  Assessment { schedule, gaps }
}

fn find_gaps(schedule: Schedule, services: [ServiceId]) -> List<Gap> {
  claim every part, step in schedule.steps {
    step.faults.is_empty() or any gap in result { gap.part == part and gap.faults == step.faults }
  }

  claim every gap in result { is_traced(schedule.steps, services, gap) }

  dependents = dependents_in(schedule.steps)
  var gaps = List<Gap>()
  for part, step in schedule.steps {
    invariant every gap in gaps { is_traced(schedule.steps, services, gap) }

    if step.faults.is_empty() { continue }
    gaps.push(Gap.traced(part, step.faults, dependents, services))
  }

  // Whatever needs one member of a circle needs them all, so any of them can stand for it.
  for members in schedule.circles {
    invariant every gap in gaps { is_traced(schedule.steps, services, gap) }

    gaps.push(Gap.traced(members[0], [:circle(members)], dependents, services))
  }

  gaps
}

// The parts that wait directly for each part.
type Dependents = Map<Part, List<Part>>

fn dependents_in(steps: Map<Part, Step>) -> Dependents {
  claim every part, step in steps {
    every needed in step.waits_for { is_dependent(result, part, needed) }
  }

  var dependents: Dependents = Map()
  for part, step in steps {
    for needed in step.waits_for { dependents.get_or_insert(needed, []).push(part) }
  }

  dependents
}

fn Gap.traced(part: Part, faults: [Fault], dependents: Dependents, services: [ServiceId]) -> Gap {
  claim result.part == part and result.faults == faults
  claim every chain: List<Part> {
    if runs_through(dependents, chain) and chain.last() == part and chain[0] is :service(id) {
      not services.has(id) or result.blocked.has(id)
    }
  }

  affected = graph.reachable([part], needed => dependents.get(needed) else [])
  prove every chain: List<Part> {
    if runs_through(dependents, chain) and chain.last() == part { affected.has(chain[0]) }
  } by {
    reaches_back(dependents, affected, chain, 0)
  }

  Gap { part, faults, blocked: services.filter(id => affected.has(:service(id))) }
}

// An old spare server is no gap unless something needs it.
fn Gap.is_harmless(self) -> Bool {
  @blocked.is_empty() and @faults.all(fault => fault is :outdated)
}

// One service of a tier outweighs any number from the tiers after it.
fn blocks_more(sites: Sites, one: Gap, other: Gap) -> Bool {
  for at, service in one.blocked {
    rival = other.blocked.get(at) else return true
    tier = sites.services[service].tier
    rival_tier = sites.services[rival].tier
    if tier != rival_tier { return tier < rival_tier }
  }

  false
}

pub fn Gap.points_to_production(self) -> Bool {
  claim result == any fault in @faults { fault is :stray(:production(_, _)) }

  @faults.any(fault => fault is :stray(:production(_, _)))
}

// Whether every service could start in time, and no gap is a production address.
pub spec fn Assessment.has_no_trouble(self, sites: Sites) -> Bool {
  every id: ServiceId {
    Int(id) >= sites.services.size or @schedule.is_on_time(sites, id)
  }
    and every gap in @gaps {
      every fault in gap.faults { fault is not :stray(:production(_, _)) }
    }
}

pub fn Assessment.is_all_clear(self, sites: Sites) -> Bool {
  claim result == @has_no_trouble(sites)

  sites.services_by_tier().all(id => @schedule.status(sites, id) == :ready)
    and not @gaps.any(gap => gap.points_to_production())
}
