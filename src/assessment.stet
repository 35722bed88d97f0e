// Traces each gap at the standby site to the services that it blocks.
import ./faults { Fault }
import ./pairing { Pairing }
import ./schedule { Schedule, is_ready_by }
import ./sites { Part, ServerId, ServiceId, Sites }
import ./tracing { Tracer, relies_on }

// `blocked` has the most critical services first.
pub data Gap { part: Part, faults: List<Fault>, blocked: List<ServiceId> }

// `gaps` has the one that blocks the most critical services first.
pub data Assessment { schedule: Schedule, gaps: List<Gap> }

// Whether a gap lists every service that relies on its part, and no other.
pub spec fn Gap.is_traced(self, sites: Sites, pairing: Pairing) -> Bool {
  every id: ServiceId {
    @blocked.has(id)
      == (Int(id) < sites.services.size and relies_on(sites, pairing, :service(id), @part))
  }
}

pub spec fn reports_strays(sites: Sites, server: ServerId, gap: Gap) -> Bool {
  gap.part == :server(server)
    and every stray in sites.strays_of(server) { gap.faults.has(:stray(stray)) }
}

pub fn Assessment.new(sites: Sites, pairing: Pairing) -> Assessment {
  claim every part, time in result.schedule.ready_after {
    is_ready_by(sites, pairing, result.schedule.ready_after, part, time)
  }

  claim every server: ServerId {
    if sites.has(:server(server)) and not sites.strays_of(server).is_empty() {
      any gap in result.gaps { reports_strays(sites, server, gap) }
    }
  }

  claim every gap in result.gaps { gap.is_traced(sites, pairing) }

  schedule = Schedule.new(sites, pairing)
  var gaps = find_gaps(sites, proof_only(pairing), schedule)
  prove every server: ServerId {
    if sites.has(:server(server)) and not sites.strays_of(server).is_empty() {
      schedule.steps[:server(server)].faults.has(:stray(sites.strays_of(server)[0]))
        and any gap in gaps { reports_strays(sites, server, gap) and not gap.is_harmless() }
    }
  }

  gaps.retain(gap => not gap.is_harmless())
  gaps.sort_with((one, other) => blocks_more(sites, one, other))
  Assessment { schedule, gaps }
}

fn find_gaps(sites: Sites, pairing: ProofOnly<Pairing>, schedule: Schedule) -> List<Gap> {
  proved require schedule.has_steps_for(sites, pairing)
  claim every part, step in schedule.steps {
    step.faults.is_empty() or any gap in result { gap.part == part and gap.faults == step.faults }
  }

  claim every gap in result { gap.is_traced(sites, pairing) }

  services = sites.services_by_tier()
  tracer = Tracer.new(proof_only(sites), pairing, schedule)
  var gaps = List<Gap>()
  for part, step in schedule.steps {
    invariant every gap in gaps { gap.is_traced(sites, pairing) }

    if step.faults.is_empty() { continue }
    gaps.push(Gap { part, faults: step.faults, blocked: among(services, tracer.relying_on(part)) })
  }

  // Whatever needs one member of a circle needs them all, so any of them can stand for it.
  for members in schedule.circles {
    invariant every gap in gaps { gap.is_traced(sites, pairing) }

    affected = tracer.relying_on(members[0])
    gaps.push(Gap {
      part: members[0],
      faults: [:circle(members)],
      blocked: among(services, affected),
    })
  }

  gaps
}

fn among(services: [ServiceId], parts: Set<Part>) -> List<ServiceId> {
  claim every id: ServiceId {
    result.has(id) == (services.has(id) and parts.has(:service(id)))
  }

  services.filter(id => parts.has(:service(id)))
}

// An old spare server is no gap unless something needs it.
fn Gap.is_harmless(self) -> Bool {
  @blocked.is_empty() and @faults.all(fault => fault is :outdated)
}

// One service of a tier outweighs any number from the tiers after it.
fn blocks_more(sites: Sites, one: Gap, other: Gap) -> Bool {
  for at, service in one.blocked {
    rival = other.blocked.get(at) else return true
    tier = sites.services[service].tier
    rival_tier = sites.services[rival].tier
    if tier != rival_tier { return tier < rival_tier }
  }

  false
}

pub fn Gap.points_to_production(self) -> Bool {
  claim result == any fault in @faults { fault is :stray(:production(_, _)) }

  @faults.any(fault => fault is :stray(:production(_, _)))
}

// Whether every service could start in time, and no gap is a production address.
pub spec fn Assessment.has_no_trouble(self, sites: Sites) -> Bool {
  every id: ServiceId {
    Int(id) >= sites.services.size or @schedule.is_on_time(sites, id)
  }
    and every gap in @gaps {
      every fault in gap.faults { fault is not :stray(:production(_, _)) }
    }
}

pub fn Assessment.is_all_clear(self, sites: Sites) -> Bool {
  claim result == @has_no_trouble(sites)

  sites.services_by_tier().all(id => @schedule.status(sites, id) == :ready)
    and not @gaps.any(gap => gap.points_to_production())
}
