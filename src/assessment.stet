// Traces each gap at the standby site to the services that it blocks.
import graph
import ./faults { Fault, is_misplaced, show_misplacement }
import ./pairing { Pairing }
import ./reach { Deficit }
import ./schedule {
  Schedule, blocks_every_knot, blocks_only_for_cause, is_ready_by, is_sound, needs, starts_at_once,
}
import ./sites { Part, ServerId, ServiceId, Sites }
import ./tiers { Tiers, all_tiers, is_chosen }
import ./tracing { Tracer, relies_on }

part proofs/assessment

// `blocked` has the most critical services first.
pub data Gap { part: Part, faults: List<Fault>, blocked: List<ServiceId> }

// `gaps` has the one that blocks the most critical services first.
pub data Assessment { schedule: Schedule, gaps: List<Gap>, deficits: List<Deficit> }

// Whether a gap lists every service that relies on its part, and no other.
pub spec fn Gap.is_traced(self, sites: Sites, pairing: Pairing) -> Bool {
  every id: ServiceId {
    @blocked.has(id)
      == (Int(id) < sites.services.size and relies_on(sites, pairing, :service(id), @part))
  }
}

// Whether a gap's part has something wrong with it, or is truly in a circle.
pub spec fn Gap.is_real(self, sites: Sites, pairing: Pairing) -> Bool {
  (not @faults.is_empty() and sites.has(@part) and not is_sound(sites, pairing, @part))
    or (@faults is [:circle(_)] and any next: Part {
      needs(sites, pairing, @part, next) and relies_on(sites, pairing, next, @part)
    })
}

pub spec fn reports_strays(sites: Sites, server: ServerId, gap: Gap) -> Bool {
  gap.part == :server(server)
    and every stray in sites.strays_of(server) { gap.faults.has(:stray(stray)) }
}

pub spec fn reports_misplacement(sites: Sites, server: ServerId, gap: Gap) -> Bool {
  opaque
  gap.part == :server(server) and show_misplacement(gap.faults, sites, server)
}

pub fn Assessment.new(sites: Sites, pairing: Pairing) -> Assessment {
  claim every part, time in result.schedule.ready_after {
    is_ready_by(sites, pairing, result.schedule.ready_after, part, time)
  }

  claim every server: ServerId {
    if sites.has(:server(server)) and not sites.strays_of(server).is_empty() {
      any gap in result.gaps { reports_strays(sites, server, gap) }
    }
  }

  // An orphan or a wrong wire has a gap, even if it blocks nothing.
  claim every server: ServerId {
    if sites.has(:server(server)) and is_misplaced(sites, server) {
      any gap in result.gaps { reports_misplacement(sites, server, gap) }
    }
  }

  claim every gap in result.gaps { gap.is_traced(sites, pairing) }

  claim every gap in result.gaps { gap.is_real(sites, pairing) }

  // A service is blocked just when a gap lists it.
  claim every id: ServiceId {
    if sites.has(:service(id)) {
      result.schedule.ready_after.has(:service(id))
        == every gap in result.gaps { not gap.blocked.has(id) }
    }
  }

  // One gap doesn't hide another.
  claim every id: ServiceId {
    every part: Part {
      if sites.has(:service(id))
          and sites.has(part)
          and relies_on(sites, pairing, :service(id), part) {
        is_sound(sites, pairing, part) or any gap in result.gaps { gap.part == part }
      }
    }
  }

  // No time is longer than it need be.
  claim result.schedule.has_steps_for(sites, pairing)
  claim every part, time in result.schedule.ready_after {
    result.schedule.steps.get(part) is some(step)
      and starts_at_once(step, result.schedule.ready_after, time)
  }

  claim result.deficits.is_empty() == reach.is_enough(sites, pairing, result.schedule)

  schedule = Schedule.new(sites, pairing)
  if not schedule.check_order() {
    panic("only a circle keeps a part from following what it needs")
  }

  var gaps = find_gaps(sites, proof_only(pairing), schedule)
  prove every server: ServerId {
    if sites.has(:server(server)) and not sites.strays_of(server).is_empty() {
      schedule.steps[:server(server)].faults.has(:stray(sites.strays_of(server)[0]))
        and any gap in gaps { reports_strays(sites, server, gap) and not gap.is_harmless() }
    }
  }

  prove every server: ServerId {
    if sites.has(:server(server)) and is_misplaced(sites, server) {
      not schedule.steps[:server(server)].faults.is_empty() and any gap in gaps {
        reports_misplacement(sites, server, gap) and not gap.is_harmless()
      }
    }
  }

  prove every id: ServiceId {
    if sites.has(:service(id)) {
      schedule.ready_after.has(:service(id)) == every gap in gaps { not gap.blocked.has(id) }
    }
  } by {
    is_blocked_by_gaps(sites, pairing, schedule, gaps, :service(id))
  }

  prove every id: ServiceId {
    every part: Part {
      if sites.has(:service(id))
          and sites.has(part)
          and relies_on(sites, pairing, :service(id), part) {
        is_sound(sites, pairing, part)
          or any gap in gaps { gap.part == part and not gap.is_harmless() }
      }
    }
  } by {
    lists_at_each_fault(sites, pairing, schedule, gaps, id, part)
  }

  gaps.retain(gap => not gap.is_harmless())
  gaps.sort_with((one, other) => blocks_more(sites, one, other))
  deficits = reach.deficits(sites, pairing, schedule)
  Assessment { schedule, gaps, deficits }
}

fn find_gaps(sites: Sites, pairing: ProofOnly<Pairing>, schedule: Schedule) -> List<Gap> {
  proved require is_checked(sites, pairing, schedule)
  claim has_every_fault(schedule, result)
  claim every members in schedule.circles { has_circle(sites, pairing, result, members) }
  claim every gap in result { is_right(sites, pairing, schedule, gap) }

  services = sites.services_by_tier()
  tracer = Tracer.new(proof_only(sites), pairing, schedule)
  var gaps = List<Gap>()
  for part, step in schedule.steps {
    if step.faults.is_empty() { continue }
    gaps.push(Gap { part, faults: step.faults, blocked: among(services, tracer.relying_on(part)) })
  }

  // Whatever needs one member of a circle needs them all, so any of them can stand for it.
  for members in schedule.circles {
    part = members[0]
    affected = tracer.relying_on(part)
    if not members.all(member => affected.has(member)) { panic("a circle leads to each member") }
    gap = Gap { part, faults: [:circle(members)], blocked: among(services, affected) }
    prove gap.is_traced(sites, pairing)
    prove not schedule.ready_after.has(part)
    prove all_rely_on(sites, pairing, members, gap.part)
    gaps.push(gap)
  }

  gaps
}

fn among(services: [ServiceId], parts: Set<Part>) -> List<ServiceId> {
  claim every id: ServiceId {
    result.has(id) == (services.has(id) and parts.has(:service(id)))
  }

  services.filter(id => parts.has(:service(id)))
}

// An old spare server is no gap unless something needs it.
fn Gap.is_harmless(self) -> Bool {
  @blocked.is_empty() and @faults.all(fault => fault is :outdated)
}

// One service of a tier outweighs any number from the tiers after it.
fn blocks_more(sites: Sites, one: Gap, other: Gap) -> Bool {
  for at, service in one.blocked {
    other_service = other.blocked.get(at) else return true
    tier = sites.services[service].tier
    other_tier = sites.services[other_service].tier
    if tier != other_tier { return tier < other_tier }
  }

  false
}

pub fn Gap.points_to_production(self) -> Bool {
  claim result == any fault in @faults { fault is :stray(:production(_, _)) }

  @faults.any(fault => fault is :stray(:production(_, _)))
}

// A production address, an orphan and a wrong wire are reported with every service that they block,
// whichever tiers are chosen.
pub fn Gap.is_always_whole(self) -> Bool {
  claim result == any fault in @faults {
    fault is :stray(:production(_, _)) | :orphan(_) | :wrong_wire(_)
  }

  @faults.any(fault => fault is :stray(:production(_, _)) | :orphan(_) | :wrong_wire(_))
}

// Whether a gap is still reported when some services are left out.
pub fn Gap.is_kept(self, sites: Sites, tiers: Tiers) -> Bool {
  @blocked.any(id => tiers.has(sites, id))
    or @is_always_whole()
    or (@faults is [:circle(members)] and have_own_circle(sites, members))
}

// Whether some of these parts wait for each other by their inventory alone, without the pairing.
fn have_own_circle(sites: Sites, parts: [Part]) -> Bool {
  members = Set.of(parts)
  var edges = List<(Part, Part)>()
  for part in parts {
    for needed in sites.dependencies[part] {
      if members.has(needed) { edges.push((part, needed)) }
    }
  }

  graph.dependency_order(parts, edges) is :cycle(_)
}

// Whether every chosen service could start in time, and no gap is a production address.
pub spec fn Assessment.has_no_trouble(self, sites: Sites, tiers: Tiers) -> Bool {
  every id: ServiceId {
    not is_chosen(sites, tiers, id) or @schedule.is_on_time(sites, id)
  }
    and every gap in @gaps {
      every fault in gap.faults { fault is not :stray(:production(_, _)) }
    }
}

pub fn Assessment.is_all_clear(self, sites: Sites, tiers: Tiers = all_tiers) -> Bool {
  claim result == (@has_no_trouble(sites, tiers) and @deficits.is_empty())

  tiers.services(sites).all(id => @schedule.status(sites, id) == :ready)
    and not @gaps.any(gap => gap.points_to_production())
    and @deficits.is_empty()
}
