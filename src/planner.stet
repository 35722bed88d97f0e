// Proposes a pairing: a quick draft, a search for a better one unless every service is ready, and
// then the changes that shrink its circles or save gaps. The schedule judges it from the
// inventories, so a poor choice here can make a service look blocked, but can't make one look
// ready.
import ./deadlines
import ./draft { Draft }
import ./exchanges { untangle }
import ./faults
import ./inventory { Role }
import ./leftovers
import ./outline { Outline, Vacancy, amounts, is_covered, resources_of }
import ./pairing { Pairing }
import ./reservations
import ./schedule { Schedule, Status }
import ./sites { Part, ServerId, ServiceId, Sites, SystemId, systems_among }
import ./sketch { Holder }
import ./small
import ./unwired
import ./wishes

// Unless `is_best`, the search or the exchanges were cut short, so that a better pairing may exist.
pub data Plan { pairing: Pairing, is_best: Bool }

// With no more systems than this on either side, nothing is cut short.
const max_small_site = 6

const unlimited = Int.max_value()

// On a larger site, `max_steps` limits the search, and the exchanges get as many again.
pub fn Plan.new(sites: Sites, max_steps: Int = 1_000_000_000) -> Plan {
  claim reservations.are_kept(sites, result.pairing)

  plan = propose(sites, max_steps)
  if not reservations.check_kept(sites, plan.pairing) { panic("only free servers are shared out") }
  plan
}

fn propose(sites: Sites, max_steps: Int) -> Plan {
  if sites.free_by_role.all((_, free) => free.is_empty()) {
    return Plan { pairing: sites.reserved, is_best: true }
  }

  is_small = sites.systems.size <= max_small_site and sites.servers.size <= max_small_site
  steps = if is_small { unlimited } else { max_steps }
  unpaired = Schedule.new(sites, Pairing.new())
  draft = Draft.new(sites, unpaired)
  var plan = wishes.best_for_services(sites, draft, steps)
  if not is_small and unwired.is_unwired(sites) {
    plan.pairing = unwired.rematched(sites, draft, plan.pairing, steps / 3)
  }

  if not untangle(sites, unpaired, edit plan.pairing, steps) { plan.is_best = false }
  if is_small and small.with_fewer_gaps(sites, plan.pairing) is some(pairing) {
    plan.pairing = pairing
    _ = untangle(sites, unpaired, edit plan.pairing, unlimited)
  }

  // With every service ready, the report can't say that it was cut short, so it mustn't be.
  if not plan.is_best and schedule.statuses(sites, plan.pairing).all(status => status == :ready) {
    plan.is_best = untangle(sites, unpaired, edit plan.pairing, unlimited)
  }

  plan
}
