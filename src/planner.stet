// Proposes a pairing, by taking a quick draft through the stages that suit the site. The schedule
// judges it from the inventories, so a poor choice here can make a service look blocked, but can't
// make one look ready.
import ./draft { Draft }
import ./exchanges
import ./pairing { Pairing }
import ./reservations
import ./schedule { Schedule, statuses }
import ./sites { Sites }
import ./small
import ./unwired
import ./wishes

// Unless `is_best`, the search or the exchanges were cut short, so that a better pairing may exist.
pub data Plan { pairing: Pairing, is_best: Bool }

// With no more systems than this on either side, nothing is cut short.
const max_small_site = 6

const unlimited = Int.max_value()

// On a larger site, `max_steps` limits the search, and the exchanges get as many again.
pub fn Plan.new(sites: Sites, max_steps: Int = 1_000_000_000) -> Plan {
  claim reservations.are_kept(sites, result.pairing)

  plan = propose(sites, max_steps)
  if not reservations.check_kept(sites, plan.pairing) { panic("only free servers are shared out") }
  plan
}

fn propose(sites: Sites, max_steps: Int) -> Plan {
  if sites.free_by_role.all((_, free) => free.is_empty()) {
    Plan { pairing: sites.reserved, is_best: true }
  } else if sites.systems.size <= max_small_site and sites.servers.size <= max_small_site {
    for_small_site(sites)
  } else {
    for_larger_site(sites, max_steps)
  }
}

fn for_small_site(sites: Sites) -> Plan {
  unpaired = Schedule.new(sites, Pairing.new())
  var plan = wishes.best_for_services(sites, Draft.new(sites, unpaired), unlimited)
  plan.make_exchanges(sites, unpaired, unlimited)
  if small.with_fewer_gaps(sites, plan.pairing) is some(pairing) {
    // No pairing has fewer gaps than this one, but an exchange may still shrink its circles.
    plan.pairing = pairing
    plan.make_exchanges(sites, unpaired, unlimited)
  }

  plan
}

fn for_larger_site(sites: Sites, max_steps: Int) -> Plan {
  unpaired = Schedule.new(sites, Pairing.new())
  draft = Draft.new(sites, unpaired)
  var plan = wishes.best_for_services(sites, draft, max_steps)
  if unwired.is_unwired(sites) {
    // Where groups are permitted, this stage tends to use all the steps that it's given. It only
    // saves gaps, so it gets a third as many as the search, which keeps it to about a second.
    plan.pairing = unwired.rematched(sites, draft, plan.pairing, max_steps / 3)
  }

  plan.make_exchanges(sites, unpaired, max_steps)
  plan
}

fn Plan.make_exchanges(edit self, sites: Sites, unpaired: Schedule, max_steps: Int) {
  if not exchanges.make_all(sites, unpaired, edit @pairing, max_steps) { @is_best = false }

  // With every service ready, the report can't say that it was cut short, so it mustn't be.
  if not @is_best and statuses(sites, @pairing).all(status => status == :ready) {
    @is_best = exchanges.make_all(sites, unpaired, edit @pairing, unlimited)
  }
}
