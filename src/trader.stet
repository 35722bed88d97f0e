// A quick test of whether two systems could save a gap by exchanging their groups. It's asked of
// millions of pairs in a large role, so all that it compares is worked out first.
import ./amounts { Amounts }
import ./faults
import ./outline { no_time }
import ./schedule { Schedule, start_time }
import ./sites { Part, ServerId, Sites, SystemId }

// Times are in seconds. `start` is when all that the system depends on is up.
pub type Trader {
  id: SystemId,
  pub readonly is_short: Bool,
  needs: Amounts,
  start: Int,
  deadline: Int,
  pub readonly group: List<ServerId>,
  totals: List<i128>,
  takes: Int,
  soonest: Int,
}

// `times` are the pairing's, and `unpaired` is the schedule with nothing paired.
pub fn Trader.new(
  sites: Sites,
  id: SystemId,
  group: [ServerId],
  resources: [Text],
  deadline: Int,
  times: Map<Part, Duration>,
  unpaired: Schedule,
) -> Trader {
  servers = group.map(server => Part.server(server))
  Trader {
    id,
    is_short: faults.falls_short(sites, group, sites.systems[id]),
    needs: amounts.of(sites.systems[id].capacity, resources),
    start: last_up(times, sites.dependencies[:system(id)]),
    deadline,
    group,
    totals: resources.map(resource => faults.total(sites, group, resource)),
    takes: servers.map(server => start_time(sites, server).seconds()).max() else 0,
    soonest: last_up(unpaired.ready_after, servers),
  }
}

fn last_up(times: Map<Part, Duration>, parts: [Part]) -> Int {
  parts.map(part => times.get(part)?.seconds() else no_time).max() else 0
}

// Whether this system would lose its gap, and the other wouldn't gain one.
pub fn Trader.could_save_gap(self, sites: Sites, other: Trader) -> Bool {
  @is_short and @could_use(sites, other) and (other.is_short or other.could_use(sites, self))
}

fn Trader.could_use(self, sites: Sites, giver: Trader) -> Bool {
  not giver.group.is_empty()
    and (@deadline == no_time or max(giver.soonest, @start + giver.takes) <= @deadline)
    and every at in 0..@needs.size { @needs[at] <= giver.totals[at] }
    and giver.group.all(server => faults.suits(sites.servers[server], sites.systems[@id]))
}
