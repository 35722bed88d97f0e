// What any other pairing has to do, if no service is to have a worse status than in a schedule.
import ./outline { no_time }
import ./pairing { Pairing }
import ./schedule { Schedule, start_time }
import ./sites { Part, Sites }

// The latest that each system may be up, in seconds, or `no_time` if it needn't start. A pairing
// that still has the pairs in `kept` meets them all just when it sets no service back. A system's
// own pairs don't affect its deadline.
pub fn of_systems(sites: Sites, schedule: Schedule, kept: Pairing) -> List<Int> {
  var latest = Map<Part, Int>()
  for id in sites.services_by_tier() {
    latest[:service(id)] = match schedule.status(sites, id) {
      :ready => sites.services[id].target?.length.seconds() else (no_time - 1)
      :late => no_time - 1
      :blocked => no_time
    }
  }

  for part in reverse schedule.order {
    deadline = latest.get(part) else no_time
    if deadline == no_time { continue }
    takes = if part is :system(id) {
      kept.counterparts(id).map(server => start_time(sites, :server(server))).max() else 0s
    } else {
      start_time(sites, part)
    }

    for needed in sites.dependencies[part] {
      latest[needed] = min(latest.get(needed) else no_time, deadline - takes.seconds())
    }
  }

  sites.system_ids().map(id => latest.get(:system(id)) else no_time)
}

pub fn is_up_by(schedule: Schedule, part: Part, deadline: Int) -> Bool {
  (schedule.ready_after.get(part)?.seconds() else no_time) <= deadline
}
