// Works out what each standby server's `stands_in_for` means.
import ./directory { Directory }
import ./inventory { Mistake }
import ./pairing { Pairing }
import ./sites { ServerId, Sites, SystemId }

// Why a server's `stands_in_for` no longer fits production.
pub type Orphan = no_system(name: Text) | other_role(SystemId)

pub data Reservations { reserved: Pairing, orphans: Map<ServerId, Orphan> }

pub fn Reservations.of(sites: Sites, production: Directory) -> Reservations {
  var reserved = Pairing.new(), orphans = Map<ServerId, Orphan>()
  for id: ServerId, server in sites.servers {
    name = server.stands_in_for else continue
    match production.find_system(name) {
      some(system) if sites.systems[system].role == server.role => reserved.promise(id, system)
      some(system) => orphans[id] = :other_role(system)
      none => orphans[id] = :no_system(name)
    }
  }

  for id, group in reserved.groups {
    system = sites.systems[id]
    if group.size <= system.max_servers { continue }
    fail Mistake {
      site: :standby,
      message: "{group.size} systems stand in for \"{system.name}\", "
        + "whose max_servers is {system.max_servers}",
    }
  }

  Reservations { reserved, orphans }
}
