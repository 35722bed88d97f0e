// Works out what each standby server's `stands_in_for` means.
import ./directory { Directory }
import ./inventory { Inventories, Mistake }
import ./meaning { is_orphan, is_reserved_for }
import ./pairing { Pairing }
import ./sites { ServerId, Sites, SystemId }

// Why a server's `stands_in_for` no longer fits production.
pub type Orphan = no_system(name: Text) | other_role(SystemId)

pub data Reservations { reserved: Pairing, orphans: Map<ServerId, Orphan> }

// Whether these are all the reservations and orphans that the inventories have, and no others.
pub spec fn are_as_given(
  given: Inventories,
  reserved: Pairing,
  orphans: Map<ServerId, Orphan>,
) -> Bool {
  opaque
  every id: ServerId {
    orphans.has(id) == is_orphan(given, id) and every system: SystemId {
      (reserved.holders.get(id) == system) == is_reserved_for(given, id, system)
    }
  }
}

pub fn Reservations.of(
  sites: Sites,
  given: ProofOnly<Inventories>,
  production: Directory,
) -> Reservations {
  proved require sites.has_parts_of(given) and production.has_names_of(given, :production)
  claim if succeeds { are_as_given(given, result.reserved, result.orphans) }

  var reserved = Pairing.new(), orphans = Map<ServerId, Orphan>()
  for id: ServerId, server in sites.servers {
    invariant every done: ServerId {
      orphans.has(done) == (Int(done) < Int(id) and is_orphan(given, done))
    }

    invariant every done: ServerId {
      every system: SystemId {
        (reserved.holders.get(done) == system)
          == (Int(done) < Int(id) and is_reserved_for(given, done, system))
      }
    }

    name = server.stands_in_for else continue
    match production.find_system(name) {
      some(system) if sites.systems[system].role == server.role => reserved.promise(id, system)
      some(system) => orphans[id] = :other_role(system)
      none => orphans[id] = :no_system(name)
    }
  }

  for id, group in reserved.groups {
    system = sites.systems[id]
    if group.size <= system.max_servers { continue }
    fail Mistake {
      site: :standby,
      message: "{group.size} systems stand in for \"{system.name}\", "
        + "whose max_servers is {system.max_servers}",
    }
  }

  Reservations { reserved, orphans }
}

// Whether each reserved server stands in for its own system, and no orphan for any.
pub spec fn are_kept(sites: Sites, pairing: Pairing) -> Bool {
  opaque
  every id, system in sites.reserved.holders { pairing.holders.get(id) == system }
    and every id, _ in sites.orphans { not pairing.holders.has(id) }
}

pub fn check_kept(sites: Sites, pairing: Pairing) -> Bool {
  claim result == are_kept(sites, pairing)

  sites.reserved.holders.all((id, system) => pairing.holders.get(id) == system)
    and not sites.orphans.any((id, _) => pairing.holders.has(id))
}
