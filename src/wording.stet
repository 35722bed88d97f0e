// The sentences that describe a gap, or wiring that reaches too little.
import ./assessment { Gap }
import ./faults { Fault }
import ./inventory { System }
import ./pairing { Pairing }
import ./reach { Deficit }
import ./sites { Part, Sites, Stray, SystemId }

// How many of the servers that a system lost to others are named.
const max_promises_named = 3

pub fn heading(sites: Sites, gap: Gap) -> Text {
  claim gap.faults is [:circle(_)] or result.starts_with(sites.name(gap.part))

  if gap.faults is [:circle(_)] { "A circle of dependencies" } else { label(sites, gap.part) }
}

pub fn label(sites: Sites, part: Part) -> Text {
  match part {
    :service(id) => "{sites.services[id].name} (service)"
    :system(id) => "{sites.systems[id].name} (production {sites.systems[id].role})"
    :server(id) => "{sites.servers[id].name} (standby {sites.servers[id].role})"
  }
}

pub fn sentences(sites: Sites, pairing: Pairing, gap: Gap) -> List<Text> {
  claim every at, fault in gap.faults {
    if fault is :stray(:production(target, _)) {
      at < result.size and result[at].bytes.starts_with("STILL POINTS TO PRODUCTION: {target}")
    }
  }

  var lines = gap.faults.map(fault => sentence(sites, pairing, gap.part, fault))
  if gap.faults is not [:circle(_)] and gap.part is :system(id) {
    if already_promised(sites, pairing, id) is some(line) { lines.push(line) }
  }

  lines
}

fn sentence(sites: Sites, pairing: Pairing, part: Part, fault: Fault) -> Text {
  match fault {
    :unpaired => if sites.servers_by_role.has(system_at(sites, part).role) {
      "No counterpart: every standby system in this role is promised to another."
    } else {
      "No counterpart: the standby site has nothing in this role."
    }
    :wrong_version(id) => {
      system = system_at(sites, part)
      accepted = ([system.version] + system.also_accepts).join(" or ")
      "{sites.servers[id].name} has version {sites.servers[id].version}, and needs {accepted}."
    }
    :stale_backup(id) => {
      limit = system_at(sites, part).max_backup_age else panic("a stale backup has a limit")
      server = sites.servers[id]
      has = if server.backup_age is some(age) { "a backup that's {age} old" } else { "no backup" }
      "{server.name} has {has}, and needs one at most {limit} old."
    }
    :too_small(resource) => shortfall(sites, pairing, system_id(part), resource)
    :orphan(:no_system(name)) => "Stands in for {name}, but production has no such system."
    :orphan(:other_role(id)) =>
      "Stands in for {sites.systems[id].name}, whose role is {sites.systems[id].role}."
    :stray(stray) => stray_sentence(sites, stray)
    :wrong_wire(wire) => "Points to {sites.servers[wire.target].name}, "
      + "which stands in for {sites.systems[wire.reached].name}, "
      + "but {sites.systems[wire.client].name} depends on {sites.systems[wire.wanted].name}."
    :outdated => "Its version or its backup suits no production system in its role."
    :circle(members) => {
      names = members.map(member => label(sites, member)).sorted().join(", ")
      if members.size == 1 {
        "{names} waits for itself."
      } else {
        "These wait for each other: {names}."
      }
    }
  }
}

fn system_id(part: Part) -> SystemId {
  :system(id) = part else panic("only a production system has counterparts")
  id
}

fn system_at(sites: Sites, part: Part) -> read System { sites.systems[system_id(part)] }

fn shortfall(sites: Sites, pairing: Pairing, id: SystemId, resource: Str) -> Text {
  group = pairing.counterparts(id)
  names = group.map(server => sites.servers[server].name).join(" + ")
  has = faults.total(sites, group, resource)
  "Not enough {resource}: {has} on {names}, of the {sites.systems[id].capacity[resource]} needed."
}

fn stray_sentence(sites: Sites, stray: Stray) -> Text {
  match stray {
    :production(target, owner) => {
      whose = if owner is some(id) { " ({sites.systems[id].name})" } else { "" }
      "STILL POINTS TO PRODUCTION: {target}{whose}."
    }
    :unknown(target) => "Points to {target}, which neither inventory knows."
  }
}

// Names the servers in a system's role that went to other systems.
fn already_promised(sites: Sites, pairing: Pairing, id: SystemId) -> Text? {
  in_role = try sites.servers_by_role.get(sites.systems[id].role)
  taken = in_role.filter(server => pairing.holders.get(server) is some(holder) and holder != id)
  if taken.is_empty() { return none }
  named = taken.first_items(max_promises_named).map(server => {
    "{sites.servers[server].name} to {sites.systems[pairing.holders[server]].name}"
  })

  more = if taken.size > named.size { ", and {taken.size - named.size} more" } else { "" }
  "Already promised: {named.join(", ")}{more}."
}

pub fn wiring_warning(sites: Sites, deficit: Deficit) -> Text {
  amounts = "{deficit.reached} {deficit.resource}, of the {deficit.needed} needed"
  unused = deficit.unused.map(id => sites.servers[id].name).join(", ")
  "The wiring to {deficit.role} reaches {amounts}. Nothing points to {unused}."
}
