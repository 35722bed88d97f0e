// Terms and a lemma for the proof that a gap lists every service that it blocks.
part of assessment

spec fn waits_along(steps: Map<Part, Step>, chain: [Part]) -> Bool {
  chain.size > 0 and every at in 1..chain.size {
    steps.get(chain[at - 1]) is some(step) and step.waits_for.has(chain[at])
  }
}

spec fn is_traced(steps: Map<Part, Step>, services: [ServiceId], gap: Gap) -> Bool {
  every chain: List<Part> {
    if waits_along(steps, chain) and chain.last() == gap.part and chain[0] is :service(id) {
      not services.has(id) or gap.blocked.has(id)
    }
  }
}

spec fn is_dependent(dependents: Dependents, part: Part, needed: Part) -> Bool {
  dependents.get(needed) is some(parts) and parts.has(part)
}

spec fn runs_through(dependents: Dependents, chain: [Part]) -> Bool {
  chain.size > 0
    and every at in 1..chain.size { is_dependent(dependents, chain[at - 1], chain[at]) }
}

// A set that has the end of a chain, and the dependents of all that it has, has the whole chain.
proof fn reaches_back(dependents: Dependents, affected: Set<Part>, chain: [Part], at: Int) {
  require runs_through(dependents, chain), 0 <= at < chain.size
  require affected.has(chain[chain.size - 1])
  require every needed, parts in dependents {
    not affected.has(needed) or every part in parts { affected.has(part) }
  }

  claim affected.has(chain[at])
  decreases chain.size - at

  if at + 1 < chain.size { reaches_back(dependents, affected, chain, at + 1) }
}
