// Lemmas about chains of needs.
part of tracing

spec fn is_dependent(dependents: Map<Part, List<Part>>, part: Part, needed: Part) -> Bool {
  dependents.get(needed) is some(parts) and parts.has(part)
}

proof fn by_chain(sites: Sites, pairing: Pairing, chain: Chain) {
  require is_chain(sites, pairing, chain.parts)
  claim relies_on(sites, pairing, chain.parts[0], chain.parts[chain.parts.size - 1])
}

pub proof fn relies_on_itself(sites: Sites, pairing: Pairing, part: Part) {
  claim relies_on(sites, pairing, part, part)

  by_chain(sites, pairing, Chain { parts: [part] })
}

pub proof fn relies_through(sites: Sites, pairing: Pairing, part: Part, next: Part, end: Part) {
  require needs(sites, pairing, part, next), relies_on(sites, pairing, next, end)
  claim relies_on(sites, pairing, part, end)

  prove every chain: Chain {
    if is_chain(sites, pairing, chain.parts) and chain.parts[0] == next {
      relies_on(sites, pairing, part, chain.parts[chain.parts.size - 1])
    }
  } by {
    by_chain(sites, pairing, Chain { parts: [part] + chain.parts })
  }
}

// What passes from each part to those that need it passes to all that rely on it.
pub proof fn reaches_back(
  sites: Sites,
  pairing: Pairing,
  is_marked: fn(Part) -> Bool,
  part: Part,
  end: Part,
) {
  require relies_on(sites, pairing, part, end), is_marked(end)
  require passes_back(sites, pairing, is_marked)
  claim is_marked(part)

  prove every chain: Chain {
    if is_chain(sites, pairing, chain.parts) and chain.parts[chain.parts.size - 1] == end {
      is_marked(chain.parts[0])
    }
  } by {
    marks_chain(sites, pairing, is_marked, chain.parts, 0)
  }
}

pub spec fn passes_back(sites: Sites, pairing: Pairing, is_marked: fn(Part) -> Bool) -> Bool {
  every part: Part {
    every needed: Part {
      if needs(sites, pairing, part, needed) and is_marked(needed) { is_marked(part) }
    }
  }
}

proof fn marks_chain(
  sites: Sites,
  pairing: Pairing,
  is_marked: fn(Part) -> Bool,
  chain: [Part],
  at: Int,
) {
  require is_chain(sites, pairing, chain), 0 <= at < chain.size
  require is_marked(chain[chain.size - 1]), passes_back(sites, pairing, is_marked)
  claim is_marked(chain[at])
  decreases chain.size - at

  if at + 1 < chain.size { marks_chain(sites, pairing, is_marked, chain, at + 1) }
}

// A search that only adds what needs an earlier find, finds only what relies on its start.
proof fn was_reached(sites: Sites, pairing: Pairing, found: [Part], end: Part, at: Int) {
  require 0 <= at < found.size
  require every index, part in found {
    part == end or any earlier in 0..index { needs(sites, pairing, part, found[earlier]) }
  }

  claim relies_on(sites, pairing, found[at], end)
  decreases at

  relies_on_itself(sites, pairing, end)
  prove every earlier in 0..at {
    if needs(sites, pairing, found[at], found[earlier]) {
      relies_on(sites, pairing, found[at], end)
    }
  } by {
    was_reached(sites, pairing, found, end, earlier)
    relies_through(sites, pairing, found[at], found[earlier], end)
  }
}
