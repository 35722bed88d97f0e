// Finds all that needs a part, however indirectly.
import graph
import ./pairing { Pairing }
import ./schedule { Schedule, needs }
import ./sites { Part, Sites }

part proofs/tracing

pub spec data Chain { parts: List<Part> }

// Whether each part in the chain needs the next.
pub spec fn is_chain(sites: Sites, pairing: Pairing, chain: [Part]) -> Bool {
  chain.size > 0 and every at in 1..chain.size { needs(sites, pairing, chain[at - 1], chain[at]) }
}

// Whether `part` is `end`, or needs it through a chain of any length.
pub spec fn relies_on(sites: Sites, pairing: Pairing, part: Part, end: Part) -> Bool {
  opaque
  any chain: Chain {
    is_chain(sites, pairing, chain.parts)
      and chain.parts[0] == part
      and chain.parts[chain.parts.size - 1] == end
  }
}

pub type Tracer {
  // The parts that wait directly for each part.
  dependents: Map<Part, List<Part>>,
  pub readonly sites: ProofOnly<Sites>,
  pub readonly pairing: ProofOnly<Pairing>,
}
  claim every part: Part {
    every needed: Part {
      is_dependent(@dependents, part, needed) == needs(@sites, @pairing, part, needed)
    }
  }

pub fn Tracer.new(
  sites: ProofOnly<Sites>,
  pairing: ProofOnly<Pairing>,
  schedule: Schedule,
) -> Tracer {
  proved require schedule.has_steps_for(sites, pairing)
  claim identical(result.sites, sites) and identical(result.pairing, pairing)

  Tracer { dependents: dependents_in(schedule), sites, pairing }
}

fn dependents_in(schedule: Schedule) -> Map<Part, List<Part>> {
  claim every part, step in schedule.steps {
    every needed in step.waits_for { is_dependent(result, part, needed) }
  }

  claim every needed, parts in result {
    every part in parts {
      schedule.steps.get(part) is some(step) and step.waits_for.has(needed)
    }
  }

  var dependents = Map<Part, List<Part>>()
  for part, step in schedule.steps {
    for needed in step.waits_for { dependents.get_or_insert(needed, []).push(part) }
  }

  dependents
}

pub fn Tracer.relying_on(self, end: Part) -> Set<Part> {
  claim every part: Part { result.has(part) == relies_on(@sites, @pairing, part, end) }

  found = graph.reachable([end], needed => @dependents.get(needed) else [])
  prove every part: Part {
    if relies_on(@sites, @pairing, part, end) { found.has(part) }
  } by {
    reaches_back(@sites, @pairing, each => found.has(each), part, end)
  }

  prove every at, part in found.keys() { relies_on(@sites, @pairing, part, end) } by {
    was_reached(@sites, @pairing, found.keys(), end, at)
  }

  found
}
