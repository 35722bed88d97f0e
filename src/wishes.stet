// Finds a best pairing by granting wishes in order of importance: that the most critical service
// starts, then that it's on time, and so on. A wish is refused if no pairing meets it along with
// those that were granted before it.
import ./draft { Draft }
import ./effort { Effort, Exhausted }
import ./guess { Hints, Lead }
import ./leftovers
import ./outline { Outline, good_groups, no_time }
import ./planner { Plan }
import ./schedule { Status, statuses }
import ./search
import ./sites { Sites }
import ./sketch { Demand, Sketch }
import ./twins { Kinds }

// The draft stays, unless the search finds a pairing that's better for the services.
pub fn best_for_services(sites: Sites, draft: Draft, max_steps: Int) -> Plan {
  drafted = statuses(sites, draft.pairing)
  if drafted.all(status => status == :ready) {
    return Plan { pairing: draft.pairing, is_best: true }
  }

  improve(sites, draft, drafted, Effort.new(max_steps)) catch Exhausted(_) {
    Plan { pairing: draft.pairing, is_best: false }
  }
}

fn improve(sites: Sites, draft: Draft, drafted: [Status], take effort: Effort) -> Plan {
  outline = draft.outline(sites, edit effort)
  by_urgency = draft.by_urgency.map(id => Int(id))
  var granter = Granter.new(outline, good_groups(sites, draft.pairing), by_urgency, effort)
  bounds = granter.serve(sites, outline)
  if drafted == bounds { return Plan { pairing: draft.pairing, is_best: true } }

  granter.equip(outline)
  pairing = leftovers.filled_in(sites, granter.solution.holders, draft.by_urgency)
  found = statuses(sites, pairing)
  if found.map(status => Int(status)) < drafted.map(status => Int(status)) {
    Plan { pairing, is_best: found == bounds }
  } else {
    Plan { pairing: draft.pairing, is_best: false }
  }
}

type Wish = List<Demand>

// It's unsure if the effort ran out.
type Answer = granted | refused | unsure

// Ways to search, in the order that they're tried. The first changes least. Going by the wiring
// suits a close copy, and keeping to twins suits an exact copy whose wiring says little at first.
type Tactic = from_solution | by_wiring | among_twins

type Granter {
  // What has been granted, and what follows from it.
  promised: Sketch,
  // A closed sketch that meets all that has been granted.
  solution: Sketch,
  refused: Set<Wish> = Set(),
  by_urgency: List<Int>,
  kinds: Kinds?,
  effort: Effort,
}

// `groups` has a group that's good enough, or else an empty one, for each system. They're kept for
// as long as they meet the wishes.
fn Granter.new(
  outline: Outline,
  groups: [List<Int>],
  by_urgency: [Int],
  take effort: Effort,
) -> Granter {
  var promised = Sketch.new(outline), solution = Sketch.new(outline)
  for system, group in groups {
    for server in group {
      if outline.servers[server].is_free { solution.decide(outline, server, :system(system)) }
    }
  }

  _ = promised.narrow(outline, edit effort)
  kinds = Kinds.of(outline, edit effort)
  Granter { promised, solution, by_urgency, kinds, effort }
}

// Does the best it can for each service in turn, and returns for each the best status that it
// didn't rule out. So a pairing that has just those statuses is a best one.
fn Granter.serve(edit self, sites: Sites, outline: Outline) -> List<Status> {
  // Each wish has its service's position, and the status that's left if it's refused.
  var bounds = List<Status>(), wishes = List<Wish>(), stakes = List<(Int, Status)>()
  for at, id in sites.services_by_tier() {
    bounds.push(if outline.services[id] is none { :blocked } else { :ready })
    waits = outline.services[id] else continue
    wishes.push(waits.map(wait => Demand { system: wait.system, deadline: no_time - 1 }))
    stakes.push((at, :blocked))

    limit = (sites.services[id].target else continue).length.seconds()
    wishes.push(waits.map(wait => Demand { system: wait.system, deadline: limit - wait.lag }))
    stakes.push((at, :late))
  }

  for at, answer in @grant(outline, wishes) {
    (service, status) = stakes[at]
    if answer == :refused and bounds[service] != :blocked { bounds[service] = status }
  }

  bounds
}

// Gives each system in turn a group that's good enough, if that takes nothing from those before.
fn Granter.equip(edit self, outline: Outline) {
  _ = @grant(outline, @by_urgency.map(system => [Demand { system, deadline: no_time }]))
}

// Most wishes can be granted, so they're tried in batches. One that fails is halved.
fn Granter.grant(edit self, outline: Outline, wishes: [Wish]) -> List<Answer> {
  var answers = List<Answer>(), batch_size = wishes.size
  while answers.size < wishes.size {
    batch = wishes[answers.size..].first_items(batch_size)
    is_open = batch.map(wish => not @is_ruled_out(wish))
    open = batch.filter(wish => not @is_ruled_out(wish))
    answer = @attempt(outline, open.flat_map(wish => wish), is_alone: open.size == 1)
    if answer != :granted and open.size > 1 {
      batch_size = batch.size / 2
      continue
    }

    if answer == :refused { @refused.extend(open) }
    answers.extend(is_open.map(was_tried => if was_tried { answer } else { :refused }))
    batch_size = if answer == :granted { 2 * batch.size } else { 1 }
  }

  answers
}

fn Granter.is_ruled_out(self, wish: Wish) -> Bool {
  @refused.has(wish)
    or wish.any(demand => @promised.times[@promised.node(demand.system)] > demand.deadline)
}

// Only a share of the effort goes on one attempt, so that a hard wish doesn't starve the rest.
fn Granter.attempt(edit self, outline: Outline, demands: [Demand], is_alone: Bool) -> Answer {
  if demands.is_empty() { return :granted }
  for tactic in Tactic.all {
    if tactic == :among_twins and @kinds is none { continue }
    var effort = Effort.new(@effort.left / if is_alone { 8 } else { 16 })
    answer = @meet(outline, demands, tactic, edit effort) catch Exhausted(_) { Answer.unsure }
    @effort.charge(effort.spent())
    if answer != :unsure { return answer }
  }

  :unsure
}

fn Granter.meet(
  edit self,
  outline: Outline,
  demands: [Demand],
  tactic: Tactic,
  edit effort: Effort,
) -> Answer {
  effort.spend(demands.size + @promised.cost_of_copy())
  var promised = copy @promised, solution = copy @solution
  for demand in demands {
    promised.demand(demand)
    solution.demand(demand)
  }

  if not promised.narrow(outline, edit effort) { return :refused }
  if not solution.close(outline, edit effort) {
    solution = @search(outline, promised, tactic, edit effort) else {
      // There may still be a pairing that isn't of twins.
      return if tactic == :among_twins { :unsure } else { :refused }
    }
  }

  @promised = promised
  @solution = solution
  :granted
}

fn Granter.search(
  self,
  outline: Outline,
  take sketch: Sketch,
  tactic: Tactic,
  edit effort: Effort,
) -> Sketch? {
  if tactic == :among_twins and @kinds is some(kinds) {
    sketch.restrict((system, server) => kinds.of_systems[system] == kinds.of_servers[server])
  }

  lead: Lead = if tactic == :from_solution { :earlier_pairing } else { :wiring }
  hints = Hints { holders: @solution.holders, by_urgency: @by_urgency, lead }
  search.solve(outline, sketch, hints, edit effort)
}
