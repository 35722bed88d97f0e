// Fills in the rest of a sketch in one pass, by matching systems with their options. That often
// meets every demand at once, and otherwise it shows which choice the search should settle next.
import ./amounts { Amounts }
import ./effort { Effort }
import ./outline { Outline, no_time }
import ./sketch { Holder, Sketch, needed_members, waits_of }

// Which counts for more: keeping to an earlier pairing, or being wired as production is.
pub type Lead = earlier_pairing | wiring

// `holders` is the earlier pairing, and systems pick in the order of `by_urgency`.
pub data Hints { holders: List<Holder>, by_urgency: List<Int>, lead: Lead }

// Returns none if there aren't enough options to go round, so that the demands can't be met.
pub fn fill_in(outline: Outline, sketch: Sketch, hints: Hints, edit effort: Effort) -> Sketch? {
  effort.spend(3 * sketch.cost_of_copy())
  var guess = Guess {
    outline,
    sketch,
    hints,
    holders: sketch.holders,
    picks: sketch.groups.map(_ => []),
    is_awaited: sketch.groups.map(_ => false),
  }

  // What has to start picks first. No group gets more than it's sure to need until all have that.
  systems = hints.by_urgency
    .filter(system => not sketch.is_complete(system))
    .sorted_by(
      system => (not sketch.is_wanting(system), not sketch.has_to_start(sketch.node(system)))
    )
  for system in systems {
    if not sketch.is_wanting(system) { break }
    for _ in 0..(try sketch.fewest_to_add(outline, system)) {
      if not guess.pick_best(system, edit effort) and not guess.make_room(system, edit effort) {
        return none
      }
    }
  }

  var filled = copy sketch
  for system in systems {
    guess.finish_group(system, edit effort)
    for server in guess.picks[system] { filled.decide(outline, server, :system(system)) }
  }

  filled
}

type Guess {
  outline: read Outline,
  sketch: read Sketch,
  hints: read Hints,
  holders: List<Holder>,
  // The servers that each system has picked, beyond its group in the sketch.
  picks: List<List<Int>>,
  // The systems that the one that's picking waits for.
  is_awaited: List<Bool>,
}

fn Guess.pick(edit self, system: Int, server: Int) {
  if @holders[server] is :system(other) { @picks[other].retain(each => each != server) }
  @holders[server] = :system(system)
  @picks[system].push(server)
}

fn Guess.places_left(self, system: Int) -> Int {
  @outline.systems[system].max_servers - @sketch.groups[system].size - @picks[system].size
}

fn Guess.lacking(self, system: Int) -> Amounts {
  var lacking = copy @sketch.lacking[system]
  for server in @picks[system] {
    amounts.take_off(edit lacking, @outline.servers[server].size)
  }

  lacking
}

// Picks the best of a system's free options that's of use to it, and returns whether there was one.
fn Guess.pick_best(edit self, system: Int, edit effort: Effort) -> Bool {
  waits = waits_of(@outline, system)
  lacking = @lacking(system)
  has_to_be_enough = @places_left(system) == 1 or lacking.all(amount => amount == 0)
  var steps = 100 + 2 * (waits.size + @sketch.options[system].size)
  var best: Int? = none, best_rank = (false, 0, 0, 0)
  for wait in waits { @is_awaited[wait.system] = true }
  for server in @sketch.options[system] {
    if @holders[server] != :undecided { continue }
    size = @outline.servers[server].size
    steps += 10 + 2 * size.size + 4 * @outline.servers[server].depends_on.size
    is_of_use = if has_to_be_enough {
      amounts.is_within(lacking, size)
    } else {
      amounts.share_met(lacking, size) > 0.0
    }

    if not is_of_use { continue }
    rank = @rank(system, server)
    if best is none or rank < best_rank {
      best = server
      best_rank = rank
    }
  }

  for wait in waits { @is_awaited[wait.system] = false }
  effort.spend(steps)
  @pick(system, best else return false)
  true
}

// The least is the best. A server is crossed with each one that it depends on and that works for a
// system that its own wouldn't wait for, or is going to.
fn Guess.rank(self, system: Int, server: Int) -> (Bool, Int, Int, Int) {
  var crossed = 0, matched = 0
  for other in @outline.servers[server].depends_on {
    match @holders[other] {
      :system(holder) if holder == system or @is_awaited[holder] => matched += 1
      :system(_) => crossed += 1
      :undecided if not @sketch.can_spare(@outline, other) => crossed += 1
      else => {}
    }
  }

  upheaval = match @hints.holders[server] {
    :system(earlier) if earlier == system => 0
    :undecided => 1
    else => 2
  }

  // Nothing is gained by keeping to a server that's down, and a crossed one may show a false gap.
  is_down = @sketch.times[server] == no_time
  if @hints.lead == :wiring or is_down {
    (is_down, crossed, -matched, upheaval)
  } else {
    (is_down, upheaval, crossed, -matched)
  }
}

// Finds one more server for a system, by moving as few other systems as it can.
fn Guess.make_room(edit self, system: Int, edit effort: Effort) -> Bool {
  // For each system that would have to move, the server that it would lose and who would take it.
  var losses = Map<Int, (Int, Int)>(), movers = Deque<Int>()
  var is_reached = @picks.map(_ => false)
  effort.spend(is_reached.size)
  is_reached[system] = true
  movers.push_back(system)
  while movers.pop_front() is some(mover) {
    effort.spend(30 + 2 * @sketch.options[mover].size)
    for server in @sketch.options[mover] {
      if @holders[server] is :system(holder) {
        if replace(edit is_reached[holder], true) { continue }
        losses[holder] = (server, mover)
        movers.push_back(holder)
        continue
      }

      @pick(mover, server)
      var loser = mover
      while losses.get(loser) is some((lost, taker)) {
        @pick(taker, lost)
        loser = taker
      }

      return true
    }
  }

  false
}

// Adds free servers to a group until it's enough, and lets go of those that it doesn't need. A
// group that isn't enough, and that nothing calls for, lets go of them all.
fn Guess.finish_group(edit self, system: Int, edit effort: Effort) {
  while not @is_enough(system) and @places_left(system) > 0 {
    if not @pick_best(system, edit effort) { break }
  }

  var kept = Set<Int>()
  if @is_enough(system) or @sketch.is_wanting(system) {
    if @picks[system].size == 1 { return }
    kept.extend(needed_members(@outline, system, @sketch.groups[system] + @picks[system]))
  }

  for server in @picks[system] {
    if not kept.has(server) { @holders[server] = :undecided }
  }

  @picks[system].retain(server => kept.has(server))
}

fn Guess.is_enough(self, system: Int) -> Bool {
  not @picks[system].is_empty() and @lacking(system).all(amount => amount == 0)
}
