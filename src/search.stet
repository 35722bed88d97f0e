// Looks for a pairing that meets all of a sketch's demands. It tries a choice, and if that leads
// nowhere, forbids it and goes on. So unless its effort runs out, it finds one if there is one.
import ./effort { Effort }
import ./guess { Hints }
import ./outline { Outline }
import ./sketch { Holder, Sketch }

// Returns a closed sketch, or none if the demands can't be met.
pub fn solve(outline: Outline, take sketch: Sketch, hints: Hints, edit effort: Effort) -> Sketch? {
  while sketch.narrow(outline, edit effort) {
    var guessed = try guess.fill_in(outline, sketch, hints, edit effort)
    if guessed.close(outline, edit effort) { return guessed }
    (server, holder) = troubled_choice(sketch, guessed) else open_choice(sketch) else {
      return if sketch.close(outline, edit effort) { sketch } else { none }
    }

    var trial = copy sketch
    trial.decide(outline, server, holder)
    if solve(outline, trial, hints, edit effort) is some(solution) { return solution }
    sketch.forbid(server, holder)
  }

  none
}

// The choice that's nearest to the root of what went wrong with a guess.
fn troubled_choice(sketch: Sketch, guessed: Sketch) -> (Int, Holder)? {
  for node in guessed.order {
    system = Int(node) - sketch.holders.size
    if system >= 0 {
      if not sketch.is_wanting(system) or not guessed.is_wanting(system) { continue }
      pick = guessed.groups[system].get(sketch.groups[system].size)
      return (pick else sketch.options[system][0], :system(system))
    }

    if not guessed.is_late(node) or sketch.holders[node] != :undecided { continue }
    if guessed.holders[node] is :system(holder) and sketch.is_wanting(holder) {
      return (node, :system(holder))
    }

    if sketch.is_unsettled(node) { return (node, some_holder(sketch, node)) }
  }

  none
}

// Some choice that the demands call for, or none if they've all been made.
fn open_choice(sketch: Sketch) -> (Int, Holder)? {
  for system, options in sketch.options {
    if sketch.is_wanting(system) { return (options[0], :system(system)) }
  }

  for server in 0..sketch.holders.size {
    if sketch.is_unsettled(server) { return (server, some_holder(sketch, server)) }
  }

  none
}

fn some_holder(sketch: Sketch, server: Int) -> Holder {
  :system(sketch.options.find_where(options => options.has(server)) else return :spare)
}
