// Looks for a pairing that meets all of a sketch's demands. It tries a choice, and if that leads
// nowhere, forbids it and goes on. So unless its effort runs out, it finds one if there is one.
import ./effort { Effort }
import ./outline { Outline }
import ./sketch { Holder, Sketch }

// Returns a closed sketch, or none if the demands can't be met.
pub fn solve(outline: Outline, take sketch: Sketch, edit effort: Effort) -> Sketch? {
  while sketch.narrow(outline, edit effort) {
    (server, holder) = open_choice(sketch) else {
      return if sketch.close(outline, edit effort) { sketch } else { none }
    }

    var trial = copy sketch
    trial.decide(outline, server, holder)
    if solve(outline, trial, edit effort) is some(solution) { return solution }
    sketch.forbid(server, holder)
  }

  none
}

// Some choice that the demands call for, or none if they've all been made.
fn open_choice(sketch: Sketch) -> (Int, Holder)? {
  for system, options in sketch.options {
    if sketch.is_wanting(system) { return (options[0], :system(system)) }
  }

  for server in 0..sketch.holders.size {
    if not sketch.is_unsettled(server) { continue }
    taker = sketch.options.find_where(options => options.has(server))
    return (server, taker.map(system => Holder.system(system)) else :spare)
  }

  none
}
