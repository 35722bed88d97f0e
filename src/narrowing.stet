// Draws what follows from a sketch. No step here rules out a pairing that meets its demands.
part of sketch

// Returns false if the demands can't be met.
pub fn Sketch.narrow(edit self, outline: Outline, edit effort: Effort) -> Bool {
  loop {
    @retime(outline, edit effort)
    if @is_hopeless(outline) { return false }

    before = @option_count()
    effort.spend(4 * before)
    for system in 0..@options.size { @drop_options(outline, system, edit effort) }
    has_dropped = @option_count() < before
    if not @decide_what_is_forced(outline) and not has_dropped { return true }
  }
}

fn Sketch.option_count(self) -> Int { @options.sum(options => options.size) }

// Drops the servers that are taken, that would be too slow, or that couldn't complete the group.
fn Sketch.drop_options(edit self, outline: Outline, system: Int, edit effort: Effort) {
  var start = 0
  for wait in waits_of(outline, system) {
    start = max(start, after(@times[@node(wait.system)], wait.lag))
  }

  deadline = @deadlines[@node(system)]
  @options[system].retain(server => {
    time = max(@times[server], after(start, outline.servers[server].takes))
    @holders[server] == :undecided and time <= min(deadline, @deadlines[server])
  })

  if outline.systems[system].max_servers == 1 { return }
  effort.spend(6 * @options[system].size * @lacking[system].size)
  places = outline.systems[system].max_servers - @groups[system].size
  if places == 1 {
    @options[system].retain(
      server => amounts.is_within(@lacking[system], outline.servers[server].size)
    )
  } else if not (@fewest_to_add(outline, system) is some(count) and count <= places) {
    @options[system].clear()
  }
}

// A group takes at least this many more servers, or none if all of its options aren't enough.
pub fn Sketch.fewest_to_add(self, outline: Outline, system: Int) -> Int? {
  var fewest = 1
  for resource, lacking in @lacking[system] {
    if lacking == 0 { continue }
    var total: i128 = 0, largest = 0
    for server in @options[system] {
      total += outline.servers[server].size[resource]
      largest = max(largest, outline.servers[server].size[resource])
    }

    if total < lacking { return none }
    fewest = max(fewest, lacking.ceil_div(largest))
  }

  fewest
}

// Makes each choice that has only one answer left, and returns whether it found anything out.
fn Sketch.decide_what_is_forced(edit self, outline: Outline) -> Bool {
  var has_changed = false
  var taker_counts = List.filled(@holders.size, 0), takers = List.filled(@holders.size, 0)
  for system in 0..@options.size {
    for server in @options[system] {
      taker_counts[server] += 1
      takers[server] = system
    }

    [only] = @options[system] else continue
    if @is_wanting(system) and @holders[only] == :undecided {
      @decide(outline, only, :system(system))
      has_changed = true
    }
  }

  for server, count in taker_counts {
    if @holders[server] != :undecided or @times[server] == no_time { continue }
    can_spare = @can_spare(outline, server)
    if count == 0 and not can_spare {
      // It will go to a system that it's not enough for, so it's of no use to its dependents.
      @times[server] = no_time
    } else if @has_to_start(server) and count == 0 {
      @decide(outline, server, :spare)
    } else if @has_to_start(server) and count == 1 and not can_spare {
      if @options[takers[server]].is_empty() { continue }  // Its group has just been completed.
      @decide(outline, server, :system(takers[server]))
    } else {
      continue
    }

    has_changed = true
  }

  has_changed
}
