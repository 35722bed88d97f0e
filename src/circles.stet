// Which systems are in circles, kept up to date as systems exchange their counterparts.
//
// Whatever waits for a paired server also waits for its system, so here a system and its group are
// one node. The systems come first, numbered as in Sites, and then the services and the unpaired
// servers. An exchange moves no dependency: it only changes which group is at which node.
import graph { Components, Graph }
import ./effort { Effort }
import ./pairing { Pairing }
import ./sites { Part, Sites, SystemId }

// One inventory's own dependencies, each leading from what's needed to what needs it.
type Side { dependents: Graph, is_in_circle: List<Bool>, is_wired: List<Bool> }

fn Side.new(dependents: [List<Int>]) -> Side {
  edges = Graph.of_lists(dependents)
  is_in_circle = edges.cycles().map(circle => circle is not none)
  var is_wired = dependents.map(nodes => not nodes.is_empty())
  for node in edges.targets { is_wired[node] = true }
  Side { dependents: edges, is_in_circle, is_wired }
}

pub type Circles {
  pub readonly parts: List<Part>,
  production: Side,
  // This side joins groups and not nodes. Each has the number of the node that it began at.
  standby: Side,
  group_at: List<Int>,
  node_of_group: List<Int>,
  // The nodes of a circle all have the same one of them as their leader.
  leaders: List<Int?>,
  // For a leader, whether its circle has a system that neither side alone puts in a circle.
  is_loose: List<Bool>,
  // Each node's place in the region that's being surveyed. It's all none between surveys.
  places: List<Int?>,
}

// Some nodes, followed by all that wait for them. The other fields go by places in `nodes`.
pub data Region { nodes: List<Int>, dependents: Graph, components: Components }

pub fn Region.is_in_circle(self, place: Int) -> Bool { @dependents.is_on_cycle(@components, place) }

pub fn Circles.new(sites: Sites, pairing: Pairing) -> Circles {
  parts = sites.dependencies.keys()
    .filter(part => not (part is :server(id) and pairing.holders.has(id)))
    .sorted_by(part => part is not :system(_))
  all_nodes = List.filled_by(parts.size, node => node)
  var nodes = Map.of(all_nodes, node => (parts[node], node))
  for server, system in pairing.holders { nodes[:server(server)] = Int(system) }

  var production = parts.map(_ => List<Int>()), standby = parts.map(_ => List<Int>())
  for part, dependencies in sites.dependencies {
    node = nodes[part]
    for needed in dependencies.map(each => nodes[each]) {
      if part is not :server(_) {
        production[needed].push(node)
      } else if needed != node {
        standby[needed].push(node)
      }
    }
  }

  var circles = Circles {
    parts,
    production: Side.new(production),
    standby: Side.new(standby),
    group_at: all_nodes,
    node_of_group: all_nodes,
    leaders: parts.map(_ => none),
    is_loose: parts.map(_ => false),
    places: parts.map(_ => none),
  }

  circles.record(circles.survey(all_nodes))
  circles
}

// A number that the systems of one circle share, or none for a system that's in no circle.
pub fn Circles.around(self, system: SystemId) -> Int? { @leaders[Int(system)] }

// Those of these systems that are in circles, a list for each circle.
pub fn Circles.among(self, systems: [SystemId]) -> List<List<SystemId>> {
  systems.filter(id => @around(id) is not none).group_by(id => @around(id)).values()
}

// Whether a system is in a circle, and nothing in that circle depends on it in production.
pub fn Circles.is_on_top(self, system: SystemId) -> Bool {
  circle = @around(system) else return false
  @production.dependents.successors(Int(system)).all(node => @leaders[node] != circle)
}

// The same, for its group at the standby site.
pub fn Circles.has_group_on_top(self, system: SystemId) -> Bool {
  circle = @around(system) else return false
  dependents = @standby.dependents.successors(@group_at[Int(system)])
  dependents.all(group => @leaders[@node_of_group[group]] != circle)
}

// If an exchange would leave at least `min_freed` fewer systems in circles, returns the two
// systems' region as it would be then. Nothing outside that region changes.
pub fn Circles.try_exchange(
  edit self,
  one: SystemId,
  other: SystemId,
  min_freed: Int,
  edit effort: Effort,
) -> Region? {
  if min_freed > 0 and not @may_shrink(Int(one), Int(other)) { return none }
  @swap_groups(Int(one), Int(other))
  region = @survey([Int(one), Int(other)])
  @swap_groups(Int(one), Int(other))
  effort.spend(400 + 40 * region.nodes.size + 10 * region.dependents.targets.size)

  var freed = 0
  for place, node in region.nodes {
    if @parts[node] is not :system(_) { continue }
    if @leaders[node] is not none { freed += 1 }
    if region.is_in_circle(place) { freed -= 1 }
  }

  if freed >= min_freed { region } else { none }
}

// Makes the exchange that `try_exchange` has just returned this region for.
pub fn Circles.exchange(edit self, region: Region) {
  @swap_groups(region.nodes[0], region.nodes[1])
  @record(region)
}

fn Circles.swap_groups(edit self, one: Int, other: Int) {
  @node_of_group.swap(@group_at[one], @group_at[other])
  @group_at.swap(one, other)
}

// Whether one side alone puts a node in a circle, when it has this group.
fn Circles.is_stuck(self, node: Int, group: Int) -> Bool {
  @production.is_in_circle[node] or @standby.is_in_circle[group]
}

// A quick test, so that no time goes on two nodes that one side can't tell apart, or on a large
// circle that one inventory has by itself.
fn Circles.may_shrink(self, one: Int, other: Int) -> Bool {
  if not [one, other].any(node => @production.is_wired[node]) { return false }
  if not [one, other].any(node => @standby.is_wired[@group_at[node]]) { return false }
  if [one, other].any(node => @leaders[node] is some(leader) and @is_loose[leader]) { return true }
  before = [@is_stuck(one, @group_at[one]), @is_stuck(other, @group_at[other])]
  after = [@is_stuck(one, @group_at[other]), @is_stuck(other, @group_at[one])]
  after.count(is_stuck => is_stuck) < before.count(is_stuck => is_stuck)
}

// Its time goes by the size of the region, and not of the site.
fn Circles.survey(edit self, take nodes: List<Int>) -> Region {
  for place, node in nodes { @places[node] = place }
  var dependents = Graph.new()
  while dependents.node_count < nodes.size {
    node = nodes[dependents.node_count]
    for dependent in @production.dependents.successors(node) {
      dependents.add(find_or_add(edit nodes, edit @places, dependent))
    }

    for group in @standby.dependents.successors(@group_at[node]) {
      dependents.add(find_or_add(edit nodes, edit @places, @node_of_group[group]))
    }

    dependents.end_node()
  }

  for node in nodes { @places[node] = none }
  components = dependents.strongly_connected_components()
  Region { nodes, dependents, components }
}

fn find_or_add(edit nodes: List<Int>, edit places: List<Int?>, node: Int) -> Int {
  if places[node] is some(place) { return place }
  places[node] = nodes.size
  nodes.push(node)
  nodes.size - 1
}

fn Circles.record(edit self, region: Region) {
  for node in region.nodes {
    @leaders[node] = none
    @is_loose[node] = false
  }

  for place, node in region.nodes {
    if not region.is_in_circle(place) { continue }
    leader = region.nodes[region.components.root_of(place)]
    @leaders[node] = leader
    if @parts[node] is :system(_) and not @is_stuck(node, @group_at[node]) {
      @is_loose[leader] = true
    }
  }
}
