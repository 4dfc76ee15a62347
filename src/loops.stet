// Finds the links that would make someone their own ancestor.
//
// A loop is a route that comes back to the slot where it began. It may cross a link in either
// direction, and climbs from a child to a parent at least once.
//
// Trying the links one by one would refuse whichever came last, and that depends on the sheets'
// numbers. So each round refuses every link that's on a loop of the fewest links. Such a loop has
// no detours, so it needs each of its links, and one that only leads into it is left alone.
import graph
import ./chart { Chart, Link, Parentage }

// A link is named by its index in the chart.
pub type Move = climb(Parentage) | cross(Size)

// The links that were refused because of one loop, and its moves from child to parent.
pub data Loop { refused: List<Size>, moves: List<Move> }

pub fn refused_links(loops: [Loop]) -> Set<Size> {
  var refused = Set<Size>()
  for found in loops { refused.extend(found.refused) }
  refused
}

// What has been decided about a link. Only links that are kept or on trial can be crossed.
type Status = waiting | on_trial | kept | refused

// Returns loops whose refused links are all that have to go for the rest to make no loop.
pub fn find_loops(chart: Chart) -> List<Loop> {
  var statuses = List.filled(chart.links.size, Status.waiting), loops = List<Loop>()

  // Continuations go first, so that a mistaken cross-reference doesn't cut off a whole sheet.
  for is_continuation in [true, false] {
    for at, link in chart.links {
      if (link.reference is :continued_on(_)) == is_continuation { statuses[at] = :on_trial }
    }

    loop {
      shortest = Maze.of(chart, statuses).shortest_loops()
      if shortest.is_empty() { break }
      for found in shortest {
        for link in found.refused { statuses[link] = :refused }
      }

      loops.extend(shortest)
    }

    for edit status in statuses {
      if status is :on_trial { status = :kept }
    }
  }

  loops
}

// A move from one slot to another. The length of a loop counts only the links that are on trial.
type Edge { from: Size, to: Size, move: Move, is_on_trial: Bool = false }

// The part of the chart that has loops in it. `exits` has the edges that leave each slot.
type Maze { edges: List<Edge>, exits: List<List<Size>> }

fn Maze.of(chart: Chart, statuses: [Status]) -> Maze {
  var edges = chart.parentages.map(up => Edge { from: up.child, to: up.parent, move: :climb(up) })
  for at, link in chart.links {
    if statuses[at] is :waiting | :refused { continue }
    is_on_trial = statuses[at] is :on_trial
    edges.push(Edge { from: link.from, to: link.to, move: :cross(at), is_on_trial })
    edges.push(Edge { from: link.to, to: link.from, move: :cross(at), is_on_trial })
  }

  // A loop stays within one strongly connected component, which must have a climb inside it.
  routes = graph.Graph.from_edges(chart.slots.size, edges.map(edge => (edge.from, edge.to)))
    else panic("a chart's links and parentages name its own slots")
  component = routes.strongly_connected_components().labels
  edges.retain(edge => component[edge.from] == component[edge.to])
  tangled = Set.of(edges.filter(edge => edge.move is :climb(_)).map(edge => component[edge.from]))
  edges.retain(edge => tangled.has(component[edge.from]))

  var exits = List.filled(chart.slots.size, List<Size>())
  for at, edge in edges { exits[edge.from].push(at) }
  Maze { edges, exits }
}

// Returns loops of the least length, which between them refuse each link that's on any such loop.
fn Maze.shortest_loops(self) -> List<Loop> {
  // Most loops are one mistaken link, which is far quicker to find under a low limit.
  var limit = 1
  while limit < 2 * @edges.size {
    loops = @shortest_loops_within(limit)
    if not loops.is_empty() { return loops }
    limit *= 2
  }

  []
}

fn Maze.shortest_loops_within(self, limit: Int) -> List<Loop> {
  var search = graph.Search.new(2 * @exits.size)
  var least = limit, loops = List<Loop>(), blamed = Set<Size>()
  for first in @edges {
    if not first.is_on_trial { continue }
    length = @search_for_loop(edit search, first, least) else continue
    if length < least {
      least = length
      loops.clear()
      blamed.clear()
    }

    // One loop is enough to explain a link.
    if first.move is :cross(link) and blamed.has(link) { continue }
    path = search.paths.path(node(first.from, true)) else panic("the search has just reached it")
    route = [first] + path.edges.map(at => @edges[at])
    var refused = List<Size>()
    for edge in route {
      if edge.is_on_trial and edge.move is :cross(link) and blamed.add(link) { refused.push(link) }
    }

    loops.push(Loop { refused, moves: route.map(edge => edge.move) })
  }

  loops
}

// Returns the length of the shortest loop that begins with `first`, if it's within the limit.
fn Maze.search_for_loop(self, edit search: graph.Search, first: Edge, limit: Int) -> Int? {
  search.start([graph.Step { to: node(first.to, false), cost: 1 }])
  while search.next() is some((reached, length)) and length <= limit {
    if reached == node(first.from, true) { return length }
    for at in @exits[reached / 2] {
      edge = @edges[at]
      has_climbed = reached % 2 == 1 or edge.move is :climb(_)
      cost: u32 = if edge.is_on_trial { 1 } else { 0 }
      _ = search.relax(graph.Step { to: node(edge.to, has_climbed), cost, edge: u32(at) })
    }
  }

  none
}

// The search has two nodes for each slot, since coming back without a climb isn't a loop.
fn node(slot: Size, has_climbed: Bool) -> Size {
  2 * slot + if has_climbed { 1 } else { 0 }
}
