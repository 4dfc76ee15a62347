// Finds the links that would make someone their own ancestor.
//
// A loop is a route that comes back to the slot where it began. It may cross a link in either
// direction, and climbs from a child to a parent at least once. A tangle is a set of slots that can
// all reach each other, and that has a loop in it.
//
// Trying the links one by one would blame whichever came last, and that depends on the sheets'
// numbers. So links are blamed only by the shape of their tangle, and ties are blamed together.
// A blamed link isn't always refused, since other links may join its ends. Family decides that.
//
// The part routes finds a tangle's shortest loops, the part gates says where to look for them, and
// the part states says what the search keeps track of.
part gates, routes, states

import graph
import ./chart { Chart, Parentage }
import ./sheet { Kind }

// A link is named by its index in the chart.
pub type Move = climb(Parentage) | cross(Size)

// The links that were blamed for one loop, its moves, and the slot that each move leaves.
pub data Loop { blamed: List<Size>, moves: List<Move>, stops: List<Size> }

// It begins with a climb, comes back without visiting a slot twice, and crosses all that it blames.
pub spec fn is_real(chart: Chart, found: Loop) -> Bool {
  found.stops.size == found.moves.size
    and found.moves.first() is some(:climb(_))
    and (every at, move in found.moves {
      goes_between(chart, move, found.stops[at], found.stops.get(at + 1) else found.stops[0])
    })
    and (every later, stop in found.stops { not found.stops[..later].has(stop) })
    and every link in found.blamed { found.moves.has(:cross(link)) }
}

pub spec fn goes_between(chart: Chart, move: Move, from: Size, to: Size) -> Bool {
  match move {
    :climb(up) => chart.parentages.has(up) and up.child == from and up.parent == to
    :cross(at) => chart.links.get(at) is some(link)
      and ((link.from == from and link.to == to) or (link.from == to and link.to == from))
  }
}

pub spec fn is_blamed(loops: [Loop], link: Size) -> Bool {
  any found in loops { found.blamed.has(link) }
}

pub fn blamed_links(loops: [Loop]) -> Set<Size> {
  claim every link in result { is_blamed(loops, link) }

  var blamed = Set<Size>()
  for found in loops { blamed.extend(found.blamed) }
  blamed
}

// A move from one node to another. `suspect` is its link, unless that has already been kept. The
// length of a loop is its number of suspects. `slots` is its ends, before a tangle renumbers them.
type Edge { from: Size, to: Size, slots: (Size, Size), move: Move, suspect: Size? = none }

fn Edge.of(from: Size, to: Size, move: Move, suspect: Size? = none) -> Edge {
  Edge { from, to, slots: (from, to), move, suspect }
}

fn Edge.crosses_any(self, suspects: Set<Size>) -> Bool {
  @suspect is some(link) and suspects.has(link)
}

// A loop's story is easiest to follow from a child to a parent, so it begins with a climb.
fn Loop.along(route: [Edge], take blamed: List<Size>) -> Loop {
  start = route.find_where(edge => edge.move is :climb(_)) else panic("a loop has a climb")
  edges = route[start..] + route[..start]
  Loop { blamed, moves: edges.map(edge => edge.move), stops: edges.map(edge => edge.slots.0) }
}

// Returns loops whose blamed links are all that have to go for the rest to make no loop.
pub fn find_loops(chart: Chart) -> List<Loop> {
  claim every found in result { is_real(chart, found) }

  // Nothing is proved of the search, so each loop is checked before a link is left out for it.
  loops = search_for_loops(chart)
  if not are_real(chart, loops) { panic("a link was blamed for a loop that isn't there") }
  loops
}

fn are_real(chart: Chart, loops: [Loop]) -> Bool {
  claim if result {
    every found in loops { is_real(chart, found) }
  }

  if loops.is_empty() { return true }
  parentages = Set.of(chart.parentages)
  loops.all(found => found.can_be_walked(chart, parentages))
}

fn Loop.can_be_walked(self, chart: Chart, parentages: Set<Parentage>) -> Bool {
  proved require every up in parentages { chart.parentages.has(up) }

  claim if result { is_real(chart, self) }

  if @stops.size != @moves.size or @moves.first() is not some(:climb(_)) { return false }

  var visited = Set<Size>()
  for at, move in @moves {
    invariant every done in 0..at {
      visited.has(@stops[done]) and not @stops[..done].has(@stops[done])
    }

    invariant every done in 0..at {
      goes_between(chart, @moves[done], @stops[done], @stops.get(done + 1) else @stops[0])
    }

    (from, to) = (@stops[at], @stops.get(at + 1) else @stops[0])
    is_step = match move {
      :climb(up) => parentages.has(up) and (up.child, up.parent) == (from, to)
      :cross(index) => chart.links.get(index) is some(link)
        and ((link.from, link.to) == (from, to) or (link.to, link.from) == (from, to))
    }

    if not is_step or not visited.add(from) { return false }
  }

  made = Set.of(@moves)
  @blamed.all(link => made.has(:cross(link)))
}

fn search_for_loops(chart: Chart) -> List<Loop> {
  var loops = List<Loop>()
  var edges = chart.parentages.map(up => Edge.of(up.child, up.parent, :climb(up)))

  // Continuations go first, so that a mistaken cross-reference doesn't cut off a whole sheet.
  for kind in [Kind.continuation, :cross_reference] {
    for at, link in chart.links {
      if link.reference.kind() != kind { continue }
      edges.push(Edge.of(link.from, link.to, :cross(at), suspect: at))
      edges.push(Edge.of(link.to, link.from, :cross(at), suspect: at))
    }

    loops.extend(untangle(chart.slots.size, edges))
    edges = without(edges, blamed_links(loops)).map(edge => Edge { ..edge, suspect: none })
  }

  loops
}

fn without(edges: [Edge], links: Set<Size>) -> List<Edge> {
  edges.filter(edge => not edge.crosses_any(links))
}

// Blames suspects until no loop is left.
fn untangle(node_count: Size, edges: [Edge]) -> List<Loop> {
  var loops = List<Loop>(), pending = Deque<Tangle>()
  for tangle in tangles(node_count, edges) { pending.push_back(tangle) }
  while pending.pop_front() is some(tangle) {
    found = if tangle.loop_with_culprits() is some(only) { [only] } else { tangle.shortest_loops() }
    rest = without(tangle.edges, blamed_links(found))
    for smaller in tangles(tangle.node_count(), rest) { pending.push_back(smaller) }
    loops.extend(found)
  }

  loops
}

// Its nodes are numbered from 0. For each node, `exits` has the indexes of the edges that leave it,
// and `arrivals` those of the edges that lead to it.
type Tangle { edges: List<Edge>, exits: List<List<Size>>, arrivals: List<List<Size>> }

fn Tangle.of(edges: [Edge]) -> Tangle {
  var numbers = Map<Size, Size>()
  for edge in edges { _ = numbers.get_or_insert(edge.from, numbers.size) }
  renumbered = edges.map(edge => Edge { ..edge, from: numbers[edge.from], to: numbers[edge.to] })
  var exits = List.filled(numbers.size, List<Size>()), arrivals = exits
  for at, edge in renumbered {
    exits[edge.from].push(at)
    arrivals[edge.to].push(at)
  }

  Tangle { edges: renumbered, exits, arrivals }
}

fn Tangle.node_count(self) -> Size { @exits.size }

// Labels each node, so that two have the same label if each can reach the other.
fn components(node_count: Size, edges: [Edge]) -> List<u32> {
  routes = graph.Graph.from_edges(node_count, edges.map(edge => (edge.from, edge.to)))
    else panic("edges only name nodes that exist")
  routes.strongly_connected_components().labels
}

fn tangles(node_count: Size, edges: [Edge]) -> List<Tangle> {
  label = components(node_count, edges)
  inner = edges.filter(edge => label[edge.from] == label[edge.to])
  groups = inner.group_by(edge => label[edge.from]).values()
  groups.filter(group => group.any(edge => edge.move is :climb(_))).map(group => Tangle.of(group))
}

// A culprit is a link that's on every loop of the tangle, as a single mistake is.
fn Tangle.is_culprit(self, link: Size) -> Bool {
  rest = @edges.filter(edge => edge.suspect != link)
  label = components(@node_count(), rest)
  not rest.any(edge => edge.move is :climb(_) and label[edge.from] == label[edge.to])
}

// Returns a loop that blames just the culprits, if there are any.
fn Tangle.loop_with_culprits(self) -> Loop? {
  var search = @new_search()
  any_suspect = @edges.first_where(edge => edge.suspect is not none)
    else panic("what has been kept makes no loop")
  suspects = Set.of(@route_from(edit search, any_suspect).filter_map(edge => edge.suspect))
  culprits = suspects.keys().filter(link => @is_culprit(link))
  culprit = try culprits.first()

  // That first route may have a detour, but the shorter way round through a culprit has none.
  routes =
    @edges.filter(edge => edge.suspect == culprit).map(edge => @route_from(edit search, edge))
  route = routes.min_by(edges => length_of(edges)) else panic("a link has two edges")
  Loop.along(route, culprits)
}
