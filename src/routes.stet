// Finds the shortest loops of a tangle. Two mistakes can put thousands of links on such loops, so
// there's a search from each gate, and not from each link.
part of loops

// Returns the loops to show for the links that are on the tangle's shortest loops.
//
// Which links those are depends only on the tangle's shape. But `covering_loops` takes them in
// order, and adds a loop for each one that has none yet, so where loops overlap, one order can need
// more loops than another. The tangle has its links in the order of the entries that write them,
// so writing a link back from an earlier entry can move it, and that mustn't change the number.
//
// So the number always comes from a second search, in an order that only the links' ends decide.
// The first search's loops are still shown if there are as many, since they follow the sheets.
fn Tangle.shortest_loops(self) -> List<Loop> {
  as_written = @covering_loops()
  blamed = blamed_links(as_written)

  // In these two cases every order needs as many loops, so the second search can be skipped.
  one_loop_has_all = as_written.size == 1
  each_is_its_own_loop = as_written.size == blamed.size
  if one_loop_has_all or each_is_its_own_loop { return as_written }

  by_ends = @covering_loops_by_ends(blamed)
  if by_ends.size == as_written.size { as_written } else { by_ends }
}

// Covers the blamed links again, with the edges in the order of their ends. The other suspects are
// on no shortest loop, so they're left out, which may split the tangle.
fn Tangle.covering_loops_by_ends(self, blamed: Set<Size>) -> List<Loop> {
  edges = @edges.filter(edge => edge.suspect is none or edge.crosses_any(blamed))
  smaller = tangles(@node_count(), edges.sorted_by(edge => edge.slots))
  smaller.flat_map(tangle => tangle.covering_loops())
}

// Returns loops of the least length, which between them blame each link that's on any such loop.
// A shortest loop has no detour, so a link that only leads into it is left alone.
fn Tangle.covering_loops(self) -> List<Loop> {
  var search = @new_search()
  var routes = Routes { route_of: List.filled(@edges.size, none) }
  (least, starts) = @best_starts(edit search)
  for first in starts { @add_routes(edit search, first, least, edit routes) }

  var loops = List<Loop>(), blamed = Set<Size>()
  for first, edge in @edges {
    link = edge.suspect else continue
    if blamed.has(link) { continue }  // One loop is enough to explain a link.
    route = (routes.beginning_with(first) else continue).map(at => @edges[at])
    fresh = route.filter_map(step => step.suspect).filter(suspect => not blamed.has(suspect))
    blamed.extend(fresh)
    loops.push(Loop.along(route, fresh))
  }

  loops
}

// Loops, as the indexes of their edges. `route_of` gives each edge one of them that it's on.
type Routes { all: List<List<Size>> = [], route_of: List<Size?> }

fn Routes.add(edit self, take route: List<Size>) {
  for at in route {
    if not @covers(at) { @route_of[at] = @all.size }
  }

  @all.push(route)
}

fn Routes.covers(self, edge: Size) -> Bool { @route_of[edge] is not none }

fn Routes.beginning_with(self, edge: Size) -> List<Size>? {
  route = @all[try @route_of[edge]]
  start = route.find(edge) else panic("an edge is on its route")
  route[start..] + route[..start]
}

// Returns the least length of a loop, and the gates' edges that are on a loop of that length.
fn Tangle.best_starts(self, edit search: graph.Search) -> (Int, List<Size>) {
  gates = @gates()

  // Most loops are short, and are far quicker to find under a low limit.
  var limit = 1, best = List<Size>()
  loop {
    for at, edge in @edges {
      if not edge.crosses_any(gates) { continue }
      length = @explore(edit search, edge, limit) else continue
      if length < limit { best.clear() }
      limit = length
      best.push(at)
    }

    if not best.is_empty() { return (limit, best) }
    limit *= 2
  }
}

// Covers each suspect that shares a loop of the least length with the edge `first`. They're found
// by walking back from the loop's end, along every edge that a shortest way there can take.
fn Tangle.add_routes(
  self,
  edit search: graph.Search,
  first: Size,
  least: Int,
  edit routes: Routes,
) {
  _ = @explore(edit search, @edges[first], least)
  end = @edges[first].loop_end()
  if not routes.covers(first) { routes.add([first] + way_to(search, end)) }

  var onward = Map<State, Hop>()  // for each state that the walk has met, its next hop to the end
  var pending: List<State> = [end]
  while pending.pop() is some(reached) {
    for hop in @last_hops(search, reached) {
      if @edges[hop.edge].suspect is not none and not routes.covers(hop.edge) {
        routes.add([first] + way_to(search, hop.from) + way_on(onward, hop))
      }

      if hop.from != end and not onward.has(hop.from) {
        onward[hop.from] = hop
        pending.push(hop.from)
      }
    }
  }
}

// An edge that leads from one state to another.
type Hop { from: State, edge: Size, to: State }

// Returns the last hop of every shortest way to a state. The search itself keeps only one.
fn Tangle.last_hops(self, search: graph.Search, to: State) -> List<Hop> {
  var hops = List<Hop>()
  for at in @arrivals[to.node] {
    edge = @edges[at]
    for has_climbed in [false, true] {
      from = State { node: edge.from, has_climbed }
      length = search.paths.cost(from.number()) else continue
      if edge.state_after(from) == to and length + edge.length() == search.paths.cost(to.number()) {
        hops.push(Hop { from, edge: at, to })
      }
    }
  }

  hops
}

fn way_to(search: graph.Search, reached: State) -> List<Size> {
  path = search.paths.path(reached.number()) else panic("the search has reached it")
  path.edges.map(at => Size(at))
}

fn way_on(onward: Map<State, Hop>, first: Hop) -> List<Size> {
  var edges: List<Size> = [first.edge], here = first.to
  while onward.get(here) is some(hop) {
    edges.push(hop.edge)
    here = hop.to
  }

  edges
}

fn length_of(route: [Edge]) -> Int { route.count(edge => edge.suspect is not none) }

// Returns the shortest loop that begins with the suspect `first`.
fn Tangle.route_from(self, edit search: graph.Search, first: Edge) -> List<Edge> {
  _ = @explore(edit search, first, Int.max_value())
  [first] + way_to(search, first.loop_end()).map(at => @edges[at])
}

// Returns the length of the shortest loop that begins with the suspect `first`, if it's within the
// limit. The search then has the shortest way to each state that's no further off than that.
fn Tangle.explore(self, edit search: graph.Search, first: Edge, limit: Int) -> Int? {
  var found: Int? = none

  // allow(slow-guard): the list that's checked has one item.
  search.start([graph.Step { to: first.loop_start().number(), cost: 1 }])
  while search.next() is some((number, length)) and length <= (found else limit) {
    reached = State.numbered(number)
    if reached == first.loop_end() { found = length }
    for at in @exits[reached.node] {
      edge = @edges[at]
      next = edge.state_after(reached)
      _ = search.relax(graph.Step { to: next.number(), cost: edge.length(), edge: u32(at) })
    }
  }

  found
}

fn Edge.length(self) -> u32 {
  if @suspect is none { 0 } else { 1 }
}
