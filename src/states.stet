// Coming back to a node without a climb isn't a loop, so the search for loops goes from state to
// state, and has two states for each node.
part of loops

type State { node: Size, has_climbed: Bool }

// A loop that begins with this edge goes on from its start, and is complete when it gets to its
// end.
fn Edge.loop_start(self) -> State { State { node: @to, has_climbed: false } }
fn Edge.loop_end(self) -> State { State { node: @from, has_climbed: true } }

fn Edge.state_after(self, before: State) -> State {
  State { node: @to, has_climbed: before.has_climbed or @move is :climb(_) }
}

// graph.Search knows a state only by a number, so these three have to agree.
fn Tangle.new_search(self) -> graph.Search { graph.Search.new(2 * @node_count()) }

fn State.number(self) -> Size {
  2 * @node + if @has_climbed { 1 } else { 0 }
}

fn State.numbered(number: Size) -> State {
  State { node: number / 2, has_climbed: number % 2 == 1 }
}
