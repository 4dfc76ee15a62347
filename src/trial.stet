// Works out, in rounds, who would be one person if every safe match were written down.
//
// README.md has each round look at everyone afresh, but long charts need thousands of rounds. This
// gets the same answer from what the last round changed, because of two facts:
// - Joining adds names, so people who don't fit never will. A new match needs a newly joined child.
// - A group that's held back keeps its people as they are, and so its matches. It can only grow.
import graph
import ./conflicts { mixed_roles }
import ./family { Family }
import ./names { Names }

// Someone who's only ever a father, or only ever a mother.
type Parent { is_father: Bool, person: Size }

// People that chains of matches connect. `names` has the names of them all.
type Group { members: List<Size>, names: Names, all_fit: Bool = true }

// A person or a group is named by its first slot.
type Trial {
  joined: read Family,
  names: List<Names>,  // for each person
  parents: List<List<Parent>>,  // for each person. One may since have been joined to another.
  heights: List<Size?>,  // for each person, above their children's, or none if they're on a loop
  people: graph.UnionFind = graph.UnionFind.new(),
  chains: graph.UnionFind = graph.UnionFind.new(),  // each person's group
  groups: Map<Size, Group> = Map(),                 // those of several people, until they're joined
}

// Returns, for each slot, the first slot of the person that it would be. `names` has each person's.
pub fn join_on_trial(joined: Family, take names: List<Names>) -> List<Size> {
  heights = joined.generation.map(height => some(height))
  var trial = Trial { joined, names, parents: parents_who_can_match(joined), heights }
  var newly_joined = joined.people()
  while not newly_joined.is_empty() { newly_joined = trial.round(newly_joined) }
  joined.person_of.map(person => trial.people.find(person))
}

// Fathers only match fathers, so no round changes who is both a father and a mother.
fn parents_who_can_match(joined: Family) -> List<List<Parent>> {
  mixed = Set.of(mixed_roles(joined).map(claims => joined.person_of[claims[0].parent]))
  var parents = List.filled(joined.person_of.size, List<Parent>())
  for tie in joined.ties() {
    if mixed.has(tie.parent) { continue }
    parents[tie.child].push(Parent { is_father: tie.role is :father, person: tie.parent })
  }

  parents
}

// Returns the people that this round has made.
fn Trial.round(edit self, newly_joined: [Size]) -> List<Size> {
  var matched = List<Size>()
  for child in newly_joined {
    for (a, b) in @matches_above(child) {
      if @connect(a, b) { matched.push(a) }
    }
  }

  grown = Set.of(matched.map(person => @chains.find(person))).keys()
  ready = if grown.all(group => @is_level(group)) {
    grown.filter(group => @groups[group].all_fit)
  } else {
    @groups_off_loops()
  }

  for group in ready { @join(group) }
  ready
}

// Returns enough of the matches among a child's parents to connect all of them that match.
fn Trial.matches_above(edit self, child: Size) -> List<(Size, Size)> {
  for edit parent in @parents[child] { parent.person = @people.find(parent.person) }
  @parents[child] = Set.of(@parents[child]).keys()

  // In this order, each parent comes right before all those whose names imply theirs.
  sorted = @parents[child].sorted_by(parent => {
    (parent.is_father, @names[parent.person].stem[..], @names[parent.person].is_forked)
  })

  var matches = List<(Size, Size)>(), vaguest = sorted.first() else return []
  for parent in sorted[1..] {
    if parent.is_father == vaguest.is_father
        and @names[vaguest.person].are_implied_by(@names[parent.person]) {
      matches.push((vaguest.person, parent.person))
    } else {
      vaguest = parent
    }
  }

  matches
}

// Puts two people's groups together, and returns false if they already were.
fn Trial.connect(edit self, a: Size, b: Size) -> Bool {
  (first, second) = (@chains.find(a), @chains.find(b))
  if not @chains.union(first, second) { return false }

  var larger = @take_group(first), smaller = @take_group(second)
  if larger.members.size < smaller.members.size { swap(edit larger, edit smaller) }
  larger.members.extend(smaller.members)
  larger.all_fit = larger.all_fit and smaller.all_fit and larger.names.fit(smaller.names)
  larger.names = larger.names.together_with(smaller.names)
  @groups[min(first, second)] = larger
  true
}

// Someone who matches nobody is a group of one.
fn Trial.take_group(edit self, first: Size) -> Group {
  @groups.swap_remove(first) else Group { members: [first], names: @names[first] }
}

// People of one height can be joined without making a loop. None of them was on a loop before, so
// their group frees no other from one, whether they fit or not. So most rounds need no search.
fn Trial.is_level(self, first: Size) -> Bool {
  height = @heights[first] else return false
  @groups[first].members.all(member => @heights[member] == height)
}

// Supposes that each group whose people all fit were one person, and returns those that wouldn't
// be their own ancestors. It searches the whole family, and works out the heights again.
fn Trial.groups_off_loops(edit self) -> List<Size> {
  fitting = @groups.filter_map((first, group) => if group.all_fit { first } else { none })
  var supposed = copy @people
  for first in fitting {
    for member in @groups[first].members { _ = supposed.union(first, member) }
  }

  node_of = @joined.person_of.map(person => supposed.find(person))
  edges = @joined.chart.parentages.map(up => (Int(node_of[up.parent]), Int(node_of[up.child])))
  children = graph.Graph.from_edges(node_of.size, edges) else panic("each person is a slot")
  heights = heights_in(children)
  @heights = node_of.map(node => heights[node])
  fitting.filter(first => heights[first] is not none)
}

// Returns each node's longest way down, with a loop as one step, or none for a node that's on one.
fn heights_in(children: graph.Graph) -> List<Size?> {
  components = children.strongly_connected_components()
  label = components.labels
  var heights = List<Size>.filled(components.count, 0)
  for node in components.order {
    for child in children.successors(node) {
      if label[child] == label[node] { continue }
      heights[label[node]] = max(heights[label[node]], heights[label[child]] + 1)
    }
  }

  List.filled_by(label.size, node => {
    if children.is_on_cycle(components, node) { none } else { heights[label[node]] }
  })
}

// Makes a group one person, with all their names and parents.
fn Trial.join(edit self, first: Size) {
  group = @take_group(first)
  for member in group.members {
    if @people.union(first, member) {
      parents = replace(edit @parents[member], [])
      @parents[first].append(parents)
    }
  }

  @names[first] = group.names
}
