// Joins a chart's slots into people.
import graph
import ./chart { Chart, Link, Parentage, Role }
import ./loops { Loop, blamed_links, find_loops, is_blamed, is_real }
import ./merging { joins_only_linked, merge, respects }

// A person is named by the index of the first slot that holds them.
pub type Family {
  pub readonly chart: Chart,
  pub readonly loops: List<Loop>,
  pub readonly refused: Set<Size>,      // links, by their indexes in the chart
  pub readonly person_of: List<Size>,   // for each slot
  pub readonly generation: List<Size>,  // for each person, the longest way down to a subject
}
  claim @person_of.size == @chart.slots.size and @generation.size == @chart.slots.size
  claim every slot, person in @person_of { person <= slot and @person_of[person] == person }

  // People are merged by every link that isn't blamed for a loop.
  claim every at, link in @chart.links {
    is_blamed(@loops, at) or @person_of[link.from] == @person_of[link.to]
  }

  claim every found in @loops { is_real(@chart, found) }

  // A link is refused exactly when its ends are different people.
  claim every at, link in @chart.links {
    @refused.has(at) == (@person_of[link.from] != @person_of[link.to])
  }
  claim every at in @refused { at < @chart.links.size }

  // They're merged only through links, and through none that's refused.
  claim joins_only_linked(@person_of, accepted_links(@chart.links, @person_of))

  claim every up in @chart.parentages {
    @generation[@person_of[up.parent]] > @generation[@person_of[up.child]]
  }
  claim every person, height in @generation {
    height == 0 or is_a_parent(@chart.parentages, @person_of, person)
  }

pub spec fn is_a_parent(parentages: [Parentage], person_of: [Size], person: Int) -> Bool {
  any up in parentages {
    person_of.get(up.parent) is some(parent) and parent == person
  }
}

// The links whose ends are one person.
pub spec fn accepted_links(links: [Link], person_of: [Size]) -> [Link] {
  links.filter(link => person_of.get(link.from) == person_of.get(link.to))
}

// However far up a line goes, from parent to parent, it never comes back to where it began.
pub proof fn nobody_is_their_own_ancestor(joined: Family, line: [Parentage]) {
  require line.size > 0 and every up in line { joined.chart.parentages.has(up) }
  require every at in 1..line.size {
    joined.person_of[line[at].child] == joined.person_of[line[at - 1].parent]
  }

  claim joined.person_of[line[line.size - 1].parent] != joined.person_of[line[0].child]
  claim joined.generation[joined.person_of[line[line.size - 1].parent]]
    > joined.generation[joined.person_of[line[0].child]]

  if line.size > 1 { nobody_is_their_own_ancestor(joined, line[..line.size - 1]) }
}

pub fn Family.join(take chart: Chart) -> Family {
  claim result.chart == old chart

  loops = find_loops(chart)
  kept = kept_links(chart.links, loops)
  person_of = merge(chart.slots.size, kept)
  generation = generations(chart.parentages, person_of)
  refused = unjoined_links(chart.links, person_of)
  Family { chart, loops, refused, person_of, generation }
}

fn kept_links(links: [Link], loops: [Loop]) -> List<Link> {
  claim every link in result { links.has(link) }
  claim every at, link in links { is_blamed(loops, at) or result.has(link) }

  blamed = blamed_links(loops)
  var kept = List<Link>()
  for at, link in links {
    if not blamed.has(at) { kept.push(link) }
  }

  kept
}

// Leaving a link out doesn't always keep its ends apart, since other links may join them.
fn unjoined_links(links: [Link], person_of: [Size]) -> Set<Size> {
  claim every at in result { at < links.size }
  claim every at, link in links {
    result.has(at) == (person_of[link.from] != person_of[link.to])
  }

  var unjoined = Set<Size>()
  for at, link in links {
    if person_of[link.from] != person_of[link.to] { unjoined.add(at) }
  }

  unjoined
}

pub fn generations(parentages: [Parentage], person_of: [Size]) -> List<Size> {
  claim result.size == person_of.size
  claim every up in parentages { result[person_of[up.parent]] > result[person_of[up.child]] }
  claim every person, height in result { height == 0 or is_a_parent(parentages, person_of, person) }

  edges = parentages.map(up => (Int(person_of[up.parent]), Int(person_of[up.child])))
  children = graph.Graph.from_edges(person_of.size, edges) else panic("each person is a slot")
  children_first = children.reverse_toposort() catch _ { panic("a loop wasn't refused") }
  var generation = List<Size>.filled(person_of.size, 0)
  for person in children_first {
    for child in children.successors(person) {
      generation[person] = max(generation[person], generation[child] + 1)
    }
  }

  // Nothing is proved of the search for loops, so its result is checked here.
  if not parentages.all(up => generation[person_of[up.parent]] > generation[person_of[up.child]]) {
    panic("a parent isn't in an earlier generation than their child")
  }

  generation
}

// Everyone, once each, in the order of their first slots.
pub fn Family.people(self) -> List<Size> {
  claim every person in @person_of { result.has(person) }
  claim every person in result { person < @person_of.size and @person_of[person] == person }
  claim every at in 1..result.size { result[at - 1] < result[at] }

  var people = List<Size>()
  for slot, person in @person_of {
    if person == slot { people.push(person) }
  }

  people
}

// A subject is nobody's parent. Everyone else is an ancestor.
pub fn Family.is_subject(self, person: Size) -> Bool {
  claim result == not is_a_parent(@chart.parentages, @person_of, person)

  @generation[person] == 0
}

// One person is the father or the mother of another. A Parentage says that of two slots.
pub data Tie { child: Size, parent: Size, role: Role }

// What a sheet's statement about two slots says about their people.
pub spec fn tie_of(person_of: [Size], stated: Parentage) -> Tie {
  Tie { child: person_of[stated.child], parent: person_of[stated.parent], role: stated.role }
}

pub fn Family.between_people(self, stated: Parentage) -> Tie {
  claim result == tie_of(@person_of, stated)

  Tie { child: @person_of[stated.child], parent: @person_of[stated.parent], role: stated.role }
}

// Who is whose parent. What several sheets repeat is here once.
pub fn Family.ties(self) -> List<Tie> {
  claim every stated in @chart.parentages { result.has(tie_of(@person_of, stated)) }
  claim every tie in result {
    any stated in @chart.parentages { tie == tie_of(@person_of, stated) }
  }

  claim every tie in result { result.count_of(tie) == 1 }

  Set.of(@chart.parentages.map(stated => @between_people(stated))).keys()
}
