// Joins a chart's slots into people.
import graph
import ./chart { Chart, Link, Parentage }
import ./loops { Loop, find_loops, refused_links }
import ./merging { merge }

// A person is named by the index of the first slot that holds them.
pub type Family {
  pub readonly chart: Chart,
  pub readonly loops: List<Loop>,
  pub readonly person_of: List<Size>,   // for each slot
  pub readonly generation: List<Size>,  // for each person, the longest way down to a subject
}

pub fn Family.join(take chart: Chart) -> Family {
  loops = find_loops(chart)
  person_of = merge(chart.slots.size, kept_links(chart.links, loops))
  generation = generations(chart.parentages, person_of)
  Family { chart, loops, person_of, generation }
}

fn kept_links(links: [Link], loops: [Loop]) -> List<Link> {
  refused = refused_links(loops)
  var kept = List<Link>()
  for at, link in links {
    if not refused.has(at) { kept.push(link) }
  }

  kept
}

fn generations(parentages: [Parentage], person_of: [Size]) -> List<Size> {
  edges = parentages.map(up => (Int(person_of[up.parent]), Int(person_of[up.child])))
  children = graph.Graph.from_edges(person_of.size, edges) else panic("each person is a slot")
  children_first = children.reverse_toposort() catch _ { panic("a loop wasn't refused") }
  var generation = List<Size>.filled(person_of.size, 0)
  for person in children_first {
    for child in children.successors(person) {
      generation[person] = max(generation[person], generation[child] + 1)
    }
  }

  generation
}

// Everyone, once each, in the order of their first slots.
pub fn Family.people(self) -> List<Size> {
  var people = List<Size>()
  for slot, person in @person_of {
    if person == slot { people.push(person) }
  }

  people
}

// A subject is nobody's parent. Everyone else is an ancestor.
pub fn Family.is_subject(self, person: Size) -> Bool { @generation[person] == 0 }

// What a sheet's statement about two slots says about their people.
pub fn Family.between_people(self, stated: Parentage) -> Parentage {
  Parentage {
    child: @person_of[stated.child],
    parent: @person_of[stated.parent],
    role: stated.role,
  }
}

// Who is whose parent. What several sheets repeat is here once.
pub fn Family.ties(self) -> List<Parentage> {
  Set.of(@chart.parentages.map(stated => @between_people(stated))).keys()
}
