// Chooses a tangle's gates, which are a few suspects such that every loop crosses one of them.
// The choice depends on the sheets' numbers, so gates only say where to search, and blame nothing.
part of loops

// `depth` is the place of the node's person on the path, and `via` is the edge that joined it.
type Mark = unseen | on_path(depth: Size, via: Size?) | leads_to_no_loop

// Nodes that links other than gates join, and the climbs from them that are still to be tried.
type Person { nodes: List<Size>, climbs: List<Size> = [] }

// Climbs from person to person, depth first. When the path meets itself, that loop's suspects
// become gates, which splits its people, so they're looked at again. Each such loop has a mistake
// that no earlier one had, so few mistakes make few gates, however large the family is.
fn Tangle.gates(self) -> Set<Size> {
  var gates = Set<Size>(), marks = List.filled(@node_count(), Mark.unseen), path = List<Person>()
  for root in 0..@node_count() {
    while marks[root] is not :leads_to_no_loop {
      if path.is_empty() { path.push(@person_at(root, 0, gates, edit marks)) }
      top = path.size - 1
      climb = path[top].climbs.last() else {
        for node in path.remove(top).nodes { marks[node] = :leads_to_no_loop }
        continue
      }

      parent = @edges[climb].to
      match marks[parent] {
        :leads_to_no_loop => _ = path[top].climbs.pop()
        :unseen => path.push(@person_at(parent, path.size, gates, edit marks))
        :on_path(depth, _) => {
          gates.extend(@suspects_that_join(parent, marks))
          for person in path.split_off(depth) {
            taken = person.climbs.last() else panic("the path goes on by a climb")
            gates.extend(@suspects_that_join(@edges[taken].from, marks))
            for node in person.nodes { marks[node] = :unseen }
          }
        }
      }
    }
  }

  gates
}

// Gathers a person from one of their nodes, and marks them as being on the path.
fn Tangle.person_at(
  self,
  start: Size,
  depth: Size,
  gates: Set<Size>,
  edit marks: [Mark],
) -> Person {
  var person = Person { nodes: [start] }, done = 0
  marks[start] = :on_path(depth, none)
  while done < person.nodes.size {
    for at in @exits[person.nodes[done]] {
      edge = @edges[at]
      if edge.move is :climb(_) {
        person.climbs.push(at)
      } else if marks[edge.to] is :unseen and not edge.crosses_any(gates) {
        marks[edge.to] = :on_path(depth, at)
        person.nodes.push(edge.to)
      }
    }

    done += 1
  }

  person
}

// Returns the suspects between a node on the path and the one that its person was gathered from.
fn Tangle.suspects_that_join(self, node: Size, marks: [Mark]) -> List<Size> {
  var links = List<Size>(), here = node
  while marks[here] is :on_path(_, some(via)) {
    if @edges[via].suspect is some(link) { links.push(link) }
    here = @edges[via].from
  }

  links
}
