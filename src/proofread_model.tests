// A slow model of proofreading, which does each step of each round afresh, as README.md words it.
// It knows a person only by one of their spots, so it can't see a sheet's number.
import ./family_generator { Invention }
import ./names_model { all_agree }

// Each spot's name, and its person.
pub data Cast { invented: Invention, names: Map<Int, Text>, person: Map<Int, Int> }

pub fn Cast.everyone(self) -> List<Int> { Set.of(@person.values()).keys() }

pub fn Cast.spots_of(self, who: Int) -> List<Int> {
  @invented.spots.filter(spot => @person[spot] == who)
}

pub fn Cast.fit(self, a: Int, b: Int) -> Bool {
  all_agree(@spots_of(a).map(spot => @names[spot]), @spots_of(b).map(spot => @names[spot]))
}

data Tie { child: Int, parent: Int, role: Text }

fn Cast.ties(self) -> List<Tie> {
  @invented.spots.flat_map(child => {
    @invented.parents(child)
      .map((role, parent) => { Tie { child: @person[child], parent: @person[parent], role } })
  })
}

fn Cast.groups(self) -> List<List<Int>> {
  all = @ties()
  ties = all.filter(a => not all.any(b => b.parent == a.parent and b.role != a.role))
  var groups = @everyone().map(who => List.filled(1, who))
  for a in ties {
    for b in ties {
      if a.child != b.child or a.role != b.role or not @fit(a.parent, b.parent) { continue }
      chained = groups.filter(group => group.has(a.parent) or group.has(b.parent))
      groups.retain(group => not chained.has(group))
      groups.push(chained.flat_map(group => group).sorted())
    }
  }

  groups.filter(group => group.size > 1)
}

fn Cast.joining(self, groups: [List<Int>]) -> Cast {
  person = Map.of(@invented.spots, spot => {
    (spot, groups.first_where(group => group.has(@person[spot]))?.first() else @person[spot])
  })

  Cast { ..self, person }
}

fn is_own_ancestor(ties: [Tie], who: Int) -> Bool {
  var above = List<Int>(), pending: List<Int> = [who]
  while pending.pop() is some(child) {
    for tie in ties {
      if tie.child == child and not above.has(tie.parent) {
        above.push(tie.parent)
        pending.push(tie.parent)
      }
    }
  }

  above.has(who)
}

// How the rounds end, and what happened on the way, to show that the tests reach each case.
pub data Rounds {
  cast: Cast,
  count: Int = 0,
  had_misfit: Bool = false,
  looped: Set<Int> = Set(),   // people who were held back for a loop
  had_release: Bool = false,  // whether any of them was joined later
}

pub fn Rounds.of(cast: Cast) -> Rounds {
  var rounds = Rounds { cast }
  loop {
    now = rounds.cast
    groups = now.groups()
    fitting = groups.filter(group => group.all(a => group.all(b => a == b or now.fit(a, b))))
    supposed = now.joining(fitting).ties()
    rest = fitting.filter(group => not is_own_ancestor(supposed, group[0]))

    if fitting != groups { rounds.had_misfit = true }
    if rest.any(group => group.any(who => rounds.looped.has(who))) { rounds.had_release = true }
    for group in fitting.filter(group => not rest.has(group)) { rounds.looped.extend(group) }
    if rest.is_empty() { return rounds }

    rounds.cast = now.joining(rest)
    rounds.count += 1
  }
}
