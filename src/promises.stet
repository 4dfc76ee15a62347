// What a report has to show, in its own words. Only claims use these, and the code in report.stet
// mustn't, or one slip would change both.
import ./chart { LooseEnd, Parentage }
import ./conflicts { are_rivals, mix_roles }
import ./family { Family }
import ./showing { shows }

pub spec fn label(labels: [Text], slot: Int) -> [u8] {
  if labels.get(slot) is some(text) { text.bytes } else { [] }
}

pub spec fn statement(labels: [Text], up: Parentage) -> [u8] {
  words = if up.role is :father { " has the father " } else { " has the mother " }
  "    " + label(labels, up.child) + words + label(labels, up.parent) + "\n"
}

pub spec fn rivalry(labels: [Text], child: Int, is_of_fathers: Bool, group: [Parentage]) -> [u8] {
  words = if is_of_fathers { " has different fathers:\n" } else { " has different mothers:\n" }
  "  " + label(labels, child) + words + group.flat_map(up => statement(labels, up))
}

pub spec fn mix_up(labels: [Text], parent: Int, group: [Parentage]) -> [u8] {
  "  "
    + label(labels, parent)
    + " is both a father and a mother:\n"
    + group.flat_map(up => statement(labels, up))
}

// Any two statements that conflict are quoted together, below a row that says who and what's wrong.
pub spec fn shows_rivals(text: [u8], joined: Family, labels: [Text]) -> Bool {
  every a in joined.chart.parentages {
    every b in joined.chart.parentages {
      if are_rivals(joined.person_of, a, b) {
        any group: List<Parentage> {
          group.has(a)
            and group.has(b)
            and shows(text, rivalry(labels, joined.person_of[a.child], a.role is :father, group))
        }
      }
    }
  }
}

pub spec fn shows_mix_ups(text: [u8], joined: Family, labels: [Text]) -> Bool {
  every a in joined.chart.parentages {
    every b in joined.chart.parentages {
      if mix_roles(joined.person_of, a, b) {
        any group: List<Parentage> {
          group.has(a)
            and group.has(b)
            and shows(text, mix_up(labels, joined.person_of[a.parent], group))
        }
      }
    }
  }
}
