// What a report has to show, in its own words. Only claims use these, and the code in report.stet
// mustn't, or one slip would change both.
import ./chart { Parentage }
import ./conflicts { are_rivals, is_disputed, mix_roles }
import ./family { Family }
import ./loops { Loop, Move, is_real }
import ./sheet { Reference }
import ./showing { shows }

pub spec fn label(labels: [Text], slot: Int) -> [u8] {
  if labels.get(slot) is some(text) { text.bytes } else { [] }
}

pub spec fn statement(labels: [Text], up: Parentage) -> [u8] {
  words = if up.role is :father { " has the father " } else { " has the mother " }
  "    " + label(labels, up.child) + words + label(labels, up.parent) + "\n"
}

pub spec fn rivalry(labels: [Text], child: Int, is_of_fathers: Bool, group: [Parentage]) -> [u8] {
  words = if is_of_fathers { " has different fathers:\n" } else { " has different mothers:\n" }
  "  " + label(labels, child) + words + group.flat_map(up => statement(labels, up))
}

pub spec fn mix_up(labels: [Text], parent: Int, group: [Parentage]) -> [u8] {
  "  "
    + label(labels, parent)
    + " is both a father and a mother:\n"
    + group.flat_map(up => statement(labels, up))
}

// Any two statements that conflict are quoted together, below a row that says who and what's wrong.
pub spec fn shows_rivals(text: [u8], joined: Family, labels: [Text]) -> Bool {
  every a in joined.chart.parentages {
    every b in joined.chart.parentages {
      if are_rivals(joined.person_of, a, b) {
        any group: List<Parentage> {
          group.has(a)
            and group.has(b)
            and shows(text, rivalry(labels, joined.person_of[a.child], a.role is :father, group))
        }
      }
    }
  }
}

pub spec fn shows_mix_ups(text: [u8], joined: Family, labels: [Text]) -> Bool {
  every a in joined.chart.parentages {
    every b in joined.chart.parentages {
      if mix_roles(joined.person_of, a, b) {
        any group: List<Parentage> {
          group.has(a)
            and group.has(b)
            and shows(text, mix_up(labels, joined.person_of[a.parent], group))
        }
      }
    }
  }
}

// An entry and one of its references, as the sheet has them.
pub spec fn quotation(labels: [Text], from: Int, reference: Reference) -> [u8] {
  label(labels, from) + match reference {
    :continued_on(page) => " | continued on sheet " + signed_decimal(page)
    :same_as(place) =>
      " | same as sheet " + signed_decimal(place.sheet) + " no. " + signed_decimal(place.number)
  }
}

pub spec fn shows_loose_ends(text: [u8], joined: Family, labels: [Text]) -> Bool {
  every end in joined.chart.loose_ends {
    shows(text, "  " + quotation(labels, end.from, end.reference) + "\n")
  }
}

// A link has a row for each end that writes it, which is marked if they're different people.
pub spec fn step(joined: Family, labels: [Text], move: Move) -> [u8] {
  match move {
    :climb(up) => statement(labels, up)
    :cross(at) => {
      link = joined.chart.links.get(at) else return []
      is_joined = joined.person_of.get(link.from) == joined.person_of.get(link.to)
      link_row(labels, link.from, link.reference, is_joined)
        + if link.reply is some(reply) { link_row(labels, link.to, reply, is_joined) } else { [] }
    }
  }
}

spec fn link_row(labels: [Text], from: Int, reference: Reference, is_joined: Bool) -> [u8] {
  "    " + quotation(labels, from, reference) + if is_joined { "\n" } else { "  <- refused\n" }
}

pub spec fn story(joined: Family, labels: [Text], found: Loop) -> [u8] {
  "  "
    + label(labels, found.stops.first() else 0)
    + " would be their own ancestor:\n"
    + found.moves.flat_map(move => step(joined, labels, move))
}

// Each link whose ends are different people is explained by a real loop that it's in.
pub spec fn shows_refusals(text: [u8], joined: Family, labels: [Text]) -> Bool {
  every at, link in joined.chart.links {
    joined.person_of[link.from] == joined.person_of[link.to] or any found in joined.loops {
      is_real(joined.chart, found)
        and found.moves.has(:cross(at))
        and shows(text, story(joined, labels, found))
    }
  }
}

// No two claims conflict, and every reference has joined its two entries.
pub spec fn is_clean(joined: Family) -> Bool {
  (every up in joined.chart.parentages { not is_disputed(joined, up) })
    and (every link in joined.chart.links {
      joined.person_of[link.from] == joined.person_of[link.to]
    })
    and joined.chart.loose_ends.is_empty()
}
