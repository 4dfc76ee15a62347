// Nothing is proved of the rounds, so what they suggest is tried here before anyone sees it.
import ./chart { Chart, Link, points_to }
import ./family { Family, generations }
import ./merging { merge, respects }
import ./names { Names, agree, covers, key }
import ./refusals { puts_parents_higher, sound_charts_lose_no_link }

// `after` has the same entries, and each of its references was there before or is one of `links`.
pub spec fn adds_only(links: [Link], before: Chart, after: Chart) -> Bool {
  after.slots.size == before.slots.size and every at, slot in after.slots {
    slot.place == before.slots[at].place and every reference in slot.references {
      before.slots[at].references.has(reference)
        or any link in links { link.from == at and link.reference == reference }
    }
  }
}

// Any two entries that are one person in `person_of` were so before, or have names that agree.
pub spec fn joins_only_agreeing(before: Family, person_of: [Size]) -> Bool {
  person_of.size == before.chart.slots.size and every a, first in before.chart.slots {
    every b, second in before.chart.slots {
      if person_of[a] == person_of[b] and before.person_of[a] != before.person_of[b] {
        agree(first.name, second.name)
      }
    }
  }
}

// Whichever of the links are written, none is refused, and no names that don't agree are joined.
pub spec fn is_harmless(links: [Link], before: Family) -> Bool {
  every after: Family {
    if adds_only(links, before.chart, after.chart) {
      after.refused.is_empty() and joins_only_agreeing(before, after.person_of)
    }
  }
}

pub spec fn has_everyones_names(known: [Names], joined: Family) -> Bool {
  known.size == joined.person_of.size and every slot, person in joined.person_of {
    covers(known[person], key(joined.chart.slots[slot].name))
  }
}

pub spec fn name_their_ends(links: [Link], chart: Chart) -> Bool {
  every link in links {
    link.to < chart.slots.size and points_to(link.reference, chart.slots[link.to].place)
  }
}

// Panics if writing the links would do harm.
pub fn vet(links: [Link], joined: Family, known: [Names]) {
  proved require name_their_ends(links, joined.chart) and has_everyones_names(known, joined)

  claim is_harmless(links, joined)

  person_of = merge(joined.chart.slots.size, joined.chart.links + links)
  generation = generations(joined.chart.parentages, person_of)  // This panics if there's a loop.
  if not all_fit(joined, known, person_of) { panic("a suggestion joins names that don't agree") }

  spec rank = person_of.map(person => generation[person])
  prove every after: Family {
    if adds_only(links, joined.chart, after.chart) {
      after.refused.is_empty() and joins_only_agreeing(joined, after.person_of)
    }
  } by {
    writing_is_harmless(links, joined, after, person_of, rank)
  }
}

fn all_fit(joined: Family, known: [Names], person_of: [Size]) -> Bool {
  proved require has_everyones_names(known, joined) and person_of.size == joined.person_of.size
  proved require every slot, person in joined.person_of { person_of[slot] == person_of[person] }

  claim if result { joins_only_agreeing(joined, person_of) }

  var so_far = List.filled(person_of.size, Names.of("?"))
  for slot, person in joined.person_of {
    invariant so_far.size == person_of.size
    invariant every a, first in joined.chart.slots {
      if joined.person_of[a] < slot {
        person_of[a] < so_far.size and covers(so_far[person_of[a]], key(first.name))
      }
    }

    invariant every a, first in joined.chart.slots {
      every b, second in joined.chart.slots {
        if person_of[a] == person_of[b] and joined.person_of[a] < joined.person_of[b] < slot {
          agree(first.name, second.name)
        }
      }
    }

    if slot != person { continue }
    target = person_of[person]
    if not so_far[target].fit(known[person]) { return false }
    so_far[target] = so_far[target].together_with(known[person])
  }

  true
}

// Each link of `after` stays within one person of `person_of`, so it joins no more than that does.
proof fn writing_is_harmless(
  links: [Link],
  before: Family,
  after: Family,
  person_of: [Size],
  rank: [Size],
) {
  require name_their_ends(links, before.chart) and joins_only_agreeing(before, person_of)
  require respects(person_of, before.chart.links) and respects(person_of, links)
  require puts_parents_higher(rank, before.chart)
  require respects(rank, before.chart.links) and respects(rank, links)

  claim if adds_only(links, before.chart, after.chart) {
    after.refused.is_empty() and joins_only_agreeing(before, after.person_of)
  }

  if not adds_only(links, before.chart, after.chart) { return }
  links_are_respected(links, before.chart, after.chart, person_of)

  // They keep to one rank too, so none of them closes a loop.
  links_are_respected(links, before.chart, after.chart, rank)
  sound_charts_lose_no_link(after, rank)
}

proof fn links_are_respected(links: [Link], before: Chart, after: Chart, labels: [Size]) {
  require adds_only(links, before, after) and name_their_ends(links, before)
  require respects(labels, before.links) and respects(labels, links)

  claim respects(labels, after.links)
}
