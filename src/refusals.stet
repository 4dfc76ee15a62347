// What a refusal means to the people who wrote the sheets. These are only proofs.
import ./chart { Chart }
import ./family { Family }
import ./loops { Loop, is_blamed, is_real, goes_between }
import ./merging { respects }

// Whether `rank` gives each slot a number, and each parent a higher one than their child.
pub spec fn puts_parents_higher(rank: [Size], chart: Chart) -> Bool {
  rank.size == chart.slots.size
    and every up in chart.parentages { rank[up.parent] > rank[up.child] }
}

// If the entries can be put in generations so that every link stays within one, then nobody would
// be their own ancestor, and no link is refused.
pub proof fn sound_charts_lose_no_link(joined: Family, rank: [Size]) {
  require puts_parents_higher(rank, joined.chart) and respects(rank, joined.chart.links)

  claim joined.refused.is_empty() and joined.loops.is_empty()

  if joined.loops.first() is some(found) { some_link_changes_rank(joined.chart, found, rank) }
  if joined.refused.keys().first() is some(link) { refused_links_close_loops(joined, link) }
}

// Each refused link is explained by a loop that it's in.
pub proof fn refused_links_close_loops(joined: Family, link: Size) {
  require joined.refused.has(link)

  claim any found in joined.loops {
    is_real(joined.chart, found) and found.moves.has(:cross(link))
  }

  prove joined.person_of[joined.chart.links[link].from]
    != joined.person_of[joined.chart.links[link].to]
}

// No loop is shown without a refused link in it.
pub proof fn loops_have_refused_links(joined: Family, found: Loop) {
  require joined.loops.has(found)

  claim any link in joined.refused { found.moves.has(:cross(link)) }

  rank = joined.person_of.map(person => joined.generation[person])
  some_link_changes_rank(joined.chart, found, rank)
}

spec fn stays_level(chart: Chart, found: Loop, rank: [Size]) -> Bool {
  every move in found.moves {
    if move is :cross(at) and chart.links.get(at) is some(link) {
      rank.get(link.from) == rank.get(link.to)
    }
  }
}

// A loop climbs, so it can only come back to where it began by a link between different ranks.
proof fn some_link_changes_rank(chart: Chart, found: Loop, rank: [Size]) {
  require is_real(chart, found) and puts_parents_higher(rank, chart)

  claim not stays_level(chart, found, rank)

  if stays_level(chart, found, rank) { keeps_rising(chart, found, rank, found.moves.size - 1) }
}

proof fn keeps_rising(chart: Chart, found: Loop, rank: [Size], at: Int) {
  require is_real(chart, found) and puts_parents_higher(rank, chart)
  require stays_level(chart, found, rank) and 0 <= at < found.moves.size

  claim rank.get(found.stops.get(at + 1) else found.stops[0]) is some(reached)
    and rank.get(found.stops[0]) is some(first)
    and reached > first

  if at > 0 { keeps_rising(chart, found, rank, at - 1) }
}
