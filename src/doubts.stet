// Finds a reference that makes it matter which copy of a sheet is used.
part of copies

// A reference, and where it's written. `file` is a position among all the sheets that were given.
pub data Mention { file: Size, from: Place, reference: Reference }

// `sure_family` is what the copies that are used give with only their sure links.
pub data Doubt { mention: Mention, sure_family: Family }

// A link that only some choices of copies have is harmless if the sure links, which they all have,
// join its ends, and none of those is refused. Then every choice has the same people and no loop.
// With a loop, even such a link could shift the blame.
fn doubtful_reference(given: [Sheet], used: [Sheet]) -> Doubt? {
  proved require stand_for(used, given) and has_each_sheet_once(used)
  proved require every page in used { has_each_number_once(page.entries) }

  claim if given.size == used.size { result is none }

  if given.size == used.size { return none }

  mentions = mentions_in(given)
  sure = sure_links(given, mentions)
  unsure = mentions.filter(mention => not sure.has(LinkKey.of(mention.from, mention.reference)))
  first_unsure = try unsure.first()

  joined = Family.join(Chart.of(used.map(page => with_only(page, sure))))
  var person_at = Map<Place, Size>()
  for at, slot in joined.chart.slots { person_at[slot.place] = joined.person_of[at] }
  unjoined = unsure.first_where(mention => {
    person_at.get(mention.reference.target()) != person_at[mention.from]
  })

  if unjoined is none and joined.refused.is_empty() { return none }
  Doubt { mention: unjoined else first_unsure, sure_family: joined }
}

// Leaves out references to their own entries, which change nothing.
fn mentions_in(given: [Sheet]) -> List<Mention> {
  var mentions = List<Mention>()
  for file, page in given {
    for entry in page.entries {
      from = Place { sheet: page.number, number: entry.number }
      for reference in entry.references {
        if reference.target() != from { mentions.push(Mention { file, from, reference }) }
      }
    }
  }

  mentions
}

// The links that are there whichever copies are used, since every copy of some sheet writes them.
fn sure_links(given: [Sheet], mentions: [Mention]) -> Set<LinkKey> {
  var copy_count = Map<Number, Int>()
  for page in given { copy_count.increment(page.number) }

  var writers = Map<(Number, LinkKey), Set<Size>>(), sure = Set<LinkKey>()
  for mention in mentions {
    link = LinkKey.of(mention.from, mention.reference)
    edit files = writers.get_or_insert((mention.from.sheet, link), Set())
    files.add(mention.file)
    if files.size == copy_count[mention.from.sheet] { sure.add(link) }
  }

  sure
}

fn with_only(page: Sheet, links: Set<LinkKey>) -> Sheet {
  entries = page.entries.map(entry => {
    from = Place { sheet: page.number, number: entry.number }
    references = entry.references.filter(reference => links.has(LinkKey.of(from, reference)))
    Entry { number: entry.number, name: entry.name, references }
  })

  Sheet { number: page.number, entries }
}
