// Puts a family into words. Each section begins with a blank line.
import big { Nat }
import ./chart { Parentage }
import ./conflicts { disputed_ties, is_disputed, mixed_roles, rival_parents }
import ./descent { Descent, number_on_one_sheet }
import ./family { Family }
import ./loops { Loop, Move }
import ./promises {
  is_clean, mix_up, quotation, rivalry, shows_loose_ends, shows_mix_ups, shows_refusals,
  shows_rivals, statement, step, story,
}
import ./proofreading { suggestions, with_different_names }
import ./showing { join_shows, shows }

pub type Report {
  joined: read Family,
  descent: Descent,
  labels: List<Text>,  // for each slot, as in "Anna Lind [1:1]"
}

pub fn Report.of(joined: Family) -> Report {
  Report { joined, descent: Descent.of(joined), labels: labels_of(joined) }
}

fn labels_of(joined: Family) -> List<Text> {
  joined.chart.slots.map(slot => "{printable(slot.name)} [{slot.place}]")
}

// A name can't control the terminal. The marks that right-to-left names need are kept, unlike the
// characters that begin or end a whole run of reordered text.
fn printable(name: Str) -> Text {
  var text = ""
  for char in name.chars {
    text.push_char(match char {
      '\t' => ' '
      '\u{200e}' | '\u{200f}' | '\u{61c}' => char
      else => if char.is_unsafe_to_print() { '\u{fffd}' } else { char }
    })
  }

  text
}

fn heading(title: Str, count: Int) -> Text { "\n" + title_row(title, count) }

fn title_row(title: Str, count: Int) -> Text { "{title} ({count})\n" }

// For each person, a row for each entry but their first.
fn Report.other_entries(self) -> List<Text> {
  var rows = List<Text>.filled(@labels.size, "")
  for slot, person in @joined.person_of {
    if slot != person { rows[person].add("    also {@labels[slot]}\n") }
  }

  rows
}

// The subjects and the distinct ancestors, each with their other entries.
pub fn Report.people(self) -> Text {
  counts = @descent.line_counts
  other_entries = @other_entries()
  var subjects = List<Text>(), ancestors = List<Text>()
  for person in @joined.people() {
    lines = if counts[person] == Nat.from_u64(1) { "" } else { ", on {counts[person]} lines" }
    text = "  {@labels[person]}{lines}\n{other_entries[person]}"
    if @joined.is_subject(person) { subjects.push(text) } else { ancestors.push(text) }
  }

  heading("Subjects", subjects.size)
    + subjects.join("")
    + heading("Distinct ancestors", ancestors.size)
    + ancestors.join("")
}

// Everything that's wrong with the charts, or none if nothing is.
pub fn Report.problems(self) -> Text? {
  claim shows_rivals(result else "", @joined, @labels)
  claim shows_mix_ups(result else "", @joined, @labels)
  claim shows_refusals(result else "", @joined, @labels)
  claim shows_loose_ends(result else "", @joined, @labels)
  claim (result is none) == is_clean(@joined)

  prove if @joined.refused.keys().first() is some(at) {
    @joined.refused.has(at)
      and @joined.person_of[@joined.chart.links[at].from]
        != @joined.person_of[@joined.chart.links[at].to]
  }

  text = @conflicts() + @refusals() + @loose_ends()
  if text.is_empty() { none } else { text }
}

fn Report.conflicts(self) -> Text {
  claim shows_rivals(result, @joined, @labels) and shows_mix_ups(result, @joined, @labels)
  claim result.is_empty() == not any up in @joined.chart.parentages { is_disputed(@joined, up) }

  rivalries = rival_parents(@joined)
  mix_ups = mixed_roles(@joined)
  found = rivalries.map(group => @rivalry(group)) + mix_ups.map(group => @mix_up(group))
  prove if rivalries.first() is some(group) {
    @joined.chart.parentages.has(group[0]) and is_disputed(@joined, group[0])
  }

  prove if mix_ups.first() is some(group) {
    @joined.chart.parentages.has(group[0]) and is_disputed(@joined, group[0])
  }

  if found.is_empty() { return "" }

  text = heading("Conflicting parent claims", found.size) + found.join("")
  proof join_shows(found)
  prove every item in found { shows(text, item) }
  prove every at, group in rivalries {
    shows(text, found[at])
      and shows(
        text,
        rivalry(@labels, @joined.person_of[group[0].child], group[0].role is :father, group),
      )
  }

  prove every at, group in mix_ups {
    shows(text, found[rivalries.size + at])
      and shows(text, mix_up(@labels, @joined.person_of[group[0].parent], group))
  }

  text
}

fn Report.rivalry(self, group: [Parentage]) -> Text {
  claim result
    == rivalry(@labels, @joined.person_of[group[0].child], group[0].role is :father, group)

  tie = @joined.between_people(group[0])
  "  {@labels[tie.child]} has different {tie.role.name}s:\n{statement_rows(@labels, group)}"
}

fn Report.mix_up(self, group: [Parentage]) -> Text {
  claim result == mix_up(@labels, @joined.person_of[group[0].parent], group)

  tie = @joined.between_people(group[0])
  "  {@labels[tie.parent]} is both a father and a mother:\n{statement_rows(@labels, group)}"
}

fn statement_rows(labels: [Text], parentages: [Parentage]) -> Text {
  claim result == parentages.flat_map(up => statement(labels, up))

  var text = ""
  for up in parentages {
    text.add("    {labels[up.child]} has the {up.role.name} {labels[up.parent]}\n")
  }

  text
}

fn Report.refusals(self) -> Text {
  claim shows_refusals(result, @joined, @labels)
  claim result.is_empty() == @joined.refused.is_empty()

  if @joined.refused.is_empty() { "" } else { "\n" + refusal_rows(@joined, @labels) }
}

// The refused links by themselves, for a run that stops with no report.
pub fn refusals_alone(joined: Family) -> Text { refusal_rows(joined, labels_of(joined)) }

fn refusal_rows(joined: Family, labels: [Text]) -> Text {
  claim shows_refusals(result, joined, labels)

  stories = joined.loops.map(found => loop_rows(joined, labels, found))
  text = title_row("Refused links", joined.refused.size) + stories.join("")
  proof join_shows(stories)

  text
}

fn loop_rows(joined: Family, labels: [Text], found: Loop) -> Text {
  claim result == story(joined, labels, found)

  var steps = ""
  for move in found.moves { steps.add(move_rows(joined, labels, move)) }
  "  {labels[found.stops[0]]} would be their own ancestor:\n{steps}"
}

fn move_rows(joined: Family, labels: [Text], move: Move) -> Text {
  claim result == step(joined, labels, move)

  match move {
    :climb(up) => statement_rows(labels, [up])
    :cross(index) => {
      link = joined.chart.links[index]
      verdict = if joined.refused.has(index) { "  <- refused" } else { "" }
      row = "    {labels[link.from]} | {link.reference}{verdict}\n"
      reply = link.reply else return row
      "{row}    {labels[link.to]} | {reply}{verdict}\n"
    }
  }
}

fn Report.loose_ends(self) -> Text {
  claim shows_loose_ends(result, @joined, @labels)
  claim result.is_empty() == @joined.chart.loose_ends.is_empty()

  ends = @joined.chart.loose_ends
  if ends.is_empty() { return "" }
  rows = ends.map(end => "  {@labels[end.from]} | {end.reference}\n")
  text = heading("References to missing entries", ends.size) + rows.join("")
  proof join_shows(rows)
  prove every at, end in ends {
    shows(text, rows[at]) and rows[at] == "  " + quotation(@labels, end.from, end.reference) + "\n"
  }

  text
}

// What --proofread adds. None of it is a problem, so it has no say in the exit code.
pub fn Report.proofreading(self) -> Text { @different_names() + @references_to_write() }

fn Report.different_names(self) -> Text {
  people = with_different_names(@joined)
  if people.is_empty() { return "" }
  other_entries = @other_entries()
  rows = people.map(person => "  {@labels[person]}\n{other_entries[person]}")
  heading("People with different names", people.size) + rows.join("")
}

fn Report.references_to_write(self) -> Text {
  title = "References to write"
  links = suggestions(@joined)
    else return heading(title, 0) + "  None is suggested until the refused links are corrected.\n"

  if links.is_empty() { return "" }
  rows = links.map(link => {
    "  {@labels[link.from]} | {link.reference}\n    which is {@labels[link.to]}\n"
  })

  heading(title, links.size) + rows.join("")
}

// Passes the text on a line at a time, since there may be more than would fit in memory.
pub fn Report.write_lines<E>(self, add: fn([u8]) fails E) {
  disputed = disputed_ties(@joined)
  counts = @descent.line_counts
  ancestors = @joined.people().filter(person => not @joined.is_subject(person))
  var total = Nat.zero()
  for ancestor in ancestors { total = total.add(counts[ancestor]) }

  add("\nLines of descent ({total})\n")
  for ancestor in ancestors {
    @descent.each_line(ancestor, line => {
      var text = "  no. {number_on_one_sheet(line)}: {@labels[ancestor]}"
      for tie in line { text.add(" > {@labels[tie.child]}") }
      if line.any(tie => disputed.has(tie)) { text.add(" (disputed)") }
      add(text + "\n")
    })
  }
}
