// Runs the command on two folders' copies of invented families.
import random
import server/scenarios { CommandResult, read_file, run_command, write_file }
import ./command_helpers { with_tool }
import ./family_generator { Invention, Pointer, Shape, invent, page_of, plain_numbers, spot_at }
import ./joining_model { Findings, written }
import ./old_reader { OldReader }
import ./sheet { Entry, Sheet }

// Writes the sheets in the folder, and returns their paths.
fn write_folder(folder: Str, sheets: [Sheet]) -> List<Text> {
  for page in sheets { write_file("{folder}/{page.number}", OldReader.write(page)) }
  sheets.map(page => "{folder}/{page.number}")
}

fn proofread(files: [Text]) -> CommandResult { run_command("--proofread {files.join(" ")}") }

fn first_copies(files: [Text]) -> List<Text> {
  files.group_by(file => copy file.cut('/').1 else "").values().map(group => group[0])
}

// The report on the first copies alone, with one more line.
fn with_copies_skipped(files: [Text]) -> CommandResult {
  firsts = first_copies(files)
  alone = proofread(firsts)
  (first_line, some(rest)) = alone.stdout.cut('\n') else panic("there's no report")
  count = files.size - firsts.size
  skipped = if count == 1 { "Skipped 1 copy." } else { "Skipped {count} copies." }
  CommandResult { ..alone, stdout: "{first_line}\n{skipped}\n{rest}" }
}

test "naming files again only adds the Skipped line" (shape: Shape, seed: u64) with scenarios {
  with_tool(() => {
    var rng = random.new(seed)
    sheets = invent(shape, edit rng).sheets(plain_numbers, ["Per", "?", "Pehr"], edit rng)
    var files = write_folder("a", sheets)
    for _ in 0..=rng.below(3) {
      again = files[rng.below(files.size)]
      files.insert(rng.below(files.size + 1), again)
    }

    expect proofread(files) == with_copies_skipped(files)
  })
}

// The other folder may repeat links, confirm a continuation, add a reference and lack one.
fn edited(invented: Invention, edit rng: random.Rng) -> Invention {
  var other = invented.with_repeats(edit rng)
  continuations =
    invented.pointers.filter(pointer => pointer.is_continuation and invented.spots.has(pointer.to))
  if rng.choice(continuations) is some(link) {
    other.pointers.push(Pointer { from: link.to, to: link.from, is_continuation: false })
  }

  if rng.below(4) == 0 {
    (from, to) = (rng.below(invented.spots.size), rng.below(invented.spots.size))
    other.pointers.push(Pointer {
      from: other.spots[from],
      to: other.spots[to],
      is_continuation: false,
    })
  }

  if rng.below(3) == 0 and not other.pointers.is_empty() {
    _ = other.pointers.remove(rng.below(other.pointers.size))
  }

  other
}

// The family for each way of taking each sheet from one folder or the other.
fn every_choice(a: Invention, b: Invention) -> List<Invention> {
  List.filled_by(1 << a.sheet_count, bits => {
    from_a = a.pointers.filter(pointer => (bits >> page_of(pointer.from)) % 2 == 0)
    from_b = b.pointers.filter(pointer => (bits >> page_of(pointer.from)) % 2 == 1)
    Invention { ..a, pointers: from_a + from_b }
  })
}

fn are_one(found: Findings, pointer: Pointer) -> Bool {
  person = Map.of_pairs(found.people)
  person.get(pointer.from) == person.get(pointer.to)
}

type Verdict = same_links | harmless | stops | stops_with_loop

fn all_pointers(a: Invention, b: Invention) -> List<Pointer> {
  (a.pointers + b.pointers).filter(pointer => pointer.from != pointer.to)
}

fn sure_pointers(a: Invention, b: Invention) -> List<Pointer> {
  choices = every_choice(a, b)
  all_pointers(a, b)
    .filter(link => choices.all(one => one.pointers.any(own => own.is_same_link(link))))
}

// A slow model, in the words of README.md.
fn verdict_on(a: Invention, b: Invention) -> Verdict {
  (all, sure) = (all_pointers(a, b), sure_pointers(a, b))
  if sure == all { return :same_links }
  shared = joining_model.expected(Invention { ..a, pointers: sure })
  if shared.refused_count > 0 { return :stops_with_loop }
  if all.all(link => sure.has(link) or are_one(shared, link)) { :harmless } else { :stops }
}

fn with_only(page: Sheet, sure: [Pointer]) -> Sheet {
  entries = page.entries.map(entry => {
    from = spot_at(page.number - 1, entry.number)
    references = entry.references.filter(reference => {
      to = spot_at(reference.target().sheet - 1, reference.target().number)
      written_here = Pointer { from, to, is_continuation: reference is :continued_on(_) }
      sure.any(link => link.is_same_link(written_here))
    })

    Entry { ..entry, references }
  })

  Sheet { ..page, entries }
}

// The refused links in a report on the first-named copies, with only their sure references.
fn loop_notice(files: [Text], sure: [Pointer]) -> Text {
  sheets = first_copies(files).map(file => OldReader.read(read_file(file) else panic("no file")))
  report = proofread(write_folder("sure", sheets.map(page => with_only(page, sure)))).stdout
  section = report.split_text("\n\n").first_where(block => block.starts_with("Refused links ("))
    else panic("no link is refused")
  "pedigree: the links that don't depend on the copies have a loop, so correct that first:\n"
    + "{section}\n"
}

// Whichever copies are used, the family is the same, and no file's reference goes unnoticed.
fn expect_no_harm(a: Invention, b: Invention) {
  first = joining_model.expected(a)
  for choice in every_choice(a, b) {
    found = joining_model.expected(choice)
    expect Findings { ..found, refused: first.refused, missing: first.missing } == first
    for link in a.pointers + b.pointers {
      expect are_one(found, link)
        or found.missing.has(written(link))
        or choice.pointers.any(own => own.is_same_link(link) and found.refused.has(written(own)))
    }
  }
}

fn check_folders(seed: u64) -> Verdict {
  var rng = random.new(seed)
  a = invent(:crowded, edit rng)
  b = edited(a, edit rng)
  var files = write_folder("a", a.sheets(plain_numbers, ["Per"], edit rng))
    + write_folder("b", b.sheets(plain_numbers, ["Per"], edit rng))
  verdict = verdict_on(a, b)
  for _ in 0..2 {
    rng.shuffle(edit files)
    ran = proofread(files)
    if verdict is :stops | :stops_with_loop {
      expect ran.exit_code == 2 and ran.stdout == ""
      rows = ran.stderr.lines()
      expect rows[1].contains("has a reference that another copy lacks")
      notice = if verdict is :stops { "" } else { loop_notice(files, sure_pointers(a, b)) }
      expect ran.stderr == "{rows[0]}\n{rows[1]}\n{notice}"
    } else {
      expect ran == with_copies_skipped(files)
    }
  }

  if verdict is :same_links | :harmless { expect_no_harm(a, b) }
  verdict
}

test "copies with other references are skipped as the model says, and only if that's harmless"
    with scenarios {
  set_time_limit(120s)
  with_tool(() => {
    verdicts = List.filled_by(1000, seed => check_folders(u64(seed)))
    for verdict in Verdict.all { expect verdicts.count(found => found == verdict) > 50 }
  })
}
