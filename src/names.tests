import ./names_model { all_agree, names_agree }

fn fit(a: Str, b: Str) -> Bool { Names.of(a).fit(Names.of(b)) }

test "a name agrees with itself followed by a comma and anything" {
  expect fit("Per Lind", "per lind, b. 1750") and fit("Per Lind, b. 1750, of Ekeby", "Per Lind")
  expect fit("Per", "Per,")
  expect not fit("per lind, b. 1750", "Per Lind, b. 1790")
  expect not fit("Per", "Per Lind")
    and not fit("Per", "Persson")
    and not fit("Per", "Per , b. 1750")
  expect not fit("Per, b. 17", "Per, b. 1750") and not fit("Per,", "Per, b. 1750")
}

test "only a bare ? agrees with every name" {
  expect fit("?", "Per") and fit("Per", "?") and fit("?", "?") and fit("?", "?, b. 1750")
  expect not fit("?, b. 1750", "Per, b. 1750") and not fit("??", "Per") and not fit("Per?", "Per")
}

test "ASCII case and the width of a gap are ignored, and no other spelling" {
  expect fit("per \t LIND", "Per\tLind")
  expect not fit("Åsa", "åsa") and not fit("Märta", "Märtha") and not fit("PerLind", "Per Lind")
  expect not fit("Per,b. 1750", "Per, b. 1750") and not fit("Per\u{a0}Lind", "Per Lind")
}

// Every name of up to four of these characters.
fn short_names() -> List<Text> {
  var all = List<Text>(), latest: List<Text> = [""]
  for _ in 0..4 {
    latest = latest.flat_map(name => ["a", "A", ",", "?", " ", "\t"].map(more => "{name}{more}"))
    all.extend(latest)
  }

  all.filter(name => name.trim() == name)
}

test "any two short names agree as the model says" {
  all = short_names()
  for a in all {
    for b in all { expect (a, b, fit(a, b)) == (a, b, names_agree(a, b)) }
  }
}

fn together(names: [Text]) -> Names {
  var all = Names.of(names[0])
  for name in names[1..] { all = all.together_with(Names.of(name)) }
  all
}

test "several names answer together as they would one by one" {
  names: List<Text> = ["?", "a", "b", "a,1", "a,12", "a,2", "a,1,x", "a,1,y"]
  pairs = names.flat_map(a => names.map(b => copy [a, b][..]))
  for these in pairs {
    for those in pairs {
      expect together(these).fit(together(those)) == all_agree(these, those)

      all = together(these).together_with(together(those))
      expect all.is_forked != all_agree(these + those, these + those)
      for name in names {
        expect all.fit(Names.of(name)) == all_agree(these + those, [name])
      }
    }
  }
}
