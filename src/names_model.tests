// A slow model of when two names agree, in the words of README.md.

fn tidied(name: Str) -> Text {
  var text = name.lower_ascii().replace("\t", " ")
  while text.contains("  ") { text = text.replace("  ", " ") }
  text
}

pub fn names_agree(first: Str, second: Str) -> Bool {
  (a, b) = (tidied(first), tidied(second))
  a == "?" or b == "?" or a == b or a.starts_with("{b},") or b.starts_with("{a},")
}

pub fn all_agree(these: [Text], those: [Text]) -> Bool {
  these.all(a => those.all(b => names_agree(a, b)))
}
