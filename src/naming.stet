// Chooses the names of the articles' files.
import unicode

const max_slug_bytes = 80  // Well within what file systems allow.

// Returns a different name for each title. Of titles that are alike, the first gets the plain name.
pub fn file_names(titles: [Text]) -> List<Text> {
  var taken = Set<Text>(), last_suffix = Map<Text, Int>(), names = List<Text>()
  for title in titles {
    plain = slug(title)
    edit suffix = last_suffix.get_or_insert(plain, 1)
    var name = "{plain}.md"
    while taken.has(name) {
      suffix += 1
      name = "{plain}-{suffix}.md"
    }

    taken.add(name)
    names.push(name)
  }

  names
}

// Case and composition are folded, so that names also differ on a disk that ignores those.
fn slug(title: Str) -> Text {
  folded = unicode.nfc(unicode.fold_full(unicode.nfkc(title))).replace("'", "").replace("’", "")
  words = unicode.split_where(folded, c => not (unicode.is_letter(c) or unicode.is_digit(c)))
  joined = words.filter(word => not word.is_empty()).join("-")
  if joined.is_empty() { "article" } else { joined.first_bytes(max_slug_bytes).trim_chars("-") }
}

expect file_names(["Wi-Fi won't connect!", "../Écran noir", "???"])
  == ["wi-fi-wont-connect.md", "écran-noir.md", "article.md"]

expect file_names(["Reset", "Reset 2", "RESET", "reset 3"])
  == ["reset.md", "reset-2.md", "reset-3.md", "reset-3-2.md"]

test "no two titles get the same file" (titles: List<Text>) {
  expect Set.of(file_names(titles + titles)).size == 2 * titles.size
}
