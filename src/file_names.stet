// Spells the names of articles' files. The plan, the writer and the checker all go by this.
import unicode

const max_slug_bytes = 80   // Well within what file systems allow.
const max_name_bytes = 100  // This leaves room for a number and ".md" after any slug.

// The file names that an editor chose, by the positions of their articles. `all` also has those
// whose articles aren't written.
pub data GivenNames { of_article: Map<Size, Text> = Map(), all: Set<Text> = Set() }

// Returns a different name for each title. Given names are taken first. If several other articles
// would get one name, the first of them has it.
pub fn for_titles(titles: [Text], given: GivenNames = GivenNames {}) -> List<Text> {
  claim are_as_given(result, given) and result.size == titles.size

  var taken = copy given.all, last_suffix = Map<Text, Int>(), names = List<Text>()
  for at, title in titles {
    invariant names.size == at and are_as_given(names, given)
    invariant every name in given.all { taken.has(name) }

    if given.of_article.get(at) is some(name) {
      names.push(name)
      continue
    }

    plain = slug(title)
    edit suffix = last_suffix.get_or_insert(plain, 1)
    var name = "{plain}.md"
    while taken.has(name) {
      suffix += 1
      name = "{plain}-{suffix}.md"
    }

    taken.add(name)
    names.push(name)
  }

  names
}

// An article that was given a name has it, and no other article has a name that was given.
pub spec fn are_as_given(names: [Text], given: GivenNames) -> Bool {
  every at, name in names {
    if given.of_article.get(at) is some(own) { name == own } else { not given.all.has(name) }
  }
}

// Whether this is folded words that are joined by hyphens, and then ".md".
pub fn is_well_spelled(name: Str) -> Bool {
  stem = name.strip_suffix(".md") else return false
  name.size <= max_name_bytes and not stem.is_empty() and hyphenate(stem) == stem
}

// Whether this is the title's name, perhaps with more words after it, such as a part's number.
pub fn is_named_after(name: Str, title: Str) -> Bool {
  rest = name.strip_prefix(slug(title)) else return false
  name.size <= max_name_bytes
    and (rest == ".md" or (rest.strip_prefix("-") is some(more) and is_well_spelled(more)))
}

fn slug(title: Str) -> Text {
  joined = hyphenate(title)
  if joined.is_empty() { "article" } else { joined.first_bytes(max_slug_bytes).trim_chars("-") }
}

// Case and composition are folded, so that names also differ on a disk that ignores those.
fn hyphenate(title: Str) -> Text {
  folded = unicode.nfc(unicode.fold_full(unicode.nfkc(title))).replace("'", "").replace("’", "")
  words = unicode
    .split_where(folded, c => not (starts_word(c) or is_visible_mark(c)))
    .map(word => unicode.split_prefix_where(word, c => not starts_word(c)).1)

  words.filter(word => not word.is_empty()).join("-")
}

fn starts_word(c: Char) -> Bool { unicode.is_letter(c) or unicode.is_digit(c) }

// An accent or a vowel sign, which is part of the word that it's on.
fn is_visible_mark(c: Char) -> Bool {
  unicode.category(c) is :nonspacing_mark | :spacing_mark | :enclosing_mark
    and not unicode.is_default_ignorable(c)
}

expect for_titles(["Wi-Fi won't connect!", "../Écran noir", "???"])
  == ["wi-fi-wont-connect.md", "écran-noir.md", "article.md"]

expect for_titles(["Reset", "Reset 2", "RESET", "reset 3"])
  == ["reset.md", "reset-2.md", "reset-3.md", "reset-3-2.md"]

test "no two titles get the same file" (titles: List<Text>) {
  expect Set.of(for_titles(titles + titles)).size == 2 * titles.size
}
