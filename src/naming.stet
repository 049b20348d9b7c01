// Chooses articles' titles, and the names of their files.
import unicode
import ./likeness { is_blank, title_key }

const max_slug_bytes = 80   // Well within what file systems allow.
const max_name_bytes = 100  // This leaves room for a number and ".md" after any slug.

const max_title_characters = 60

// Makes a title from the first sentence of a step's text, for when the export gives none.
pub fn title_from(text: Str) -> Text {
  // An export has no blank text, but the proofs about titles cover any text at all.
  line = text.split('\n').first_where(line => not is_blank(line)) else return text
  sentence = first_sentence(line)
  words = unicode.split_suffix_where(sentence, c => c == '.' or c.is_space()).0
  start = unicode.first_graphemes(words, max_title_characters)
  if start != words { return start.cut_last(' ').0 + "…" }
  if is_blank(words) { sentence } else { words }
}

// A sentence has a letter in it, so the "1." of a list doesn't end one.
fn first_sentence(line: Str) -> Str {
  var has_letter = false
  for (at, c) in unicode.char_indices(line) {
    if unicode.is_letter(c) { has_letter = true }
    if not has_letter or c is not '.' | '?' | '!' | '؟' | '।' | '。' | '？' | '！' { continue }
    (closers, rest) = unicode.split_prefix_where(line[at + c.utf8_size()..], is_closer)
    (gap, next) = unicode.split_prefix_where(rest, after => after.is_space())

    // Chinese and Japanese have no space between sentences.
    is_set_off = not gap.is_empty() or (closers.is_empty() and c is '。' | '？' | '！')
    if is_set_off and not starts_with_small_word(next) { return line[..line.size - rest.size] }
  }

  line
}

fn is_closer(c: Char) -> Bool {
  c is '"' | '\'' or unicode.category(c) is :close_punctuation | :final_punctuation
}

// Such a word carries a sentence on, as after "e.g.", but one like "macOS" may start the next.
fn starts_with_small_word(text: Str) -> Bool {
  word = unicode.split_prefix_where(text, c => unicode.is_letter(c)).0
  not word.is_empty() and word.chars.all(c => unicode.is_lower(c))
}

// The titles that articles have so far, by their keys. `last_number` spares each search the numbers
// that earlier ones found taken.
pub type Titles { taken: Set<Text>, last_number: Map<Text, Int> = Map() }

pub fn Titles.new(flow_titles: [Text]) -> Titles {
  Titles { taken: Set.of(flow_titles.map(title_key)) }
}

// Returns the next article's title. That's `name`, with the lowest number from 2 on that makes it
// unlike all the earlier ones, if it needs one.
pub fn Titles.add(edit self, name: Str) -> Text {
  key = title_key(name)
  if @taken.add(key) { return name }
  edit number = @last_number.get_or_insert(key, 1)
  loop {
    number += 1
    title = "{name} ({number})"
    if @taken.add(title_key(title)) { return title }
  }
}

// The file names that an editor chose, by the positions of their articles. `all` also has those
// whose articles aren't written.
pub data GivenNames { of_article: Map<Size, Text> = Map(), all: Set<Text> = Set() }

// Returns a different name for each title. Given names are taken first. If several other articles
// would get one name, the first of them has it.
pub fn file_names(titles: [Text], given: GivenNames = GivenNames {}) -> List<Text> {
  claim are_as_given(result, given) and result.size == titles.size

  var taken = copy given.all, last_suffix = Map<Text, Int>(), names = List<Text>()
  for at, title in titles {
    invariant names.size == at and are_as_given(names, given)
    invariant every name in given.all { taken.has(name) }

    if given.of_article.get(at) is some(name) {
      names.push(name)
      continue
    }

    plain = slug(title)
    edit suffix = last_suffix.get_or_insert(plain, 1)
    var name = "{plain}.md"
    while taken.has(name) {
      suffix += 1
      name = "{plain}-{suffix}.md"
    }

    taken.add(name)
    names.push(name)
  }

  names
}

// An article that was given a name has it, and no other article has a name that was given.
pub spec fn are_as_given(names: [Text], given: GivenNames) -> Bool {
  every at, name in names {
    if given.of_article.get(at) is some(own) { name == own } else { not given.all.has(name) }
  }
}

// Whether this is folded words that are joined by hyphens, and then ".md".
pub fn is_well_spelled(name: Str) -> Bool {
  stem = name.strip_suffix(".md") else return false
  name.size <= max_name_bytes and not stem.is_empty() and hyphenate(stem) == stem
}

// Whether this is the title's name, perhaps with more words after it, such as a part's number.
pub fn is_named_after(name: Str, title: Str) -> Bool {
  rest = name.strip_prefix(slug(title)) else return false
  name.size <= max_name_bytes
    and (rest == ".md" or (rest.strip_prefix("-") is some(more) and is_well_spelled(more)))
}

fn slug(title: Str) -> Text {
  joined = hyphenate(title)
  if joined.is_empty() { "article" } else { joined.first_bytes(max_slug_bytes).trim_chars("-") }
}

// Case and composition are folded, so that names also differ on a disk that ignores those.
fn hyphenate(title: Str) -> Text {
  folded = unicode.nfc(unicode.fold_full(unicode.nfkc(title))).replace("'", "").replace("’", "")
  words = unicode
    .split_where(folded, c => not (starts_word(c) or is_visible_mark(c)))
    .map(word => unicode.split_prefix_where(word, c => not starts_word(c)).1)

  words.filter(word => not word.is_empty()).join("-")
}

fn starts_word(c: Char) -> Bool { unicode.is_letter(c) or unicode.is_digit(c) }

// An accent or a vowel sign, which is part of the word that it's on.
fn is_visible_mark(c: Char) -> Bool {
  unicode.category(c) is :nonspacing_mark | :spacing_mark | :enclosing_mark
    and not unicode.is_default_ignorable(c)
}

expect title_from("Call us. We're open all day.") == "Call us"
expect title_from("Is it on?\nLook closely.") == "Is it on?"
expect title_from("A" + " very".repeat(20)) == "A" + " very".repeat(11) + "…"
expect title_from(".") == "."

expect file_names(["Wi-Fi won't connect!", "../Écran noir", "???"])
  == ["wi-fi-wont-connect.md", "écran-noir.md", "article.md"]

expect file_names(["Reset", "Reset 2", "RESET", "reset 3"])
  == ["reset.md", "reset-2.md", "reset-3.md", "reset-3-2.md"]

test "no two titles get the same file" (titles: List<Text>) {
  expect Set.of(file_names(titles + titles)).size == 2 * titles.size
}
