// Cuts a title from a step's text. The writer and the checker both go by this.
import unicode
import ./likeness { is_blank }

const max_title_characters = 60

// Makes a title from the first sentence of a step's text, for when the export gives none.
pub fn title_from(text: Str) -> Text {
  // An export has no blank text, but the proofs about titles cover any text at all.
  line = text.split('\n').first_where(line => not is_blank(line)) else return text
  sentence = first_sentence(line)
  words = unicode.split_suffix_where(sentence, c => c == '.' or c.is_space()).0
  start = unicode.first_graphemes(words, max_title_characters)
  if start != words { return start.cut_last(' ').0 + "…" }
  if is_blank(words) { sentence } else { words }
}

// A sentence has a letter in it, so the "1." of a list doesn't end one.
fn first_sentence(line: Str) -> Str {
  var has_letter = false
  for (at, c) in unicode.char_indices(line) {
    if unicode.is_letter(c) { has_letter = true }
    if not has_letter or c is not '.' | '?' | '!' | '؟' | '।' | '。' | '？' | '！' { continue }
    (closers, rest) = unicode.split_prefix_where(line[at + c.utf8_size()..], is_closer)
    (gap, next) = unicode.split_prefix_where(rest, after => after.is_space())

    // Chinese and Japanese have no space between sentences.
    is_set_off = not gap.is_empty() or (closers.is_empty() and c is '。' | '？' | '！')
    if is_set_off and not starts_with_small_word(next) { return line[..line.size - rest.size] }
  }

  line
}

fn is_closer(c: Char) -> Bool {
  c is '"' | '\'' or unicode.category(c) is :close_punctuation | :final_punctuation
}

// Such a word carries a sentence on, as after "e.g.", but one like "macOS" may start the next.
fn starts_with_small_word(text: Str) -> Bool {
  word = unicode.split_prefix_where(text, c => unicode.is_letter(c)).0
  not word.is_empty() and word.chars.all(c => unicode.is_lower(c))
}

expect title_from("Call us. We're open all day.") == "Call us"
expect title_from("Is it on?\nLook closely.") == "Is it on?"
expect title_from("A" + " very".repeat(20)) == "A" + " very".repeat(11) + "…"
expect title_from(".") == "."
