// Compares texts by how they look to a reader. Nothing here changes what's written.
import unicode

pub fn is_blank(text: Str) -> Bool {
  text.chars.all(c => c.is_space() or unicode.is_default_ignorable(c))
}

// Two texts are alike if they have the same key. Invisible characters go first, since one may keep
// an accent from its letter, or split a run of white space.
pub fn key(text: Str) -> Text {
  visible = unicode.split_where(text, c => unicode.is_default_ignorable(c)).join("")
  unicode.words(unicode.nfc(visible)).join(" ")
}

// For titles, case is ignored too.
pub fn title_key(title: Str) -> Text { unicode.name_key(key(title)) }
