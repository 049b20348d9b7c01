// Compares texts by how they look to a reader. Nothing here changes what's written.
import unicode

pub fn is_blank(text: Str) -> Bool {
  text.chars.all(c => c.is_space() or unicode.is_default_ignorable(c))
}
