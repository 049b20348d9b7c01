// Parses the Markdown of an article. It accepts only what has one meaning to a CommonMark renderer.
// It shares no code or words with the writer on purpose, since its job is to catch the writer's
// slips.
import scan { Scanner }

// A step, a case, or a case with a step on its line. `text` is empty if there's no step, and
// `label` is empty in a case. No two steps of an article have the same label or anchor.
pub data Paragraph {
  depth: Size,
  answer: Text? = none,
  label: Text = "",
  anchor: Text? = none,
  warnings: List<Text> = [],
  scope: Scope = :this_step,
  text: Text = "",
  direction: Direction? = none,
}

// Which steps a paragraph's warnings are written for.
pub type Scope =
  | this_step
  | through(Text)  // They have a range, from this step to the one with that label.
  | covered        // They aren't written here, but in a range that begins above.

pub type Direction = stop | dead_end | follow(Link)

// `file` is empty in a link within the article.
pub data Link { caption: Text, file: Text, anchor: Text? }

// An article has paragraphs, or else only redirects to another.
pub data Document { title: Text, paragraphs: List<Paragraph> = [], redirect: Link? = none }

pub fn Document.step_count(self) -> Size {
  @paragraphs.count(paragraph => not paragraph.text.is_empty())
}

// How many levels of cases it has.
pub fn Document.depth(self) -> Size { @paragraphs.map(paragraph => paragraph.depth).max() else 0 }

pub fn parse(page: Str) -> Document {
  var input = scan.new(page)
  expect_text(edit input, "# ")
  title = parse_text(edit input)
  if input.eat("\n\n*") {
    redirect = parse_link(edit input)
    expect_text(edit input, "\n")
    input.expect_end()
    return Document { title, redirect }
  }

  var paragraphs = List<Paragraph>(), latest = Label { number: 0 }
  var range_end: Text? = none  // The last label of a range that hasn't ended yet.
  while input.eat("\n\n") {
    var paragraph = parse_paragraph(edit input, edit latest)

    // A case opens one more level, and a step can only be on a level that's open.
    open_depth = paragraphs.last()?.depth else 0
    if paragraph.depth > open_depth + (if paragraph.answer is none { 0 } else { 1 }) {
      fail input.error("this is indented too far")
    }

    if range_end is not none {
      if not paragraph.warnings.is_empty() { fail input.error("this has warnings inside a range") }
      paragraph.warnings = paragraphs[paragraphs.size - 1].warnings
      paragraph.scope = :covered
      if range_end == paragraph.label { range_end = none }
    } else if paragraph.scope is :through(last) {
      range_end = last
    }

    paragraphs.push(paragraph)
  }

  expect_text(edit input, "\n")
  input.expect_end()
  Document { title, paragraphs }
}

// Labels have to run 1, 2, 2a, 2b and so on, which leaves no room in one for a step's words.
data Label { number: Int, letters: Text = "" }

// After z comes aa.
fn letters_after(letters: Str) -> Text {
  require letters.is_ascii()

  last = letters.bytes.last() else return "a"
  front = letters[..letters.size - 1]
  if last == 'z' { letters_after(front) + "a" } else { "{front}{Char(last + 1)}" }
}

// The label of a step that's right under this one.
fn label_after(label: Str) -> Text {
  if label.to_int() is some(number) { return "{number + 1}" }
  number_end = label.skip(0, digits)
  label[..number_end] + letters_after(label[number_end..])
}

fn parse_paragraph(edit input: Scanner, edit latest: Label) -> Paragraph {
  indent = input.eat_while(" ").size
  if indent == 0 { latest = Label { number: latest.number + 1 } }
  number = latest.number
  if indent == 0 {
    expect_text(edit input, "{number}. ")
    return parse_step(edit input, Paragraph { depth: 0, label: "{number}" }, "{number}. ".size)
  }

  extra_indent = indent - "{number}. ".size
  if number == 0 or extra_indent < 0 or extra_indent % 2 != 0 {
    fail input.error("this doesn't line up with a list")
  }

  if input.eat("- **") {
    answer = parse_text(edit input).strip_suffix(":") else fail input.error("expected a colon")
    expect_text(edit input, "**")
    var case = Paragraph { depth: extra_indent / 2 + 1, answer }
    if not input.rest.starts_with(" *") and input.eat(" ") {
      return parse_step(edit input, case, indent + 2)
    }

    case.direction = parse_direction(edit input)
    return case
  }

  if extra_indent == 0 { fail input.error("this step isn't inside a case") }
  latest.letters = letters_after(latest.letters)
  label = "{number}{latest.letters}"
  expect_text(edit input, "**{label}.** ")
  parse_step(edit input, Paragraph { depth: extra_indent / 2, label }, indent)
}

// Reads what follows a step's label. Any further lines of it start at the column `margin`.
fn parse_step(edit input: Scanner, take paragraph: Paragraph, margin: Size) -> Paragraph {
  if not paragraph.label.is_empty() and input.eat("<a id=\"") {
    anchor = "step-{paragraph.label}"
    expect_text(edit input, "{anchor}\"></a>")
    paragraph.anchor = anchor
  }

  while input.eat("**Warning") {
    scope = parse_scope(edit input, paragraph.label)
    if not paragraph.warnings.is_empty() and scope != paragraph.scope {
      fail input.error("this step's warnings have different ranges")
    }

    paragraph.scope = scope
    paragraph.warnings.push(parse_warning(edit input))
    expect_text(edit input, "\\\n" + " ".repeat(margin))
  }

  paragraph.text = parse_text(edit input)
  paragraph.direction = parse_direction(edit input)
  paragraph
}

// Reads from the colon on. All line breaks look alike once they're rendered, so a reader takes any
// line that doesn't begin in bold for the step's.
fn parse_warning(edit input: Scanner) -> Text {
  is_bold = input.eat(": ")
  if not is_bold { expect_text(edit input, ":** ") }
  warning = parse_text(edit input)
  if warning.has('\n') != is_bold {
    fail input.error("a warning has to be bold just if it has several lines")
  }

  if is_bold { expect_text(edit input, "**") }
  warning
}

// A range begins at its own step, which has this label. It says "and" just if it has two steps.
fn parse_scope(edit input: Scanner, label: Str) -> Scope {
  if not input.eat(" (steps {label} ") { return :this_step }
  second = label_after(label)
  if input.eat("and {second})") { return :through(second) }
  expect_text(edit input, "to ")
  last = input.eat_until(')')
  if last.is_empty() or last == second { fail input.error("expected a third or later step") }
  expect_text(edit input, ")")
  :through(last)
}

fn parse_direction(edit input: Scanner) -> Direction? {
  if not input.eat(" *") { return none }
  if input.eat("Stop here.*") { return :stop }
  if input.eat("This guide goes no further.*") { return :dead_end }
  :follow(parse_link(edit input))
}

fn parse_link(edit input: Scanner) -> Link {
  if not input.eat("Go back to [") { expect_text(edit input, "Continue with [") }
  caption = parse_text(edit input)
  expect_text(edit input, "](")
  destination = input.eat_until(')')
  if destination.is_empty() or destination.bytes.any(byte => url_markup.has(byte)) {
    fail input.error("this might not lead to a file in the same folder")
  }

  (file, anchor) = destination.cut('#')
  link = Link { caption, file, anchor }
  expect_text(edit input, ").*")
  link
}

const inline_markup = ascii_set("\n\\`*_[]<#|~$")

const marks = ascii_set_where(c => c == '&' or inline_markup.has(c))

const url_markup =
  ascii_set_where(c => c is not 'a'..='z' | 'A'..='Z' | '0'..='9' | '-' | '.' | '#')

const punctuation = ascii_set_where(c => c is '!'..='/' | ':'..='@' | '['..='`' | '{'..='~')
const digits = ascii_set("0123456789")

// Reads up to the next markup, and returns the text that a renderer would show.
fn parse_text(edit input: Scanner) -> Text {
  if could_start_block(input.rest) {
    fail input.error("this could start a list, a quote or a heading")
  }

  // Most of a text comes before its first mark, and is taken all at once.
  plain = input.rest[..input.rest.find_in(marks) else input.rest.size].trim_suffix(" ")
  expect_text(edit input, plain)
  var text = copy plain
  while input.peek_byte() is some(byte) and not input.rest.starts_with(" *") {
    if input.eat("<br>") {
      text.push('\n')
      continue
    }

    if byte == '\\' and input.rest.get(1) is some(escaped) and punctuation.has(escaped) {
      expect_text(edit input, "\\")
    } else if inline_markup.has(byte) or (byte == '&' and not input.rest.starts_with("& ")) {
      break
    }

    text.push_char(input.next() else panic("a byte was just seen here"))
  }

  if text.is_empty() { fail input.error("expected some text") }
  text
}

fn could_start_block(line: Str) -> Bool {
  digit_count = line.skip(0, digits)
  line.get(0) is some(' ' | '-' | '+' | '=' | '>' | ':')
    or (digit_count > 0 and line.get(digit_count) is some('.' | ')'))
}

fn expect_text(edit input: Scanner, expected: Str) {
  if not input.eat(expected) { fail input.error("expected \"{expected}\"") }
}
