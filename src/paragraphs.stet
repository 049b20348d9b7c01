// Parses the Markdown of an article. It accepts only what has one meaning to a CommonMark renderer.
// It shares no code or words with the writer on purpose, since its job is to catch the writer's
// slips.
import scan { Scanner }

// A step, a case, or a case with a step on its line. `text` is empty if there's no step, and
// `label` is empty in a case.
pub data Paragraph {
  depth: Size,
  answer: Text? = none,
  label: Text = "",
  anchor: Text? = none,
  warnings: List<Text> = [],
  text: Text = "",
  direction: Direction? = none,
}

pub type Direction = stop | dead_end | follow(Link)

// `file` is empty in a link within the article.
pub data Link { caption: Text, file: Text, anchor: Text? }

// An article has paragraphs, or else only redirects to another.
pub data Document { title: Text, paragraphs: List<Paragraph> = [], redirect: Link? = none }

pub fn Document.step_count(self) -> Size {
  @paragraphs.count(paragraph => not paragraph.text.is_empty())
}

// How many levels of cases it has.
pub fn Document.depth(self) -> Size { @paragraphs.map(paragraph => paragraph.depth).max() else 0 }

pub fn parse(page: Str) -> Document {
  var input = scan.new(page)
  expect_text(edit input, "# ")
  title = parse_text(edit input)
  if input.eat("\n\n*") {
    redirect = parse_link(edit input)
    expect_text(edit input, "\n")
    input.expect_end()
    return Document { title, redirect }
  }

  var paragraphs = List<Paragraph>(), number = 0
  while input.eat("\n\n") {
    paragraph = parse_paragraph(edit input, edit number)

    // A case opens one more level, and a step can only be on a level that's open.
    open_depth = paragraphs.last()?.depth else 0
    if paragraph.depth > open_depth + (if paragraph.answer is none { 0 } else { 1 }) {
      fail input.error("this is indented too far")
    }

    paragraphs.push(paragraph)
  }

  expect_text(edit input, "\n")
  input.expect_end()
  Document { title, paragraphs }
}

// `number` is that of the latest step at the top level.
fn parse_paragraph(edit input: Scanner, edit number: Int) -> Paragraph {
  indent = input.eat_while(" ").size
  if indent == 0 {
    number += 1
    expect_text(edit input, "{number}. ")
    return parse_step(edit input, Paragraph { depth: 0, label: "{number}" }, "{number}. ".size)
  }

  extra_indent = indent - "{number}. ".size
  if number == 0 or extra_indent < 0 or extra_indent % 2 != 0 {
    fail input.error("this doesn't line up with a list")
  }

  if input.eat("- **") {
    answer = parse_text(edit input).strip_suffix(":") else fail input.error("expected a colon")
    expect_text(edit input, "**")
    var case = Paragraph { depth: extra_indent / 2 + 1, answer }
    if not input.rest.starts_with(" *") and input.eat(" ") {
      return parse_step(edit input, case, indent + 2)
    }

    case.direction = parse_direction(edit input)
    return case
  }

  if extra_indent == 0 { fail input.error("this step isn't inside a case") }
  expect_text(edit input, "**")
  label = input.eat_until('.')
  expect_text(edit input, ".** ")
  parse_step(edit input, Paragraph { depth: extra_indent / 2, label }, indent)
}

// Reads what follows a step's label. Any further lines of it start at the column `margin`.
fn parse_step(edit input: Scanner, take paragraph: Paragraph, margin: Size) -> Paragraph {
  if input.eat("<a id=\"") {
    paragraph.anchor = input.eat_until('"')
    expect_text(edit input, "\"></a>")
  }

  while input.eat("**Warning:** ") {
    paragraph.warnings.push(parse_text(edit input))
    expect_text(edit input, "\\\n" + " ".repeat(margin))
  }

  paragraph.text = parse_text(edit input)
  paragraph.direction = parse_direction(edit input)
  paragraph
}

fn parse_direction(edit input: Scanner) -> Direction? {
  if not input.eat(" *") { return none }
  if input.eat("Stop here.*") { return :stop }
  if input.eat("This guide goes no further.*") { return :dead_end }
  :follow(parse_link(edit input))
}

fn parse_link(edit input: Scanner) -> Link {
  if not input.eat("Go back to [") { expect_text(edit input, "Continue with [") }
  caption = parse_text(edit input)
  expect_text(edit input, "](")
  (file, anchor) = input.eat_until(')').cut('#')
  link = Link { caption, file, anchor }
  expect_text(edit input, ").*")
  link
}

const inline_markup = ascii_set("\n\\`*_[]<#|~$")
const punctuation = ascii_set_where(c => c is '!'..='/' | ':'..='@' | '['..='`' | '{'..='~')
const digits = ascii_set("0123456789")

// Reads up to the next markup, and returns the text that a renderer would show.
fn parse_text(edit input: Scanner) -> Text {
  if could_start_block(input.rest) {
    fail input.error("this could start a list, a quote or a heading")
  }

  var text = ""
  while input.peek_byte() is some(byte) and not input.rest.starts_with(" *") {
    if input.eat("<br>") {
      text.push('\n')
      continue
    }

    if byte == '\\' and input.rest.get(1) is some(escaped) and punctuation.has(escaped) {
      expect_text(edit input, "\\")
    } else if inline_markup.has(byte) or (byte == '&' and not input.rest.starts_with("& ")) {
      break
    }

    text.push_char(input.next() else panic("a byte was just seen here"))
  }

  if text.is_empty() { fail input.error("expected some text") }
  text
}

fn could_start_block(line: Str) -> Bool {
  digit_count = line.skip(0, digits)
  line.get(0) is some(' ' | '-' | '+' | '=' | '>' | ':')
    or (digit_count > 0 and line.get(digit_count) is some('.' | ')'))
}

fn expect_text(edit input: Scanner, expected: Str) {
  if not input.eat(expected) { fail input.error("expected \"{expected}\"") }
}
