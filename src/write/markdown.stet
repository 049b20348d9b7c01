// Writes articles in CommonMark. A step's text is never bold or in italics, so that it can't be
// mistaken for a label, a warning or a direction.
import ../chart { Chart }
import ../file_names { GivenNames }
import ../output { Page }
import ./article { Article, Entry }

// Where a step is. The label is "3" or "3a", or empty if the step is on the line of its case.
data Place { article: Size, entry: Size, label: Text }

type Writer {
  chart: read Chart,
  articles: [Article],
  files: List<Text>,
  places: Map<Size, Place>,
  anchored: Set<Size> = Set(),  // The steps that a link names.
}

pub fn write(chart: Chart, articles: [Article], given: GivenNames = GivenNames {}) -> List<Page> {
  files = file_names.for_titles(articles.map(article => article.title), given)
  var writer = Writer { chart, articles, files, places: find_places(chart, articles) }
  writer.anchored = writer.find_anchored()
  List.filled_by(articles.size, at => Page {
    file: writer.files[at],
    text: writer.page(at),
    to_name: articles[at].to_name,
  })
}

fn find_places(chart: Chart, articles: [Article]) -> Map<Size, Place> {
  var places = Map<Size, Place>()
  for article_at, article in articles {
    var number = 0, nested_count = 0
    for at, entry in article.entries {
      if entry.is_case() { continue }
      var label = ""
      if entry.depth == 0 {
        number += 1
        nested_count = 0
        label = "{number}"
      } else if not fits_on_case_line(chart, article.entries, at) {
        nested_count += 1
        label = "{number}{letters(nested_count)}"
      }

      places[entry.step] = Place { article: article_at, entry: at, label }
    }
  }

  places
}

// A case's only step shares its line, unless it has more to show, or needs a label to repeat
// itself.
fn fits_on_case_line(chart: Chart, entries: [Entry], at: Size) -> Bool {
  entry = entries[at]
  step = chart.steps[entry.step]
  entries[at - 1].is_case()
    and entries[at - 1].depth == entry.depth
    and not has_step_below(entries, at)
    and step.screen.warnings.is_empty()
    and not step.is_question()
    and not step.next.has(entry.step)
}

fn has_step_below(entries: [Entry], at: Size) -> Bool {
  entries.get(at + 1) is some(below) and not below.is_case() and below.depth == entries[at].depth
}

// Counts a, b … z, aa, ab and so on, from 1.
fn letters(number: Int) -> Text {
  if number == 0 { return "" }
  letters((number - 1) / 26) + "{Char(u8(Int('a') + (number - 1) % 26))}"
}

// What the reader is told to do after an entry.
type Direction = read_on | stop | dead_end | go_to(Size)

fn direction(chart: Chart, entries: [Entry], at: Size) -> Direction {
  entry = entries[at]
  step = chart.steps[entry.step]
  if step.is_ending() { return :stop }
  if step.is_question() and not entry.is_case() { return :read_on }
  target = step.next[entry.way else 0] else return :dead_end
  if has_step_below(entries, at) and entries[at + 1].step == target {
    :read_on
  } else {
    :go_to(target)
  }
}

fn Writer.find_anchored(self) -> Set<Size> {
  var anchored = Set<Size>()
  for article_at, article in @articles {
    for at in 0..article.entries.size {
      :go_to(target) = direction(@chart, article.entries, at) else continue
      if not @places[target].starts_other_than(article_at) { anchored.add(target) }
    }
  }

  anchored
}

fn Place.starts_other_than(self, article: Size) -> Bool { @entry == 0 and @article != article }

fn Writer.page(self, article_at: Size) -> Text {
  article = @articles[article_at]
  var page = "# {escape(article.title)}"
  if article.entries.is_empty() { page.add("\n\n{@reference(article_at, 0, article.start)}") }
  var margin = 0  // The column where the text of the latest numbered step starts.
  for at, entry in article.entries {
    screen = @chart.steps[entry.step].screen
    label = @places[entry.step].label
    if entry.depth == 0 { margin = "{label}. ".size }
    indent = " ".repeat(margin + 2 * entry.depth)
    if entry.way is some(way) {
      page.add("\n\n{indent[2..]}- **{escape(screen.answers[way])}:**")
    } else {
      if entry.depth == 0 {
        page.add("\n\n{label}.")
      } else if not label.is_empty() {
        page.add("\n\n{indent}**{label}.**")
      }

      anchor = if @anchored.has(entry.step) { "<a id=\"step-{label}\"></a>" } else { "" }
      page.add(" {anchor}{@warning_lines(article.entries, at, indent)}{escape(screen.text)}")
    }

    match direction(@chart, article.entries, at) {
      :read_on => {}
      :stop => page.add(" *Stop here.*")
      :dead_end => page.add(" *This guide goes no further.*")
      :go_to(target) => page.add(" {@reference(article_at, at, target)}")
    }
  }

  page + "\n"
}

// A backslash breaks a line without ending the paragraph, so a step and its warnings are one block.
fn Writer.warning_lines(self, entries: [Entry], at: Size, indent: Str) -> Text {
  warnings = @chart.steps[entries[at].step].screen.warnings
  if warnings.is_empty() or (at > 0 and @covers_next(entries, at - 1)) { return "" }
  range = @range_from(entries, at)
  warnings.map(warning => "{spell_warning(warning, range)}\\\n{indent}").join("")
}

// A warning of several lines is bold to its end, or its later lines would look like the step's.
fn spell_warning(warning: Str, range: Str) -> Text {
  text = escape(warning)
  if warning.has('\n') { "**Warning{range}: {text}**" } else { "**Warning{range}:** {text}" }
}

// Names the steps that this one's warnings cover, unless it's the only one.
fn Writer.range_from(self, entries: [Entry], first: Size) -> Text {
  var last = first
  while @covers_next(entries, last) { last += 1 }
  if last == first { return "" }
  word = if last == first + 1 { "and" } else { "to" }
  " (steps {@places[entries[first].step].label} {word} {@places[entries[last].step].label})"
}

// Whether everyone at the next entry has just been given its warnings for this one. That isn't so
// if a link leads there, since whoever follows the link skips what's above.
fn Writer.covers_next(self, entries: [Entry], at: Size) -> Bool {
  if entries[at].is_case() or not has_step_below(entries, at) { return false }
  step = @chart.steps[entries[at].step]
  below = entries[at + 1].step
  step.next.has(below)
    and not @anchored.has(below)
    and @chart.steps[below].screen.warnings == step.screen.warnings
}

fn Writer.reference(self, from_article: Size, from_entry: Size, target: Size) -> Text {
  place = @places[target]
  label = place.label
  if place.article == from_article {
    verb = if place.entry <= from_entry { "Go back to" } else { "Continue with" }
    return "*{verb} [step {label}](#step-{label}).*"
  }

  title = escape(@articles[place.article].title)
  file = @files[place.article]
  if place.starts_other_than(from_article) {
    "*Continue with [{title}]({file}).*"
  } else {
    "*Continue with [step {label} of {title}]({file}#step-{label}).*"
  }
}

const markup = ascii_set("\\`*_[]<#|~$")
const block_markers = ascii_set("-+=>:")
const digits = ascii_set("0123456789")

// Returns Markdown that shows this plain text, even at the start of a line.
pub fn escape(text: Str) -> Text {
  number_end = text.skip(0, digits)
  var escaped = List<u8>()
  escaped.reserve(text.size)
  for at, byte in text.bytes {
    is_special = markup.has(byte)
      or (at == 0 and block_markers.has(byte))
      or (at > 0 and at == number_end and byte is '.' | ')')
      or (byte == '&' and text.get(at + 1) != ' ')

    if is_special { escaped.push('\\') }
    if byte == '\n' { escaped.extend("<br>") } else { escaped.push(byte) }
  }

  escaped.into_text() else panic("only ASCII was added, and only between characters")
}
