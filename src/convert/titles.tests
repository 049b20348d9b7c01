// Titles and their numbers, whatever the texts that they're made from.
import json
import random
import unicode
import ../check/paragraphs
import ../convert { convert }
import ../export as exports { Export }
import ../output { Count, Limits }
import ../samples { DrawnStep, SmallCount, from_drawn, sketch }

fn titles_of(export: Export, max_steps: Count) -> List<Text> {
  convert(export, Limits { max_steps, max_depth: 2 }, min_shared: 1)
    .map(page => paragraphs.parse(page.text).title)
}

test "a flow that's called Next steps keeps its title and its file, and isn't counted" {
  var export = sketch("a>x b>x x>y y>z z", starts: "a b")
  export.flow_titles[0] = "Next steps"
  for edit step in export.chart.steps[..3] { step.screen.warnings = ["Hot."] }
  pages = convert(export, Limits { max_steps: 20, max_depth: 2 }, min_shared: 3)
  expect pages.map(page => "{page.file}: {page.text.cut('\n').0}")
    == ["next-steps.md: # Next steps", "flow-b.md: # Flow b", "next-steps-2.md: # Next steps (2)"]
}

// Titles that look like a later part's, like each other, or like those that the tool makes up.
const odd_titles: List<Text> = [
  "Next steps", "Next steps 2", "Fix", "Fix (part 2)", "Fix (part 02)", "(part 2)", "(", "1. *A*",
  "Two\nlines", ". Dot", "Écran", "???", "Fix (2)", "Fix (3)", "Fix (2) (part 2)",
  "Fix (part 2) (2)",
]

test "no title or text makes the check refuse good articles" (
  drawn: List<DrawnStep>,
  seed: u64,
  max_steps: SmallCount,
) {
  var export = from_drawn(drawn), rng = random.new(seed)

  // An export is refused if two flows' titles are alike.
  var unused = copy odd_titles
  for edit title in export.flow_titles {
    if not unused.is_empty() { title = unused.swap_remove(rng.below(unused.size)) }
  }

  for at in 0..export.sources.size {
    export.chart.steps[at].screen.text = odd_titles[rng.below(odd_titles.size)]
    export.sources[at].title = odd_titles.get(rng.below(2 * odd_titles.size))
  }

  expect convert(export, Limits { max_steps, max_depth: 2 }, min_shared: 1) succeeds
}

// The titles that the test below draws from differ only in ASCII case and spaces.
fn plainly_numbered(name: Str, earlier: [Text]) -> Text {
  var title = copy name, number = 1
  while earlier.any(
    other => other.lower_ascii().words().list() == title.lower_ascii().words().list()
  ) {
    number += 1
    title = "{name} ({number})"
  }

  title
}

test "titles are numbered in the order written, and parts build on the final title" (
  drawn: List<DrawnStep>,
  seed: u64,
  max_steps: SmallCount,
) {
  names: List<Text> = ["Fix", "Fix (3)", "Fix (part 2)", "Fix (2) (part 2)", "Fix (2)"]
  var export = from_drawn(drawn), rng = random.new(seed)

  // Titles don't change the layout, so a run with ids for titles shows what each article is.
  export.flow_titles = List.filled_by(export.flow_titles.size, at => "flow {at}")
  for edit source in export.sources { source.title = source.id }
  ids = titles_of(export, max_steps)

  var unused = copy names
  for edit title in export.flow_titles {
    if not unused.is_empty() { title = unused.swap_remove(rng.below(unused.size)) }
  }

  for edit source in export.sources {
    name = names[rng.below(names.size)]
    source.title = if rng.below(2) == 0 { name } else { name.upper_ascii().replace(" ", "\n") }
  }

  var expected = copy export.flow_titles, are_made_up = export.flow_titles.map(_ => false)
  for id in ids[export.flow_titles.size..] {
    name = if id.cut_text(" (part ") is (whole, some(rest)) {
      "{expected[ids.find(whole) else panic("a first part comes first")]} (part {rest}"
    } else {
      export.sources.first_where(source => source.id == id)?.title
        else panic("each step has a title")
    }

    title = plainly_numbered(name, expected)
    are_made_up.push(id.contains(" (part ") or title != name)
    expected.push(title)
  }

  expect titles_of(export, max_steps) == expected
  pages = convert(export, Limits { max_steps, max_depth: 2 }, min_shared: 1)
  expect pages.map(page => page.to_name is not none) == are_made_up
}

// What a text can be trimmed or cut at, or that shows as nothing.
const odd_pieces: List<Text> = [
  "a",
  "1",
  " ",
  "\t",
  "\n",
  "\r\n",
  "\u{a0}",
  "\u{2028}",
  "\u{200b}",
  "\u{feff}",
  "\u{301}",
  ".",
  "?",
  "。",
]

// With --min-shared 1, the text is also cut down to the title of the shared step's article, which
// has to show.
fn expect_converts_unless_blank(text: Str) {
  source = `{"flows": [{"title": TEXT, "start": "a"}, {"title": "B", "start": "b"}], "steps": [`
    + `{"id": "a", "kind": "instruction", "text": TEXT, "warnings": [TEXT], "next": "z"},`
    + `{"id": "b", "kind": "question", "text": "B", "answers": [{"label": TEXT, "next": "z"}]},`
    + `{"id": "z", "kind": "ending", "text": TEXT}]}`

  is_blank = text.chars.all(c => c.is_space() or unicode.is_default_ignorable(c))
  export = exports.parse(source.replace("TEXT", json.quote(text))) catch e {
    expect e.message.ends_with("is blank") and is_blank
    return
  }

  expect not is_blank
  for title in titles_of(export, max_steps: 20) {
    expect title.chars.any(c => not c.is_space() and not unicode.is_default_ignorable(c))
  }
}

test "every text of three odd pieces converts, unless it's blank" {
  for first in odd_pieces {
    for second in odd_pieces {
      for third in odd_pieces { expect_converts_unless_blank(first + second + third) }
    }
  }
}

test "any longer text of odd pieces converts, unless it's blank" (picks: List<u8>) {
  expect_converts_unless_blank(picks.map(pick => odd_pieces[Int(pick) % odd_pieces.size]).join(""))
}
