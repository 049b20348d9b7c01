// Checks articles' titles and file names. A reader picks an article by them, and sees them ahead of
// any warning.
import ./article { Page }
import ./export { Export }
import ./likeness { title_key }
import ./naming
import ./paragraphs { Document }
import ./reader { Reading }

pub data BadTitle { reason: Text }

// The flows' articles come first, and each has its flow's title. Any other is named for its first
// step, or is a later part of an earlier article.
pub spec fn are_right(reading: Reading, export: Export) -> Bool {
  opaque

  export.flow_titles.size <= reading.documents.size
    and every at in 0..reading.documents.size { is_right(reading, at, export) }
}

spec fn is_right(reading: Reading, at: Int, export: Export) -> Bool {
  if export.flow_titles.get(at) is some(title) { return reading.documents.get(at)?.title == title }
  is_named_for_first_step(reading, at, export) or is_later_part(reading.documents, at)
}

spec fn is_named_for_first_step(reading: Reading, at: Int, export: Export) -> Bool {
  document = reading.documents.get(at) else return false
  start = reading.chart.starts.get(at) else return false
  first = reading.chart.steps.get(start) else return false
  any origin, step in export.chart.steps {
    step.screen == first.screen and is_title_for(document.title, export, origin)
  }
}

// If the step has warnings, nothing here depends on its words.
spec fn is_title_for(title: Str, export: Export, at: Int) -> Bool {
  source = export.sources.get(at) else return false
  step = export.chart.steps.get(at) else return false
  if source.title is some(given) { return title == given }
  if step.screen.warnings.is_empty() {
    title == naming.title_from(step.screen.text)
  } else {
    title == "Next steps" or any number: Int { title == "Next steps {number}" }
  }
}

spec fn is_later_part(documents: [Document], at: Int) -> Bool {
  document = documents.get(at) else return false
  any earlier in 0..at {
    any number: Int {
      document.title == "{documents[earlier].title} (part {number})"
    }
  }
}

// A reader who looks for a title finds just one article.
pub spec fn are_unlike(documents: [Document]) -> Bool {
  opaque

  every at, document in documents {
    every earlier in 0..at {
      title_key(documents[earlier].title) != title_key(document.title)
    }
  }
}

// The names are worked out from the titles alone, so they can't give away any more than those do.
pub spec fn name_the_files(documents: [Document], pages: [Page]) -> Bool {
  pages.map(page => page.file) == naming.file_names(documents.map(document => document.title))
}

// `origins` has the step of the export that each step of the reading is a copy of.
pub fn check(pages: [Page], reading: Reading, export: Export, origins: [Size]) {
  claim if succeeds {
    are_right(reading, export) and name_the_files(reading.documents, pages)
  }

  documents = reading.documents
  if documents.size < export.flow_titles.size { fail BadTitle { reason: "a flow has no article" } }
  var earlier_titles = Map<Text, Size>()
  for at, document in documents {
    if export.flow_titles.get(at) is some(title) {
      if document.title != title {
        fail BadTitle { reason: "a flow's article doesn't have its title" }
      }
    } else if not fits_first_step(reading, at, export, origins)
        and not continues(documents, at, earlier_titles) {
      fail BadTitle { reason: "an article isn't named for its first step" }
    }

    earlier_titles[document.title] = at
  }

  names = naming.file_names(documents.map(document => document.title))
  if names != pages.map(page => page.file) {
    fail BadTitle { reason: "a file isn't named after its title" }
  }
}

fn fits_first_step(reading: Reading, at: Size, export: Export, origins: [Size]) -> Bool {
  claim if result { is_named_for_first_step(reading, at, export) }

  start = reading.chart.starts[at]
  origin = origins[start]
  export.chart.steps[origin].screen == reading.chart.steps[start].screen
    and suits(reading.documents[at].title, export, origin)
}

fn suits(title: Str, export: Export, at: Size) -> Bool {
  claim if result { is_title_for(title, export, at) }

  screen = export.chart.steps[at].screen
  if export.sources[at].title is some(given) { return title == given }
  if screen.warnings.is_empty() { return title == naming.title_from(screen.text) }
  number = title.trim_prefix("Next steps ").to_int() else return title == "Next steps"
  title == "Next steps {number}"
}

spec fn are_before(titles: Map<Text, Size>, documents: [Document], at: Int) -> Bool {
  every title, earlier in titles { earlier < at and documents.get(earlier)?.title == title }
}

fn continues(documents: [Document], at: Size, earlier_titles: Map<Text, Size>) -> Bool {
  proved require are_before(earlier_titles, documents, at)
  claim if result { is_later_part(documents, at) }

  title = documents[at].title
  (front, some(ending)) = title.cut_last('(') else return false
  whole = front.trim_suffix(" ")
  number = ending.trim_prefix("part ").trim_suffix(")").to_int() else return false
  earlier_titles.has(whole) and title == "{whole} (part {number})"
}
