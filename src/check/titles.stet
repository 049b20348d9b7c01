// Checks articles' titles. A reader picks an article by its title, and sees that ahead of any
// warning.
import ../export { Export }
import ../likeness { title_key }
import ../plan { Plan }
import ../sentences
import ./paragraphs { Document }
import ./reader { Reading }

pub data BadTitle { reason: Text }

// The flows' articles come first, then the planned ones, and each has the title that it was given.
// Any other is named for its first step, or is a later part of an earlier article, and has a number
// after that only if it needs one.
pub spec fn are_right(reading: Reading, export: Export, plan: Plan) -> Bool {
  opaque

  export.flow_titles.size + plan.articles.size <= reading.documents.size
    and every at in 0..reading.documents.size { is_right(reading, at, export, plan) }
}

spec fn is_right(reading: Reading, at: Int, export: Export, plan: Plan) -> Bool {
  if export.flow_titles.get(at) is some(title) { return reading.documents.get(at)?.title == title }
  if plan.articles.get(at - export.flow_titles.size) is some(planned) {
    return reading.documents.get(at)?.title == planned.title
  }

  is_named_by_rule(reading, at, export)
}

spec fn is_named_by_rule(reading: Reading, at: Int, export: Export) -> Bool {
  any name: Text {
    is_made_from(name, reading.documents, at)
      and (is_for_first_step(name, reading, at, export) or is_for_part(name, reading.documents, at))
  }
}

// Whether an article's title is this name, or else numbers it because an earlier title is like it.
spec fn is_made_from(name: Str, documents: [Document], at: Int) -> Bool {
  document = documents.get(at) else return false
  if document.title == name { return true }
  (any number: Int { document.title == "{name} ({number})" })
    and any earlier in 0..at { title_key(documents[earlier].title) == title_key(name) }
}

spec fn is_for_first_step(name: Str, reading: Reading, at: Int, export: Export) -> Bool {
  start = reading.chart.starts.get(at) else return false
  first = reading.chart.steps.get(start) else return false
  any origin, step in export.chart.steps {
    step.screen == first.screen and is_title_for(name, export, origin)
  }
}

// If the step has warnings, nothing here depends on its words.
spec fn is_title_for(title: Str, export: Export, at: Int) -> Bool {
  source = export.sources.get(at) else return false
  step = export.chart.steps.get(at) else return false
  if source.title is some(given) { return title == given }
  if step.screen.warnings.is_empty() {
    title == sentences.title_from(step.screen.text)
  } else {
    title == "Next steps" or any number: Int { title == "Next steps {number}" }
  }
}

spec fn is_for_part(name: Str, documents: [Document], at: Int) -> Bool {
  at <= documents.size and any earlier in 0..at {
    any number: Int { name == "{documents[earlier].title} (part {number})" }
  }
}

// A reader who looks for a title finds just one article.
pub spec fn are_unlike(documents: [Document]) -> Bool {
  opaque

  every at, document in documents {
    every earlier in 0..at {
      title_key(documents[earlier].title) != title_key(document.title)
    }
  }
}

// `origins` has the step of the export that each step of the reading is a copy of.
pub fn check(reading: Reading, export: Export, plan: Plan, origins: [Size]) {
  claim if succeeds {
    are_right(reading, export, plan) and are_unlike(reading.documents)
  }

  documents = reading.documents
  if documents.size < export.flow_titles.size + plan.articles.size {
    fail BadTitle { reason: "a flow or a planned step has no article" }
  }

  var earlier_keys = Map<Text, Size>()
  for at, document in documents {
    invariant every earlier in 0..at { is_right(reading, earlier, export, plan) }
    invariant every earlier in 0..at {
      earlier_keys.get(title_key(documents[earlier].title)) == earlier
    }

    if export.flow_titles.get(at) is some(title) {
      if document.title != title {
        fail BadTitle { reason: "a flow's article doesn't have its title" }
      }
    } else if plan.articles.get(at - export.flow_titles.size) is some(planned) {
      if document.title != planned.title {
        fail BadTitle { reason: "a planned article doesn't have its title" }
      }
    } else if not is_well_named(reading, at, export, origins, earlier_keys) {
      fail BadTitle { reason: "an article isn't named for its first step" }
    }

    key = title_key(document.title)
    if earlier_keys.has(key) {
      fail BadTitle { reason: "two articles have titles that are alike" }
    }

    earlier_keys[key] = at
  }
}

spec fn are_before(keys: Map<Text, Size>, documents: [Document], at: Int) -> Bool {
  at <= documents.size
    and every key, earlier in keys { earlier < at and title_key(documents[earlier].title) == key }
}

fn is_well_named(
  reading: Reading,
  at: Size,
  export: Export,
  origins: [Size],
  earlier_keys: Map<Text, Size>,
) -> Bool {
  proved require are_before(earlier_keys, reading.documents, at)
  claim if result { is_named_by_rule(reading, at, export) }

  documents = reading.documents
  title = documents[at].title
  if fits_first_step(title, reading, at, export, origins)
      or continues(title, documents, at, earlier_keys) {
    return true
  }

  (name, number) = cut_number(title, "") else return false
  title == "{name} ({number})"
    and earlier_keys.has(title_key(name))
    and (fits_first_step(name, reading, at, export, origins)
      or continues(name, documents, at, earlier_keys))
}

// Guesses at the name and the number in a title that ends in a bracket, such as "(part 2)".
fn cut_number(title: Str, prefix: Str) -> (Text, Int)? {
  (front, ending) = title.cut_last('(')
  number = try (try ending).trim_prefix(prefix).trim_suffix(")").to_int()
  (front.trim_suffix(" "), number)
}

fn fits_first_step(name: Str, reading: Reading, at: Size, export: Export, origins: [Size]) -> Bool {
  claim if result { is_for_first_step(name, reading, at, export) }

  start = reading.chart.starts[at]
  origin = origins[start]
  export.chart.steps[origin].screen == reading.chart.steps[start].screen
    and suits(name, export, origin)
}

fn suits(title: Str, export: Export, at: Size) -> Bool {
  claim if result { is_title_for(title, export, at) }

  screen = export.chart.steps[at].screen
  if export.sources[at].title is some(given) { return title == given }
  if screen.warnings.is_empty() { return title == sentences.title_from(screen.text) }
  number = title.trim_prefix("Next steps ").to_int() else return title == "Next steps"
  title == "Next steps {number}"
}

fn continues(name: Str, documents: [Document], at: Size, earlier_keys: Map<Text, Size>) -> Bool {
  proved require are_before(earlier_keys, documents, at)
  claim if result { is_for_part(name, documents, at) }

  (whole, number) = cut_number(name, "part ") else return false
  earlier = earlier_keys.get(title_key(whole)) else return false
  name == "{documents[earlier].title} (part {number})"
}
