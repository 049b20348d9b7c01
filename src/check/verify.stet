// Decides whether finished articles may be saved. The code that lays them out has no say in it.
import ../chart { Chart, Step, walk }
import ../export { Export }
import ../output { Limits, Page }
import ../plan { Plan }
import ./files
import ./links
import ./paragraphs { Document }
import ./ranges
import ./reader { Reading }
import ./titles
import ./to_name

// The articles are wrong, which is a bug in this program.
pub data Mismatch { reason: Text }

// All that has to be true of the articles that are saved for an export.
pub spec fn are_faithful(pages: [Page], export: Export, plan: Plan, limits: Limits) -> Bool {
  reader.read_back(pages) returns reading
    and reader.are_parsed_from(reading.documents, pages)
    and leads_the_same_way(reading.chart, export.chart)
    and are_within(reading.documents, limits)
    and links.name_their_targets(pages, reading.documents)
    and ranges.are_sound(reading.documents)
    and titles.are_right(reading, export, plan)
    and titles.are_unlike(reading.documents)
    and files.are_well_named(reading.documents, pages, plan)
    and any origins: List<Size> {
      are_origins(origins, reading.chart, export.chart)
        and are_placed(reading, origins, export, plan)
        and to_name.are_marked(pages, reading, origins, export, plan)
    }
}

// The first pages have to be those of the export's flows, in order, and then the planned ones.
pub fn verify(export: Export, limits: Limits, pages: [Page], plan: Plan = Plan {}) {
  claim if succeeds { are_faithful(pages, export, plan, limits) }

  reading = reader.read_back(pages) catch e { fail Mismatch { reason: "{e.file}: {e.reason}" } }
  for document in reading.documents {
    if document.step_count() > limits.max_steps {
      fail Mismatch { reason: "an article is too long" }
    }

    if document.depth() > limits.max_depth {
      fail Mismatch { reason: "an article nests too deeply" }
    }
  }

  origins = match_steps(reading.chart, export.chart)
    else fail Mismatch { reason: "the articles don't lead through the same steps as the flows" }

  links.check(pages, reading.documents) catch e { fail Mismatch { reason: "{e.file}: {e.reason}" } }
  ranges.check(reading.documents) catch e { fail Mismatch { reason: e.reason } }

  titles.check(reading, export, plan, origins) catch e { fail Mismatch { reason: e.reason } }
  files.check(reading.documents, pages, plan) catch e { fail Mismatch { reason: e.reason } }
  check_places(reading, origins, export, plan)
  to_name.check(pages, reading, origins, export, plan) catch e {
    fail Mismatch { reason: e.reason }
  }
}

// Each planned article begins with its step, and that step is written nowhere else.
spec fn are_placed(reading: Reading, origins: [Size], export: Export, plan: Plan) -> Bool {
  opaque

  every number, planned in plan.articles {
    begins_at(planned.start, export.flow_titles.size + number, reading, origins)
      and every at, origin in origins {
        if origin == planned.start {
          reading.chart.starts.get(export.flow_titles.size + number) == at
        }
      }
  }
}

spec fn begins_at(step: Size, article: Int, reading: Reading, origins: [Size]) -> Bool {
  document = reading.documents.get(article) else return false
  first = reading.chart.starts.get(article) else return false
  document.redirect is none and origins.get(first) == step
}

fn check_places(reading: Reading, origins: [Size], export: Export, plan: Plan) {
  claim if succeeds { are_placed(reading, origins, export, plan) }

  var first_steps = Map<Size, Size>()
  for number, planned in plan.articles {
    invariant every earlier in 0..number {
      begins_at(plan.articles[earlier].start, export.flow_titles.size + earlier, reading, origins)
        and first_steps.get(plan.articles[earlier].start)
          == reading.chart.starts.get(export.flow_titles.size + earlier)
    }

    article = export.flow_titles.size + number
    first = reading.chart.starts[article]
    if reading.documents[article].redirect is not none or origins[first] != planned.start {
      fail Mismatch { reason: "a planned article doesn't begin at its step" }
    }

    if first_steps.has(planned.start) { fail Mismatch { reason: "a step is planned twice" } }
    first_steps[planned.start] = first
  }

  for at, origin in origins {
    if first_steps.get(origin) is some(first) and at != first {
      fail Mismatch { reason: "a planned step is written twice" }
    }
  }
}

pub spec fn are_within(documents: [Document], limits: Limits) -> Bool {
  every document in documents {
    document.paragraphs.count(paragraph => not paragraph.text.is_empty()) <= limits.max_steps
      and every paragraph in document.paragraphs { paragraph.depth <= limits.max_depth }
  }
}

// In every flow, any answers show the same warnings, texts and choices, in the same order.
pub spec fn leads_the_same_way(written: Chart, original: Chart) -> Bool {
  written.starts.size >= original.starts.size and every flow, start in original.starts {
    every ways: List<Int> {
      walk(written, written.starts[flow], ways) == walk(original, start, ways)
    }
  }
}

// Whether `origins` has, for each written step, the step of the export that a reader is at there.
spec fn are_origins(origins: List<Size>, written: Chart, original: Chart) -> Bool {
  is_copy(written, original, origins)
    and written.starts.size >= original.starts.size
    and every flow, start in original.starts { is_same_place(written.starts[flow], start, origins) }
}

// Returns the original of each written step, or none unless the charts lead the same way.
fn match_steps(written: Chart, original: Chart) -> List<Size>? {
  claim if result is not none { leads_the_same_way(written, original) }
  claim if result is some(found) { are_origins(found, written, original) }

  if written.starts.size < original.starts.size { return none }
  origins = try guess_origins(written, original)
  if not is_copy(written, original, origins) { return none }
  for flow, start in original.starts {
    if not is_same_place(written.starts[flow], start, origins) { return none }
  }

  prove every flow, start in original.starts {
    every ways: List<Int> {
      walk(written, written.starts[flow], ways) == walk(original, start, ways)
    }
  } by {
    copies_walk_alike(written, original, origins, written.starts[flow], start, ways)
  }

  origins
}

// Walks both charts side by side, to find the original of each written step. It returns none if
// there's a written step that nobody gets to.
fn guess_origins(written: Chart, original: Chart) -> List<Size>? {
  var origins = List<Size?>.filled(written.steps.size, none), pairs = List<(Size, Size)>()
  for flow, start in original.starts { pairs.push((written.starts[flow], start)) }
  while pairs.pop() is some((at, origin)) {
    if origins[at] is not none { continue }
    origins[at] = origin
    for way, next in written.steps[at].next {
      if next is some(to) and original.steps[origin].next.get(way) is some(some(original_to)) {
        pairs.push((to, original_to))
      }
    }
  }

  if origins.has(none) { none } else { origins.filter_map(origin => origin) }
}

// Whether each written step looks like its origin, and leads on to copies of the same steps.
fn is_copy(written: Chart, original: Chart, origins: [Size]) -> Bool {
  origins.size == written.steps.size and every at, step in written.steps {
    origins[at] < original.steps.size and is_step_copy(step, original.steps[origins[at]], origins)
  }
}

fn is_step_copy(step: Step, origin: Step, origins: [Size]) -> Bool {
  step.screen == origin.screen
    and step.next.size == origin.next.size
    and every way, next in step.next { is_same_place(next, origin.next[way], origins) }
}

fn is_same_place(written: Size?, original: Size?, origins: [Size]) -> Bool {
  at = written else return original is none
  at < origins.size and original == origins[at]
}

proof fn copies_walk_alike(
  written: Chart,
  original: Chart,
  origins: List<Size>,
  at: Size?,
  origin: Size?,
  ways: [Int],
) {
  require is_copy(written, original, origins), is_same_place(at, origin, origins)
  claim walk(written, at, ways) == walk(original, origin, ways)
  decreases ways.size

  if at is some(here) and ways.first() is some(way) and 0 <= way < written.steps[here].next.size {
    next = written.steps[here].next[way]
    original_next = original.steps[origins[here]].next[way]
    copies_walk_alike(written, original, origins, next, original_next, ways[1..])
  }
}
