// Reads an editor's plan, whose format README.md describes.
import json { Json }
import ./export { Export, describe_error, is_tidied, tidy }
import ./file_names { GivenNames }
import ./likeness { title_key }
import ./routes
import ./sentences

// An article that has to begin at this step, and have this title.
pub data Planned { start: Size, title: Text }

// `articles` leaves out the entries whose steps no flow leads to. In `files`, the positions of
// these articles come right after those of the flows'.
pub data Plan { articles: List<Planned> = [], files: GivenNames = GivenNames {} }

pub data BadPlan { message: Text }

data PlanJson { articles: List<EntryJson> }
data EntryJson { start: Text?, flow: Text?, title: Text?, file: Text? }

PlanJson is Json
EntryJson is Json

// The plan has all that its entries ask for, and its articles and their names all come from those.
pub spec fn is_read_from(plan: Plan, source: [u8], export: Export) -> Bool {
  json.decode_strict<PlanJson>(source) returns given
    and (every entry in given.articles { is_kept(entry, plan, export) })
    and adds_nothing(plan, given.articles, export)
}

spec fn is_kept(entry: EntryJson, plan: Plan, export: Export) -> Bool {
  opaque

  (if entry.file is some(file) { plan.files.all.has(file) })
    and (if entry.flow is some(title) {
      entry.file is not none and any flow, flow_title in export.flow_titles {
        title_key(flow_title) == title_key(title) and plan.files.of_article.get(flow) == entry.file
      }
    })
    and if entry.start is some(id) {
      any step, source in export.sources {
        source.id == id
          and if routes.is_reachable(export.chart, step) { has_article(entry, plan, export) }
      }
    }
}

spec fn has_article(entry: EntryJson, plan: Plan, export: Export) -> Bool {
  any number, planned in plan.articles {
    is_asked_for(planned, entry, export)
      and plan.files.of_article.get(export.flow_titles.size + number) == entry.file
  }
}

spec fn is_asked_for(planned: Planned, entry: EntryJson, export: Export) -> Bool {
  source = export.sources.get(planned.start) else return false
  title = entry.title else return false
  entry.start == source.id and is_tidied(planned.title, title)
}

spec fn adds_nothing(plan: Plan, entries: [EntryJson], export: Export) -> Bool {
  (every planned in plan.articles {
    routes.is_reachable(export.chart, planned.start)
      and any entry in entries { is_asked_for(planned, entry, export) }
  })
    and every at, file in plan.files.of_article {
      at < export.flow_titles.size + plan.articles.size
        and any entry in entries { entry.file == file }
    }
}

pub fn parse(source: [u8], export: Export) -> Plan {
  claim if succeeds { is_read_from(result, source, export) }

  // The entries that could be decoded are checked first, since the first wrong one is to be named.
  decoded = decode(source)
  plan = from_entries(decoded, export)
  if decoded.fault is some(message) { fail BadPlan { message } }
  plan
}

// As much of a plan as could be decoded.
data Decoded {
  entries: List<EntryJson>,       // These stop before the first malformed one.
  later_titles: List<Text> = [],  // The titles in the rest, since a `file` may be named after one.
  fault: Text? = none,            // What's wrong with that entry, or else with the plan as a whole.
}

fn decode(source: [u8]) -> Decoded {
  claim if result.fault is none {
    json.decode_strict<PlanJson>(source) returns given and given.articles == result.entries
  }

  given = json.decode_strict<PlanJson>(source) catch e { return salvage(source, e) }
  Decoded { entries: given.articles }
}

// Decodes an entry at a time, for a plan that couldn't be decoded as a whole.
fn salvage(source: [u8], error: json.Error) -> Decoded {
  claim result.fault is not none

  var decoded = Decoded { entries: [], fault: describe_error(error) }
  any_json = json.Options { allow_duplicates: true, keep_deeper_raw: true }
  document = json.parse_with(source, any_json) catch _ { return decoded }
  members = document.root().as_object() else return decoded
  articles = members.first_where(member => member.name == "articles") else return decoded
  nodes = (articles.value.as_list() else return decoded).list()
  for at, node in nodes {
    entry = node.decode_strict<EntryJson>() catch e {
      path = e.path.trim_prefix("articles[{at}]").trim_prefix(".")
      name = entry_name(at, node.at("start").as_text(), node.at("flow").as_text())
      decoded.fault = "{name}: {describe_error(json.Error { ..e, path })}"
      decoded.later_titles = nodes[at..].filter_map(later => later.at("title").as_text())
      break
    }

    decoded.entries.push(entry)
  }

  decoded
}

fn entry_name(at: Size, start: Str?, flow: Str?) -> Text {
  if start is some(id) { return "entry {at + 1}, step {json.quote(id)}" }
  if flow is some(title) { "entry {at + 1}, flow {json.quote(title)}" } else { "entry {at + 1}" }
}

fn from_entries(decoded: Decoded, export: Export) -> Plan {
  claim if succeeds {
    (every entry in decoded.entries { is_kept(entry, result, export) })
      and adds_nothing(result, decoded.entries, export)
  }

  var checker = Checker(export), plan = Plan {}
  for at, entry in decoded.entries {
    plan.add(entry, decoded, export, edit checker) catch e {
      fail BadPlan { message: "{entry_name(at, entry.start, entry.flow)}: {e.reason}" }
    }
  }

  plan
}

data Mistake { reason: Text }

fn Plan.add(edit self, entry: EntryJson, decoded: Decoded, export: Export, edit checker: Checker) {
  proved require checker.indexes(export),
    decoded.entries.has(entry),
    adds_nothing(self, decoded.entries, export)
  claim if succeeds {
    checker.indexes(export)
      and adds_nothing(self, decoded.entries, export)
      and is_kept(entry, self, export)
  }

  claim if succeeds {
    every other in decoded.entries {
      if is_kept(other, old self, export) { is_kept(other, self, export) }
    }
  }

  var article: Size? = none
  if entry.start is some(id) {
    planned = checker.check_step(id, entry)
    if checker.reached.has(planned.start) {
      article = export.flow_titles.size + @articles.size
      @articles.push(planned)
    }
  } else {
    flow = checker.check_flow(entry)
    if @files.of_article.has(flow) { fail Mistake { reason: "it is planned twice" } }
    article = flow
  }

  file = entry.file else return
  if not is_file_name(file, export, decoded) {
    fail Mistake { reason: "{json.quote(file)} isn't a file name" }
  }

  if not @files.all.add(file) {
    fail Mistake { reason: "another article has this file name" }
  }

  if article is some(at) { @files.of_article[at] = file }
}

// Any name that the program makes is allowed, even one with an accent that isn't composed. Only a
// title that has an apostrophe between a letter and its accent makes such a name.
fn is_file_name(file: Str, export: Export, decoded: Decoded) -> Bool {
  if file_names.is_well_spelled(file) { return true }
  titles = export.flow_titles
    + decoded.entries.filter_map(entry => entry.title)
    + decoded.later_titles
    + export.sources.filter_map(source => source.title)
    + export.chart.steps.map(step => sentences.title_from(step.screen.text))

  titles.any(title => file_names.is_named_after(file, title))
}

// What an entry may name, and what the export and the earlier entries have used up.
type Checker {
  step_by_id: Map<Text, Size> = Map(),
  flow_by_title_key: Map<Text, Size> = Map(),
  flow_starts: Set<Size>,
  reached: Set<Size>,
  planned_steps: Set<Size> = Set(),
  planned_title_keys: Set<Text> = Set(),
}

spec fn Checker.indexes(self, export: Export) -> Bool {
  (every id, at in @step_by_id { export.sources.get(at)?.id == id })
    and (every key, at in @flow_by_title_key {
      export.flow_titles.get(at) is some(title) and title_key(title) == key
    })
    and every at: Size { @reached.has(at) == routes.is_reachable(export.chart, at) }
}

fn Checker.new(export: Export) -> Checker {
  claim result.indexes(export)

  reached = routes.reachable_steps(export.chart)
  var checker = Checker { flow_starts: Set.of(export.chart.starts), reached }
  for at, source in export.sources { checker.step_by_id[source.id] = at }
  for at, title in export.flow_titles { checker.flow_by_title_key[title_key(title)] = at }
  checker
}

fn Checker.check_flow(self, entry: EntryJson) -> Size {
  title = entry.flow else fail Mistake { reason: "it needs a start or a flow" }
  if entry.title is not none {
    fail Mistake { reason: "only a step's entry may have a title" }
  }

  if entry.file is none { fail Mistake { reason: "it needs a file" } }
  @flow_by_title_key.get(title_key(title)) else fail Mistake { reason: "it isn't a flow" }
}

fn Checker.check_step(edit self, id: Str, entry: EntryJson) -> Planned {
  if entry.flow is not none {
    fail Mistake { reason: "it can't have both a start and a flow" }
  }

  given_title = entry.title else fail Mistake { reason: "it needs a title" }
  start = @step_by_id.get(id) else fail Mistake { reason: "it isn't a step" }
  if @flow_starts.has(start) { fail Mistake { reason: "a flow starts here" } }
  if not @planned_steps.add(start) { fail Mistake { reason: "it is planned twice" } }
  title = tidy(given_title) catch fault { fail Mistake { reason: "its title {fault.message}" } }

  key = title_key(title)
  if @flow_by_title_key.has(key) or not @planned_title_keys.add(key) {
    fail Mistake { reason: "another article has this title" }
  }

  Planned { start, title }
}
