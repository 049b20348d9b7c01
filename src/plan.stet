// Reads an editor's plan, whose format README.md describes.
import json { Json }
import ./export { Export }
import ./likeness { title_key }
import ./naming { GivenNames }
import ./routes

// An article that has to begin at this step, and have this title.
pub data Planned { start: Size, title: Text }

// `articles` leaves out the entries whose steps no flow leads to. In `files`, the positions of
// these articles come right after those of the flows'.
pub data Plan { articles: List<Planned> = [], files: GivenNames = GivenNames {} }

pub data BadPlan { message: Text }

data PlanJson { articles: List<EntryJson> }
data EntryJson { start: Text?, flow: Text?, title: Text?, file: Text? }

PlanJson is Json

pub fn parse(source: [u8], flows: Export) -> Plan {
  given = json.decode_strict<PlanJson>(source) catch e { fail BadPlan { message: "{e}" } }
  reached = routes.reachable_steps(flows.chart)
  var checker = Checker(flows), plan = Plan {}
  for at, entry in given.articles {
    {
      article = plan.place(entry, flows, reached, edit checker)
      if entry.file is some(file) {
        if not is_file_name(file, flows, given.articles) {
          fail Mistake { reason: "{json.quote(file)} isn't a file name" }
        }

        plan.give_file(article, file)
      }
    } catch e {
      fail BadPlan { message: "entry {at + 1}{entry.subject()}: {e.reason}" }
    }
  }

  plan
}

data Mistake { reason: Text }

fn EntryJson.subject(self) -> Text {
  if @start is some(id) { return ", step {json.quote(id)}" }
  if @flow is some(title) { ", flow {json.quote(title)}" } else { "" }
}

// Returns the position of the entry's article, or none if it gets no article.
fn Plan.place(
  edit self,
  entry: EntryJson,
  flows: Export,
  reached: Set<Size>,
  edit checker: Checker,
) -> Size? {
  id = entry.start else {
    flow = checker.check_flow(entry)
    if @files.of_article.has(flow) { fail Mistake { reason: "it is planned twice" } }
    return flow
  }

  planned = checker.check_step(id, entry)
  if not reached.has(planned.start) { return none }
  @articles.push(planned)
  flows.flow_titles.size + @articles.size - 1
}

fn Plan.give_file(edit self, article: Size?, file: Str) {
  if not @files.all.add(file) {
    fail Mistake { reason: "another article has this file name" }
  }

  if article is some(at) { @files.of_article[at] = file }
}

// Any name that the program makes is allowed, even one with an accent that isn't composed. Only a
// title that has an apostrophe between a letter and its accent makes such a name.
fn is_file_name(file: Str, flows: Export, entries: [EntryJson]) -> Bool {
  if naming.is_well_spelled(file) { return true }
  titles = flows.flow_titles
    + entries.filter_map(entry => entry.title)
    + flows.sources.filter_map(source => source.title)
    + flows.chart.steps.map(step => naming.title_from(step.screen.text))

  titles.any(title => naming.is_named_after(file, title))
}

// What an entry may name, and what the export and the earlier entries have used up.
type Checker {
  steps: Map<Text, Size> = Map(),  // by their ids
  flows: Map<Text, Size> = Map(),  // by their titles' keys
  flow_starts: Set<Size>,
  planned_steps: Set<Size> = Set(),
  planned_title_keys: Set<Text> = Set(),
}

fn Checker.new(flows: Export) -> Checker {
  var checker = Checker { flow_starts: Set.of(flows.chart.starts) }
  for at, source in flows.sources { checker.steps[source.id] = at }
  for at, title in flows.flow_titles { checker.flows[title_key(title)] = at }
  checker
}

fn Checker.check_flow(self, entry: EntryJson) -> Size {
  title = entry.flow else fail Mistake { reason: "it needs a start or a flow" }
  if entry.title is not none {
    fail Mistake { reason: "only a step's entry may have a title" }
  }

  if entry.file is none { fail Mistake { reason: "it needs a file" } }
  @flows.get(title_key(title)) else fail Mistake { reason: "it isn't a flow" }
}

fn Checker.check_step(edit self, id: Str, entry: EntryJson) -> Planned {
  if entry.flow is not none {
    fail Mistake { reason: "it can't have both a start and a flow" }
  }

  given_title = entry.title else fail Mistake { reason: "it needs a title" }
  start = @steps.get(id) else fail Mistake { reason: "it isn't a step" }
  if @flow_starts.has(start) { fail Mistake { reason: "a flow starts here" } }
  if not @planned_steps.add(start) { fail Mistake { reason: "it is planned twice" } }
  title = export.tidy(given_title) catch fault {
    fail Mistake { reason: "its title {fault.message}" }
  }

  key = title_key(title)
  if @flows.has(key) or not @planned_title_keys.add(key) {
    fail Mistake { reason: "another article has this title" }
  }

  Planned { start, title }
}
