// Reads an editor's plan, whose format README.md describes.
import json { Json }
import ./export { Export }
import ./likeness { title_key }
import ./routes

// An article that has to begin at this step, and have this title.
pub data Planned { start: Size, title: Text }

// `articles` leaves out the entries whose steps no flow leads to.
pub data Plan { articles: List<Planned> = [] }

pub data BadPlan { message: Text }

data PlanJson { articles: List<EntryJson> }
data EntryJson { start: Text, title: Text }

PlanJson is Json

pub fn parse(source: [u8], flows: Export) -> Plan {
  given = json.decode_strict<PlanJson>(source) catch e { fail BadPlan { message: "{e}" } }
  reached = routes.reachable_steps(flows.chart)
  var checker = Checker(flows), plan = Plan {}
  for at, entry in given.articles {
    planned = checker.check(entry) catch e {
      fail BadPlan { message: "entry {at + 1}, step {json.quote(entry.start)}: {e.reason}" }
    }

    if reached.has(planned.start) { plan.articles.push(planned) }
  }

  plan
}

data Mistake { reason: Text }

// What an entry may name, and what the export and the earlier entries have used up.
type Checker {
  steps: Map<Text, Size>,  // by their ids
  flow_starts: Set<Size>,
  planned_steps: Set<Size> = Set(),
  title_keys: Set<Text>,
}

fn Checker.new(flows: Export) -> Checker {
  var steps = Map<Text, Size>()
  for at, source in flows.sources { steps[source.id] = at }
  Checker {
    steps,
    flow_starts: Set.of(flows.chart.starts),
    title_keys: Set.of(flows.flow_titles.map(title_key)),
  }
}

fn Checker.check(edit self, entry: EntryJson) -> Planned {
  start = @steps.get(entry.start) else fail Mistake { reason: "it isn't a step" }
  if @flow_starts.has(start) { fail Mistake { reason: "a flow starts here" } }
  if not @planned_steps.add(start) { fail Mistake { reason: "it is planned twice" } }
  title = export.tidy(entry.title) catch fault {
    fail Mistake { reason: "its title {fault.message}" }
  }

  if not @title_keys.add(title_key(title)) {
    fail Mistake { reason: "another article has this title" }
  }

  Planned { start, title }
}
