// Reads the troubleshooter's export, whose format README.md describes.
import json { Json }
import unicode
import ./chart { Chart, Screen, Step }
import ./likeness

// What the export says about a step that a reader doesn't see. `next_ids` has the id that each way
// on names, whether or not there's such a step.
pub data Source { id: Text, title: Text?, next_ids: List<Text?> }

// `sources` has an item for each of the chart's steps, and `flow_titles` for each of its starts.
pub data Export { chart: Chart, sources: List<Source>, flow_titles: List<Text> }

pub data Invalid { message: Text }

data ExportJson { flows: List<FlowJson>, steps: List<StepJson> }
data FlowJson { title: Text, start: Text }
data AnswerJson { label: Text, next: Text? }
type Kind = instruction | question | ending

// A field that may be left out is optional, and has no default, so that it may be null too.
data StepJson {
  id: Text,
  kind: Kind,
  text: Text,
  title: Text?,
  warnings: List<Text>?,
  next: Text?,
  answers: List<AnswerJson>?,
}

ExportJson is Json

// Nothing that the JSON says is lost, added or mixed up, apart from the space around texts.
pub spec fn is_read_from(export: Export, source: [u8]) -> Bool {
  json.decode_strict<ExportJson>(source) returns given
    and export.chart.steps.size == given.steps.size
    and export.sources.size == given.steps.size
    and export.chart.starts.size == given.flows.size
    and export.flow_titles.size == given.flows.size
    and (every at, step in given.steps {
      is_step_of(export.chart.steps[at], export.sources[at], step, given.steps)
    })
    and every at, flow in given.flows {
      given.steps.get(export.chart.starts[at])?.id == flow.start
        and is_tidied(export.flow_titles[at], flow.title)
    }
}

spec fn is_step_of(step: Step, source: Source, given: StepJson, all: [StepJson]) -> Bool {
  opaque

  source.id == given.id
    and is_title_of(source.title, given)
    and is_screen_of(step.screen, given)
    and are_ways_of(source.next_ids, given)
    and step.next.size == source.next_ids.size
    and every way, id in source.next_ids { is_position_of(step.next[way], id, all) }
}

spec fn is_title_of(title: Text?, given: StepJson) -> Bool {
  given_title = given.title else return title is none
  title is some(text) and is_tidied(text, given_title)
}

spec fn is_screen_of(screen: Screen, given: StepJson) -> Bool {
  warnings = given.warnings else []
  answers = given.answers else []
  is_tidied(screen.text, given.text)
    and screen.warnings.size == warnings.size
    and (every at, warning in warnings { is_tidied(screen.warnings[at], warning) })
    and screen.answers.size == answers.size
    and every at, answer in answers { is_tidied(screen.answers[at], answer.label) }
}

spec fn are_ways_of(ids: [Text?], given: StepJson) -> Bool {
  if given.answers is some(answers) and not answers.is_empty() {
    return given.next is none and ids == answers.map(answer => answer.next)
  }

  if given.kind == :ending { given.next is none and ids.is_empty() } else { ids == [given.next] }
}

// A way leads to the one step that has its id, and is a dead end only if there's no such step.
spec fn is_position_of(position: Size?, id: Text?, all: [StepJson]) -> Bool {
  (if position is some(at) { at < all.size })
    and every at, step in all { (id == step.id) == (position == at) }
}

pub spec fn is_tidied(text: Str, given: Str) -> Bool {
  tidy(given) returns tidied and text == tidied
}

pub fn parse(source: [u8]) -> Export {
  claim if succeeds { is_read_from(result, source) and result.chart.is_whole() }

  // Unknown fields are refused, since skipping a misspelled "warnings" would lose a warning.
  export = json.decode_strict<ExportJson>(source) catch e {
    fail Invalid { message: describe_error(e) }
  }

  if export.flows.is_empty() { fail Invalid { message: "there are no flows" } }

  positions = positions_of(export.steps)
  var steps = List<Step>(), sources = List<Source>()
  for at, given in export.steps {
    invariant every earlier in 0..at {
      is_step_of(steps[earlier], sources[earlier], export.steps[earlier], export.steps)
    }

    next_ids = given.next_ids()
    step = Step { screen: given.screen(), next: next_ids.map(id => positions.get(try id)) }
    var title: Text? = none
    if given.title is some(text) { title = given.tidied("its title", text) }
    steps.push(step)
    sources.push(Source { id: given.id, title, next_ids })
  }

  var starts = List<Size>(), flow_titles = List<Text>(), title_keys = Set<Text>()
  for flow in export.flows {
    start = positions.get(flow.start)
      else fail invalid("flow", flow.title, "its start, {json.quote(flow.start)}, isn't a step")

    title = tidy(flow.title) catch fault {
      fail invalid("flow", flow.title, "its title {fault.message}")
    }

    if not title_keys.add(likeness.title_key(title)) {
      fail invalid("flow", flow.title, "another flow has this title")
    }

    starts.push(start)
    flow_titles.push(title)
  }

  Export { chart: Chart { steps, starts }, sources, flow_titles }
}

// An error's own text is made for a log, so it leaves out an unknown field's name.
pub fn describe_error(error: json.Error) -> Text {
  if error.path.is_empty() { "{error.reason}" } else { "\"{error.path}\": {error.reason}" }
}

fn positions_of(steps: [StepJson]) -> Map<Text, Size> {
  claim if succeeds {
    (every at, step in steps { result.get(step.id) == at })
      and every id, at in result { steps.get(at)?.id == id }
  }

  var positions = Map<Text, Size>()
  for at, step in steps {
    if positions.has(step.id) { fail invalid("step", step.id, "another step has this id") }
    positions[step.id] = at
  }

  positions
}

fn invalid(noun: Str, name: Str, reason: Str) -> Invalid {
  Invalid { message: "{noun} {json.quote(name)}: {reason}" }
}

fn StepJson.next_ids(self) -> List<Text?> {
  claim if succeeds { are_ways_of(result, self) }

  if @next is not none and @kind != :instruction {
    fail invalid("step", @id, "only an instruction may have a next step")
  }

  answers = @answers else []
  if not answers.is_empty() and @kind != :question {
    fail invalid("step", @id, "only a question may have answers")
  }

  match @kind {
    :instruction => [@next]
    :question if answers.is_empty() => [none]  // The reader is stuck here.
    :question => answers.map(answer => answer.next)
    :ending => []
  }
}

fn StepJson.screen(self) -> Screen {
  claim if succeeds { is_screen_of(result, self) }

  answers = (@answers else []).map(answer => @tidied("an answer", answer.label))
  if Set.of(answers.map(likeness.key)).size < answers.size {
    fail invalid("step", @id, "two answers have the same label")
  }

  warnings = (@warnings else []).map(warning => @tidied("a warning", warning))
  Screen { warnings, text: @tidied("its text", @text), answers }
}

fn StepJson.tidied(self, subject: Str, text: Str) -> Text {
  claim if succeeds { is_tidied(result, text) }

  tidy(text) catch fault { fail invalid("step", @id, "{subject} {fault.message}") }
}

pub table TextFault | message: Str {
  blank             | "is blank"
  control           | "has a control character"
}

const allowed_controls = ascii_set("\n\t")

// A byte-order mark comes along with a text that's pasted from a file.
fn trim(text: Str) -> Str {
  unicode.trim_where(text, c => c.is_space() or c == '\u{feff}')
}

// Drops the space around a text and around each of its lines, which Markdown wouldn't show.
pub fn tidy(text: Str) -> Text {
  tidied = trim(text).lines().map(line => trim(line)).join("\n")
  if likeness.is_blank(tidied) { fail TextFault.blank }
  if tidied.split_in(allowed_controls).any(piece => piece.has_controls()) { fail TextFault.control }

  tidied
}
