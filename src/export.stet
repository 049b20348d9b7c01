// Reads the troubleshooter's export, whose format README.md describes.
import json { Json }
import unicode
import ./chart { Chart, Screen, Step }

// What the export says about a step that a reader doesn't see. `next_ids` has the id that each way
// on names, whether or not there's such a step.
pub data Source { id: Text, title: Text?, next_ids: List<Text?> }

// `sources` has an item for each of the chart's steps, and `flow_titles` for each of its starts.
pub data Export { chart: Chart, sources: List<Source>, flow_titles: List<Text> }

pub data Invalid { message: Text }

data ExportJson { flows: List<FlowJson>, steps: List<StepJson> }
data FlowJson { title: Text, start: Text }
data AnswerJson { label: Text, next: Text? }
type Kind = instruction | question | ending

data StepJson {
  id: Text,
  kind: Kind,
  text: Text,
  title: Text?,
  warnings: List<Text> = [],
  next: Text?,
  answers: List<AnswerJson> = [],
}

ExportJson is Json

pub fn parse(source: [u8]) -> Export {
  // Unknown fields are refused, since skipping a misspelled "warnings" would lose a warning.
  export = json.decode_strict<ExportJson>(source) catch e { fail Invalid { message: "{e}" } }
  if export.flows.is_empty() { fail Invalid { message: "there are no flows" } }

  var positions = Map<Text, Size>()
  for at, step in export.steps {
    if positions.has(step.id) { fail invalid("step", step.id, "another step has this id") }
    positions[step.id] = at
  }

  var steps = List<Step>(), sources = List<Source>()
  for step in export.steps {
    next_ids = step.next_ids()
    steps.push(Step { screen: step.screen(), next: next_ids.map(id => positions.get(try id)) })
    var title: Text? = none
    if step.title is some(given) { title = step.tidied("its title", given) }
    sources.push(Source { id: step.id, title, next_ids })
  }

  var starts = List<Size>(), flow_titles = List<Text>()
  for flow in export.flows {
    start = positions.get(flow.start)
      else fail invalid("flow", flow.title, "its start, {json.quote(flow.start)}, isn't a step")

    starts.push(start)
    flow_titles.push(tidy(flow.title) catch fault {
      fail invalid("flow", flow.title, "its title {fault.message}")
    })
  }

  Export { chart: Chart { steps, starts }, sources, flow_titles }
}

fn invalid(noun: Str, name: Str, reason: Str) -> Invalid {
  Invalid { message: "{noun} {json.quote(name)}: {reason}" }
}

fn StepJson.next_ids(self) -> List<Text?> {
  if @next is not none and @kind != :instruction {
    fail invalid("step", @id, "only an instruction may have a next step")
  }

  if not @answers.is_empty() and @kind != :question {
    fail invalid("step", @id, "only a question may have answers")
  }

  match @kind {
    :instruction => [@next]
    :question if @answers.is_empty() => [none]  // The reader is stuck here.
    :question => @answers.map(answer => answer.next)
    :ending => []
  }
}

fn StepJson.screen(self) -> Screen {
  answers = @answers.map(answer => @tidied("an answer", answer.label))
  if Set.of(answers).size < answers.size {
    fail invalid("step", @id, "two answers have the same label")
  }

  warnings = @warnings.map(warning => @tidied("a warning", warning))
  Screen { warnings, text: @tidied("its text", @text), answers }
}

fn StepJson.tidied(self, subject: Str, text: Str) -> Text {
  tidy(text) catch fault { fail invalid("step", @id, "{subject} {fault.message}") }
}

table TextFault | message: Str {
  blank         | "is blank"
  control       | "has a control character"
}

const allowed_controls = ascii_set("\n\t")

// Drops the space around a text and around each of its lines, which Markdown wouldn't show.
fn tidy(text: Str) -> Text {
  tidied = unicode.trim(text).lines().map(line => unicode.trim(line)).join("\n")
  if tidied.is_empty() { fail TextFault.blank }
  if tidied.split_in(allowed_controls).any(piece => piece.has_controls()) { fail TextFault.control }

  tidied
}
