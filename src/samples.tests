// Short ways for tests to make exports.
import json { Tree }
import ./chart { Chart, Screen, Step }
import ./export { Export, Source }

// Makes an export from a sketch such as "a>b b?a,c, c", where a is an instruction that leads to b,
// b is a question whose third answer leads nowhere, and c is an ending. A step's text is its id in
// capitals. `starts` has the ids that flows start at. A second flow from a is "Flow a again".
pub fn sketch(steps: Str, starts: Str = "a") -> Export {
  var step_objects = List<Text>()
  for word in steps.words() {
    id = word.cut('>').0.cut('?').0
    var fields: Text = `"kind": "ending"`
    if word.cut('>').1 is some(next) { fields = `"kind": "instruction"` + next_field(next) }
    if word.cut('?').1 is some(targets) {
      var answers = List<Text>()
      for way, next in targets.split(',').list() {
        answers.push("\{\"label\": \"{answer_label(way)}\"{next_field(next)}}")
      }

      fields = "\"kind\": \"question\", \"answers\": [{answers.join(", ")}]"
    }

    step_objects.push("\{\"id\": \"{id}\", \"text\": \"{id.upper_ascii()}\", {fields}}")
  }

  var started = Set<Text>()
  flows = starts.words().map(id => {
    title = if started.add(id) { "Flow {id}" } else { "Flow {id} again" }
    "\{\"title\": \"{title}\", \"start\": \"{id}\"}"
  })

  export.parse("\{\"flows\": [{flows.join(", ")}], \"steps\": [{step_objects.join(", ")}]}")
}

const first_labels: List<Text> = ["Yes", "No", "Maybe", "Other"]

fn answer_label(way: Int) -> Text { first_labels.get(way) else "Answer {way + 1}" }

fn next_field(id: Str) -> Text {
  if id.is_empty() { "" } else { ", \"next\": \"{id}\"" }
}

// All that may follow a step's id, in a sketch of three steps with at most two answers each.
fn small_shapes() -> List<Text> {
  ways = ["a", "b", "c", ""]
  var shapes: List<Text> = [""]
  for first in ways {
    shapes.push(">{first}")
    for second in ways { shapes.push("?{first},{second}") }
  }

  shapes
}

pub fn every_chart_of_three_steps() -> List<Export> {
  shapes = small_shapes()
  shapes.flat_map(a => shapes.flat_map(b => shapes.map(c => sketch("a{a} b{b} c{c}"))))
}

// A limit for tests to generate.
pub type SmallCount = Int where 1 <= it <= 4

// A step for tests to generate. A way on goes some steps ahead, so that most steps are reached, or
// else to any step at all, which makes loops.
pub data DrawnStep { shape: DrawnShape, is_guarded: Bool, starts_a_flow: Int where 0 <= it < 16 }

pub type DrawnShape =
  | instruction(DrawnWay)
  | either(DrawnWay, DrawnWay)
  | any_of(DrawnWay, DrawnWay, DrawnWay)
  | menu(DrawnWay, DrawnWay, MenuSize)  // The first answer goes one way, and the rest the other.
  | ending

pub type MenuSize = Int where 4 <= it <= 12
pub type Distance = Int where 1 <= it <= 6
pub type DrawnWay = next | ahead(Distance) | anywhere(u8) | nowhere

// Every step has a text of its own, and there's always an ending after the drawn ones.
pub fn from_drawn(drawn: [DrawnStep]) -> Export {
  var steps = List<Step>(), starts: List<Size> = [0]
  for at, step in drawn {
    ways: List<DrawnWay> = match step.shape {
      :instruction(way) => [way]
      :either(first, second) => [first, second]
      :any_of(first, second, third) => [first, second, third]
      :menu(first, rest, size) => [first] + List.filled(size - 1, rest)
      :ending => []
    }

    screen = Screen {
      warnings: if step.is_guarded { ["Mind {at}.", "Really."] } else { [] },
      text: "Step {at}",
      answers: if ways.size > 1 { List.filled_by(ways.size, answer_label) } else { [] },
    }

    steps.push(Step { screen, next: ways.map(way => way.target(at, drawn.size)) })
    if step.starts_a_flow == 7 { starts.push(at) }
  }

  steps.push(Step { screen: Screen { text: "The end" }, next: [] })
  sources = List.filled_by(steps.size, at => Source {
    id: "{at}",
    title: none,
    next_ids: steps[at].next.map(next => next.map(to => "{to}")),
  })

  flow_titles = List.filled_by(starts.size, at => "Flow {at}")
  Export { chart: Chart { steps, starts }, sources, flow_titles }
}

fn DrawnWay.target(self, from: Size, last: Size) -> Size? {
  match self {
    :next => from + 1
    :ahead(distance) => min(from + distance, last)
    :anywhere(position) => Int(position) % (last + 1)
    :nowhere => none
  }
}

// Ways to spell a text. Two are alike if they have the same `look`, which is worked out by hand.
pub table Spelling | text: Str                       | look: Str {
  plain            | "Light on"                      | "Light on"
  doubled_space    | "Light  on"                     | "Light on"
  tab              | "Light\ton"                     | "Light on"
  line_breaks      | "Light\r\n\non"                 | "Light on"
  other_spaces     | "Light\u{a0}\u{3000}\u{2028}on" | "Light on"
  soft_hyphen      | "Li\u{ad}ght on"                | "Light on"
  hidden_in_gap    | "Light \u{200b} on"             | "Light on"
  hidden_at_ends   | "\u{2060} Light on \u{200e}"    | "Light on"
  no_space         | "Lighton"                       | "Lighton"
  hidden_for_space | "Light\u{200b}on"               | "Lighton"
  capitals         | "LIGHT  ON"                     | "LIGHT ON"
  period           | "Light on."                     | "Light on."
  composed         | "Caf\u{e9}"                     | "Café"
  decomposed       | "Cafe\u{301}"                   | "Café"
  hidden_in_accent | "Cafe\u{34f}\u{301}"            | "Café"
  capital_accent   | "CAFE\u{301}"                   | "CAFÉ"
  no_accent        | "Cafe"                          | "Cafe"
  two_accents      | "Vie\u{323}\u{302}t"            | "Việt"
  accents_swapped  | "Vie\u{302}\u{323}t"            | "Việt"
  code             | "E1"                            | "E1"
  small_code       | "e1"                            | "e1"
  raised_digit     | "E\u{b9}"                       | "E¹"
  sharp_s          | "Straße"                        | "Straße"
  double_s         | "STRASSE"                       | "STRASSE"
  emoji            | "⚠\u{fe0f} Hot"                 | "⚠ Hot"
  symbol           | "⚠ Hot"                         | "⚠ Hot"
}

// The path to each value in some JSON, beginning with the whole.
pub fn paths_in(tree: Tree) -> List<List<Text>> {
  var paths: List<List<Text>> = [[]]
  match tree {
    :list(items) => for at, item in items { paths.append(paths_under("{at}", item)) }
    :object(fields) => for at, name in fields.names {
      paths.append(paths_under(name, fields.values[at]))
    }
    else => {}
  }

  paths
}

fn paths_under(name: Text, tree: Tree) -> List<List<Text>> {
  paths_in(tree).map(path => [name] + path)
}

// The same JSON with this value at a path, or with nothing there.
pub fn edited(source: Str, path: [Text], value: Tree?) -> Text {
  var tree = json.parse(source).tree()
  steps = path.map(step => step[..])
  if value is some(given) { _ = tree.put_at(steps, given) } else { _ = tree.remove_at(steps) }
  tree.json()
}
