import ./samples { Spelling, edited, paths_in }

fn source_with(steps: Str) -> Text {
  `{"flows": [{"title": "Fix it", "start": "a"}], "steps": [` + steps + "]}"
}

fn with_steps(steps: Str) -> Export { parse(source_with(steps)) }

fn source_refusal(source: Str) -> Text {
  _ = parse(source) catch e { return e.message }
  "accepted"
}

fn refusal(steps: Str) -> Text { source_refusal(source_with(steps)) }

test "each kind of step has its ways on" {
  export = with_steps(
    `{"id": "a", "kind": "instruction", "text": "Open it.", "warnings": ["Hot."], "next": "b"},`
      + `{"id": "b", "kind": "question", "text": "Lit?", "answers": [`
      + `{"label": "Yes", "next": "c"}, {"label": "No", "next": "gone"}, {"label": "Dim"}]},`
      + `{"id": "c", "kind": "ending", "text": "Done.", "title": "The end"},`
      + `{"id": "d", "kind": "question", "text": "Well?"}`
  )

  expect export.chart.starts == [0] and export.flow_titles == ["Fix it"]
  expect export.chart.steps == [
    Step { screen: Screen { warnings: ["Hot."], text: "Open it." }, next: [1] },
    Step { screen: Screen { text: "Lit?", answers: ["Yes", "No", "Dim"] }, next: [2, none, none] },
    Step { screen: Screen { text: "Done." }, next: [] },
    Step { screen: Screen { text: "Well?" }, next: [none] },
  ]

  expect export.sources[1] == Source { id: "b", title: none, next_ids: ["c", "gone", none] }
  expect export.sources[2].title == "The end"
}

test "a text keeps its line breaks, and loses the space around them" {
  expect tidy("\u{a0} Run: \r\n\n  ping  it\n") == "Run:\n\nping  it"
  expect tidy(" \n ") fails :blank
  expect tidy("a\rb") fails :control
}

test "any control character but a tab or a line break is refused, even beyond ASCII" {
  expect tidy("a\tb\nc\u{a0}é") == "a\tb\nc\u{a0}é"
  control = each("\u{0}", "\u{1f}", "\u{7f}", "\u{80}", "\u{9b}", "\u{9f}")
  expect tidy("a{control}b") fails :control
}

test "a step that can't be read in just one way is refused" {
  expect refusal(
    `{"id": "a", "kind": "ending", "text": "x"}, {"id": "a", "kind": "ending", "text": "y"}`
  ) == `step "a": another step has this id`
  expect refusal(`{"id": "a", "kind": "ending", "text": "x", "next": "a"}`)
    == `step "a": only an instruction may have a next step`
  expect refusal(`{"id": "a", "kind": "instruction", "text": "x", "answers": [{"label": "y"}]}`)
    == `step "a": only a question may have answers`
  expect refusal(
    `{"id": "a", "kind": "question", "text": "x", "answers": [{"label": "y"}, {"label": "y "}]}`
  ) == `step "a": two answers have the same label`
  expect refusal(`{"id": "a", "kind": "ending", "text": "x", "warnings": [""]}`)
    == `step "a": a warning is blank`
}

test "a misspelled warning isn't skipped" {
  expect refusal(`{"id": "a", "kind": "ending", "text": "x", "warning": "Hot."}`)
    .contains("warning")
}

test "an export needs a flow, and a flow needs its start" {
  expect parse(`{"flows": [], "steps": []}`) fails Invalid { message: "there are no flows" }
  expect refusal("") == `flow "Fix it": its start, "a", isn't a step`
}

// An export that has a text in one of its places, and how that place is named in a refusal.
table Place  | marker: Str | subject: Str {
  flow_title | "Flow"      | "its title"
  step_title | "Title"     | "its title"
  text       | "Text"      | "its text"
  warning    | "Warning"   | "a warning"
  label      | "Label"     | "an answer"
}

fn Place.source_with(self, text: Str) -> Text {
  source = `{"flows": [{"title": "Flow", "start": "a"}], "steps": [{"id": "a", "kind": "question",`
    + `"title": "Title", "text": "Text", "warnings": ["Warning"], "answers": [{"label": "Label"}]}]}`

  source.replace(json.quote(@marker), json.quote(text))
}

test "whatever shows as nothing is blank, wherever it is, and nothing that has a letter is" {
  place = each(Place.all)
  for code in 0..0x110000 {
    c = Char.of(u32(code)) else continue
    if not c.is_space() and not unicode.is_default_ignorable(c) { continue }
    for text in ["{c}", "\u{200d} {c}\n\u{ad}"] {
      expect source_refusal(place.source_with(text)).ends_with("{place.subject} is blank")
    }

    expect parse(place.source_with("{c}a{c}")) succeeds
  }
}

test "two answers are refused just if they're alike, and are otherwise kept as they're spelled" {
  first = each(Spelling.all)
  for second in Spelling.all {
    labels = [first.text, "Other", second.text]
    answers = labels.map(label => "\{\"label\": {json.quote(label)}}").join(", ")
    step = `{"id": "a", "kind": "question", "text": "x", "answers": [` + answers + "]}"
    if first.look == second.look {
      expect refusal(step) == `step "a": two answers have the same label`
    } else {
      expect with_steps(step).chart.steps[0].screen.answers
        == labels.map(label => label.replace("\r", ""))
    }
  }
}

test "two flows are refused just if their titles are alike in any case, wherever they start" {
  first = each(Spelling.all)
  start = each("a", "b")
  for second in Spelling.all {
    flows = [(first.text, "a"), ("Other", "a"), (second.text, start)].map(
      ((title, id)) => "\{\"title\": {json.quote(title)}, \"start\": \"{id}\"}"
    )

    source = `{"flows": [`
      + flows.join(", ")
      + `], "steps": [`
      + `{"id": "a", "kind": "ending", "text": "A"}, {"id": "b", "kind": "ending", "text": "B"}]}`

    if unicode.upper(first.look) == unicode.upper(second.look) {
      expect source_refusal(source) == "flow {json.quote(second.text)}: another flow has this title"
    } else {
      expect parse(source).flow_titles[2] == second.text.replace("\r", "")
    }
  }
}

// Each kind of step has every field here, so some are null, or empty.
const every_field = """
  \{"flows": [\{"title": "Fix it", "start": "a"}], "steps": [
    \{"id": "a", "kind": "instruction", "text": "A", "title": "One", "warnings": ["Hot."],
     "next": "b", "answers": []},
    \{"id": "b", "kind": "question", "text": "B", "title": "Two", "warnings": ["Wet."],
     "next": null, "answers": [\{"label": "Yes", "next": "c"}]},
    \{"id": "c", "kind": "ending", "text": "C", "title": "Three", "warnings": ["Dry."],
     "next": null, "answers": []}
  ]}
  """

fn accepted(source: Str) -> Export? {
  parse(source) catch _ { return none }
}

test "a null gives just what leaving its field out gives, and is refused in a list" {
  expect parse(every_field) succeeds
  for path in paths_in(json.parse(every_field).tree()) {
    name = path.last() else continue
    with_null = accepted(edited(every_field, path, :null))
    expect (with_null is not none)
      == (path[0] == "steps" and name is "title" | "warnings" | "next" | "answers")

    if name.to_int() is none {
      expect with_null == accepted(edited(every_field, path, none))
    }
  }
}

test "an unknown field is named, wherever it is" {
  name = each("colour", "größe", "a b")
  value = each(json.Tree.null, json.Tree.text("red"))
  places: List<List<Text>> = [[], ["flows", "0"], ["steps", "2"], ["steps", "1", "answers", "0"]]
  for place in places {
    expect source_refusal(edited(every_field, place + [name], value)).contains("{name}\"")
  }
}
