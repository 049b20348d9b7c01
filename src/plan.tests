import unicode
import ./samples { Spelling, edited, paths_in, sketch }

type Outcome = accepted(Plan) | refused(Text)

// The export's flows start at a and b. They both lead to c and d, and neither leads to x or y.
fn attempt(source: Str) -> Outcome {
  export = sketch("a>c b>c c>d d x>y y>d", starts: "a b")
  :accepted(parse(source, export) catch BadPlan(e) { return :refused(e.message) })
}

fn Outcome.plan(self) -> Plan? {
  if self is :accepted(plan) { plan } else { none }
}

fn Outcome.message(self) -> Text {
  if self is :refused(message) { message } else { "accepted" }
}

fn source_with(entries: Str) -> Text { `{"articles": [` + entries + "]}" }

fn refusal(entries: Str) -> Text { attempt(source_with(entries)).message() }

fn entry(start: Str, title: Str) -> Text {
  "\{\"start\": {json.quote(start)}, \"title\": {json.quote(title)}}"
}

fn flow_entry(flow: Str, file: Str) -> Text {
  "\{\"flow\": {json.quote(flow)}, \"file\": {json.quote(file)}}"
}

fn file_entry(start: Str, file: Str) -> Text {
  "\{\"start\": \"{start}\", \"title\": \"{start}\", \"file\": {json.quote(file)}}"
}

test "a plan has the articles that a reader can get to, in its own order, with trimmed titles" {
  entries = "{entry("d", " Last \r\n one\u{feff}")}, {entry("y", "Y")}, {entry("c", "C")}"
  expect attempt(source_with(entries)).plan()?.articles
    == [Planned { start: 3, title: "Last\none" }, Planned { start: 2, title: "C" }]
}

test "a plan with a missing, unknown or misplaced field is refused" {
  source = each(
    "",
    "[]",
    `{}`,
    `{"articles": null}`,
    `{"articles": [], "flows": []}`,
    `{"articles": [{}]}`,
    `{"articles": [{"start": "c"}]}`,
    `{"articles": [{"title": "B"}]}`,
    `{"articles": [{"start": "c", "title": "B", "name": "b.md"}]}`,
    `{"articles": [{"start": "c", "title": "B", "title": "C"}]}`,
    `{"articles": [{"start": "c", "file": "b.md"}]}`,
    `{"articles": [{"file": "b.md"}]}`,
    `{"articles": [{"flow": "Flow a"}]}`,
    `{"articles": [{"flow": "Flow a", "file": null}]}`,
    `{"articles": [{"flow": "Flow a", "file": "b.md", "title": "B"}]}`,
    `{"articles": [{"flow": "Flow a", "start": "c", "file": "b.md"}]}`,
    `{"articles": [{"flow": "Flow a", "start": "c", "file": "b.md", "title": "B"}]}`,
  )

  expect attempt(source) is :refused(_)
}

const every_field = """
  \{"articles": [
    \{"start": "c", "flow": null, "title": "B", "file": "b.md"},
    \{"start": null, "flow": "Flow a", "title": null, "file": "a.md"}
  ]}
  """

test "a null gives just what leaving its field out gives, and is refused in a list" {
  expect attempt(every_field) is :accepted(_)
  for path in paths_in(json.parse(every_field).tree()) {
    name = path.last() else continue
    left_out = attempt(edited(every_field, path, none)).plan()
    expect attempt(edited(every_field, path, :null)).plan()
      == if name.to_int() is none { left_out } else { none }
  }
}

test "an unknown field is named, wherever it is" {
  name = each("colour", "größe", "a b")
  value = each(json.Tree.null, json.Tree.text("red"))
  places: List<List<Text>> = [[], ["articles", "0"], ["articles", "1"]]
  for place in places {
    expect attempt(edited(every_field, place + [name], value)).message().contains("{name}\"")
  }
}

test "an entry has to start at a step where no flow does" {
  expect refusal(entry("C", "C")) == `entry 1, step "C": it isn't a step`
  expect refusal(entry("b", "B")) == `entry 1, step "b": a flow starts here`
}

test "a step is planned once, with a title that an export could have, reachable or not" {
  id = each("c", "x")
  expect refusal("{entry(id, "One")}, {entry(id, "One")}")
    == "entry 2, step \"{id}\": it is planned twice"
  expect refusal(entry(id, " \u{200b}")) == "entry 1, step \"{id}\": its title is blank"
  expect refusal(entry(id, "a\u{7}")) == "entry 1, step \"{id}\": its title has a control character"
  expect refusal(entry(id, "FLOW  B")) == "entry 1, step \"{id}\": another article has this title"
}

test "two entries are refused just if their titles are alike, reachable or not" {
  first = each(Spelling.all)
  (one, other) = each(("c", "d"), ("x", "d"), ("c", "y"))
  for second in Spelling.all {
    expect refusal("{entry(one, first.text)}, {entry(other, second.text)}")
      == if unicode.upper(first.look) == unicode.upper(second.look) {
        "entry 2, step \"{other}\": another article has this title"
      } else {
        "accepted"
      }
  }
}

test "each file goes to its entry's article, and an unreachable step's goes to none" {
  entries = [
    file_entry("x", "x.md"),
    entry("d", "D"),
    flow_entry(" FLOW\u{200b}  b", "b.md"),
    file_entry("c", "c.md"),
  ]

  expect attempt(source_with(entries.join(", "))).plan()?.files == GivenNames {
    of_article: Map.of_pairs([(Size(1), "b.md"), (Size(3), "c.md")]),
    all: Set.of(["x.md", "b.md", "c.md"]),
  }
}

test "a flow has to be the export's, and is planned once" {
  expect refusal(flow_entry("a", "a.md")) == `entry 1, flow "a": it isn't a flow`
  expect refusal("{entry("c", "C")}, {flow_entry("C", "c.md")}")
    == `entry 2, flow "C": it isn't a flow`
  expect refusal("{flow_entry("Flow a", "a.md")}, {flow_entry("flow A", each("a.md", "b.md"))}")
    == `entry 2, flow "flow A": it is planned twice`
}

test "a file is given once, reachable or not" {
  first = each(flow_entry("Flow a", "z.md"), file_entry("c", "z.md"), file_entry("x", "z.md"))
  second = each(flow_entry("Flow b", "z.md"), file_entry("d", "z.md"), file_entry("y", "z.md"))
  message = refusal("{first}, {second}")
  expect message.starts_with("entry 2, ")
    and message.ends_with(": another article has this file name")
}

test "a misspelled file is refused, reachable or not" {
  id = each("c", "x")
  for file in [
    "",
    ".md",
    "a",
    "a.MD",
    "a.txt",
    "a.md.md",
    "A.md",
    "É.md",
    "a b.md",
    " a.md",
    "a.md\n",
    "a_b.md",
    "-a.md",
    "a-.md",
    "a--b.md",
    "../a.md",
    "a/b.md",
    "a#b.md",
    "won't.md",
    "a\u{200b}.md",
    "e\u{301}cran.md",
    "a-\u{301}b.md",
    "straße.md",
    "ﬁx.md",
    "flow-a-.md",
    "flow-a-B.md",
    "flow-a\u{301}.md",
    "a".repeat(98) + ".md",
    "é".repeat(49) + ".md",
    "flow-a-" + "a".repeat(91) + ".md",
  ] {
    expect refusal(file_entry(id, file))
      == "entry 1, step \"{id}\": {json.quote(file)} isn't a file name"
  }
}

test "a file may be in any script, and have 100 bytes" {
  file = each("écran-noir.md", "2.md", "प्रिंटर-चालू.md", "電源.md", "a".repeat(97) + ".md")
  expect refusal(file_entry("c", file)) == "accepted"
}

// What a name is cut, folded or composed at.
const name_pieces: List<Text> = [
  "e",
  "É",
  " ",
  "'",
  "\u{301}",
  "\u{345}",
  "ß",
  "İ",
  "ﬁ",
  "ꭰ",
  "\u{1100}",
  "\u{1161}",
  "½",
  "?",
  "A rather long run of words, to fill it",
]

// Gives each name that this title can make to a flow, with the title in each place in turn.
fn expect_its_names_allowed(title: Str) {
  if likeness.is_blank(title) { return }
  for place in 0..4 {
    var export = sketch("a>b b"), own = copy title, other = entry("b", "Other")
    match place {
      0 => export.flow_titles[0] = title
      1 => export.sources[1].title = title
      2 => other = entry("b", title)
      else => {
        export.chart.steps[1].screen.text = title
        own = sentences.title_from(title)
      }
    }

    for file in file_names.for_titles([own, own, "{own} (2) (part 10)"]) {
      entries = "{flow_entry(export.flow_titles[0], file)}, {other}"
      expect parse(source_with(entries), export) succeeds
    }
  }
}

test "a name is allowed even if its title has an apostrophe between a letter and its accent" {
  expect_its_names_allowed("Cafe'\u{301} Wi-Fi")
}

test "any name that the program makes is allowed" (picks: List<u8>) {
  expect_its_names_allowed(picks.map(pick => name_pieces[Int(pick) % name_pieces.size]).join(""))
}

// Each of these is wrong wherever it comes in a plan.
fn wrong_entries() -> List<Text> {
  [
    entry("zz", "Z"),
    flow_entry("Flow b", "B.md"),
    `{}`,
    `{"start": "y", "title": "Y", "colour": "red"}`,
    `{"start": "y", "title": "Y", "colour": null}`,
    `{"flow": "Flow b", "fiel": "b.md"}`,
    `{"start": 4, "title": "Y"}`,
    `{"start": "y", "title": ["Y"]}`,
    `{"start": "y", "title": "Y", "file": false}`,
    `{"start": "y", "title": "Y", "title": "Y"}`,
    `{"start": "y", "title": "\ud800"}`,
    `{"start": "y", "title": "Y", "\ud800": 1}`,
    `{"start": "y", "title": ` + "[".repeat(20_000) + "]".repeat(20_000) + "}",
    "null",
    "1e999",
    `"y"`,
    `["y", "Y"]`,
  ]
}

fn expect_names_entry(message: Str, number: Int) {
  expect message.starts_with("entry {number},") or message.starts_with("entry {number}:")
  expect not message.contains("articles[")
}

test "a plan is refused at its first wrong entry, whatever is wrong with it or comes after it" {
  sound: List<Text> = [entry("c", "C"), flow_entry("Flow a", "a.md")]
  count = each(0..=sound.size)
  for first in wrong_entries() {
    for later in wrong_entries() + [entry("d", "D")] {
      expect_names_entry(refusal((sound[..count] + [first, later]).join(", ")), count + 1)
    }
  }
}

test "a wrong entry is named even if the rest of the plan is wrong too" {
  around = each(
    `{"colour": 1, "articles": [ENTRY]}`,
    `{"articles": [ENTRY], "colour": 1}`,
    `{"articles": [ENTRY], "articles": []}`,
  )

  for wrong in wrong_entries() {
    expect_names_entry(attempt(around.replace("ENTRY", wrong)).message(), 1)
  }
}

test "an entry isn't blamed for a file that's named after a later, malformed one's title" {
  title = "Cafe'\u{301}"
  first = flow_entry("Flow a", file_names.for_titles([title])[0])
  expect_names_entry(refusal(first), 1)
  expect_names_entry(refusal("{first}, \{\"start\": 4, \"title\": {json.quote(title)}}"), 2)
}
