import unicode
import ./samples { Spelling, sketch }

// No flow leads to x or y.
fn with_entries(entries: Str) -> Plan {
  parse(`{"articles": [` + entries + "]}", sketch("a>c b>c c>d d x>y y>d", starts: "a b"))
}

fn refusal(entries: Str) -> Text {
  _ = with_entries(entries) catch BadPlan(e) { return e.message }
  "accepted"
}

fn entry(start: Str, title: Str) -> Text {
  "\{\"start\": {json.quote(start)}, \"title\": {json.quote(title)}}"
}

test "a plan has the articles that a reader can get to, in its own order, with trimmed titles" {
  expect with_entries(
    "{entry("d", " Last \r\n one\u{feff}")}, {entry("y", "Y")}, {entry("c", "C")}"
  ).articles == [Planned { start: 3, title: "Last\none" }, Planned { start: 2, title: "C" }]
}

test "a plan with a missing or unknown field is refused" {
  source = each(
    "",
    "[]",
    `{}`,
    `{"articles": null}`,
    `{"articles": [], "flows": []}`,
    `{"articles": [{}]}`,
    `{"articles": [{"start": "b"}]}`,
    `{"articles": [{"title": "B"}]}`,
    `{"articles": [{"start": "b", "title": "B", "name": "b.md"}]}`,
    `{"articles": [{"start": "b", "title": "B", "title": "C"}]}`,
  )

  expect parse(source, sketch("a>b b")) fails BadPlan { .. }
}

test "an entry has to start at a step where no flow does" {
  expect refusal(entry("C", "C")) == `entry 1, step "C": it isn't a step`
  expect refusal(entry("b", "B")) == `entry 1, step "b": a flow starts here`
}

test "a step is planned once, with a title that an export could have, reachable or not" {
  id = each("c", "x")
  expect refusal("{entry(id, "One")}, {entry(id, "One")}")
    == "entry 2, step \"{id}\": it is planned twice"
  expect refusal(entry(id, " \u{200b}")) == "entry 1, step \"{id}\": its title is blank"
  expect refusal(entry(id, "a\u{7}")) == "entry 1, step \"{id}\": its title has a control character"
  expect refusal(entry(id, "FLOW  B")) == "entry 1, step \"{id}\": another article has this title"
}

test "two entries are refused just if their titles are alike, reachable or not" {
  first = each(Spelling.all)
  (one, other) = each(("c", "d"), ("x", "d"), ("c", "y"))
  for second in Spelling.all {
    expect refusal("{entry(one, first.text)}, {entry(other, second.text)}")
      == if unicode.upper(first.look) == unicode.upper(second.look) {
        "entry 2, step \"{other}\": another article has this title"
      } else {
        "accepted"
      }
  }
}
