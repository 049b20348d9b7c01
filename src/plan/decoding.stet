// Decodes a plan's JSON, or as much of it as comes before a fault.
part of plan

data PlanJson { articles: List<EntryJson> }
data EntryJson { start: Text?, flow: Text?, title: Text?, file: Text? }

PlanJson is Json
EntryJson is Json

// As much of a plan as could be decoded.
data Decoded {
  entries: List<EntryJson>,       // These stop before the first malformed one.
  later_titles: List<Text> = [],  // The titles in the rest, since a `file` may be named after one.
  fault: Text? = none,            // What's wrong with that entry, or else with the plan as a whole.
}

fn decode(source: [u8]) -> Decoded {
  claim if result.fault is none {
    json.decode_strict<PlanJson>(source) returns given and given.articles == result.entries
  }

  given = json.decode_strict<PlanJson>(source) catch e { return salvage(source, e) }
  Decoded { entries: given.articles }
}

// Decodes an entry at a time, for a plan that couldn't be decoded as a whole.
fn salvage(source: [u8], error: json.Error) -> Decoded {
  claim result.fault is not none

  var decoded = Decoded { entries: [], fault: describe_error(error) }
  any_json = json.Options { allow_duplicates: true, keep_deeper_raw: true }
  document = json.parse_with(source, any_json) catch _ { return decoded }
  members = document.root().as_object() else return decoded
  articles = members.first_where(member => member.name == "articles") else return decoded
  nodes = (articles.value.as_list() else return decoded).list()
  for at, node in nodes {
    entry = node.decode_strict<EntryJson>() catch e {
      path = e.path.trim_prefix("articles[{at}]").trim_prefix(".")
      name = entry_name(at, node.at("start").as_text(), node.at("flow").as_text())
      decoded.fault = "{name}: {describe_error(json.Error { ..e, path })}"
      decoded.later_titles = nodes[at..].filter_map(later => later.at("title").as_text())
      break
    }

    decoded.entries.push(entry)
  }

  decoded
}

fn entry_name(at: Size, start: Str?, flow: Str?) -> Text {
  if start is some(id) { return "entry {at + 1}, step {json.quote(id)}" }
  if flow is some(title) { "entry {at + 1}, flow {json.quote(title)}" } else { "entry {at + 1}" }
}
