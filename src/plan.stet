// Reads an editor's plan, whose format README.md describes.
part plan/decoding, plan/entries

import json { Json }
import ./export { Export, describe_error, is_tidied, tidy }
import ./file_names { GivenNames }
import ./likeness { title_key }
import ./routes
import ./sentences

// An article that has to begin at this step, and have this title.
pub data Planned { start: Size, title: Text }

// `articles` leaves out the entries whose steps no flow leads to. In `files`, the positions of
// these articles come right after those of the flows'.
pub data Plan { articles: List<Planned> = [], files: GivenNames = GivenNames {} }

pub data BadPlan { message: Text }

// The plan has all that its entries ask for, and its articles and their names all come from those.
pub spec fn is_read_from(plan: Plan, source: [u8], export: Export) -> Bool {
  json.decode_strict<PlanJson>(source) returns given
    and (every entry in given.articles { is_kept(entry, plan, export) })
    and adds_nothing(plan, given.articles, export)
}

spec fn is_kept(entry: EntryJson, plan: Plan, export: Export) -> Bool {
  opaque

  (if entry.file is some(file) { plan.files.all.has(file) })
    and (if entry.flow is some(title) {
      entry.file is not none and any flow, flow_title in export.flow_titles {
        title_key(flow_title) == title_key(title) and plan.files.of_article.get(flow) == entry.file
      }
    })
    and if entry.start is some(id) {
      any step, source in export.sources {
        source.id == id
          and if routes.is_reachable(export.chart, step) { has_article(entry, plan, export) }
      }
    }
}

spec fn has_article(entry: EntryJson, plan: Plan, export: Export) -> Bool {
  any number, planned in plan.articles {
    is_asked_for(planned, entry, export)
      and plan.files.of_article.get(export.flow_titles.size + number) == entry.file
  }
}

spec fn is_asked_for(planned: Planned, entry: EntryJson, export: Export) -> Bool {
  source = export.sources.get(planned.start) else return false
  title = entry.title else return false
  entry.start == source.id and is_tidied(planned.title, title)
}

spec fn adds_nothing(plan: Plan, entries: [EntryJson], export: Export) -> Bool {
  (every planned in plan.articles {
    routes.is_reachable(export.chart, planned.start)
      and any entry in entries { is_asked_for(planned, entry, export) }
  })
    and every at, file in plan.files.of_article {
      at < export.flow_titles.size + plan.articles.size
        and any entry in entries { entry.file == file }
    }
}

pub fn parse(source: [u8], export: Export) -> Plan {
  claim if succeeds { is_read_from(result, source, export) }

  // The entries that could be decoded are checked first, since the first wrong one is to be named.
  decoded = decode(source)
  plan = from_entries(decoded, export)
  if decoded.fault is some(message) { fail BadPlan { message } }
  plan
}

fn from_entries(decoded: Decoded, export: Export) -> Plan {
  claim if succeeds {
    (every entry in decoded.entries { is_kept(entry, result, export) })
      and adds_nothing(result, decoded.entries, export)
  }

  var checker = EntryChecker(export), plan = Plan {}
  for at, entry in decoded.entries {
    invariant every flow, _ in plan.files.of_article {
      if flow < export.flow_titles.size { checker.used_subjects.has(:flow(flow)) }
    }

    target = checker.check(entry, decoded, export) catch e {
      fail BadPlan { message: "{entry_name(at, entry.start, entry.flow)}: {e.reason}" }
    }

    plan.add(target, entry, decoded.entries, export)
  }

  plan
}

// Adds an entry that has been checked. `entries` is all of the plan's, and is only for the claims.
fn Plan.add(
  edit self,
  take target: Target,
  entry: EntryJson,
  entries: [EntryJson],
  export: Export,
) {
  proved require entries.has(entry),
    target.is_of(entry, export),
    adds_nothing(self, entries, export)
  proved require if target is :flow(flow) { not @files.of_article.has(flow) }
  claim adds_nothing(self, entries, export) and is_kept(entry, self, export)
  claim every other in entries {
    if is_kept(other, old self, export) { is_kept(other, self, export) }
  }

  claim every flow, _ in @files.of_article {
    if flow < export.flow_titles.size {
      (old @files.of_article).has(flow) or old target == :flow(flow)
    }
  }

  var article: Size? = none
  match take target {
    :flow(flow) => article = flow
    :article(planned) => {
      article = export.flow_titles.size + @articles.size
      @articles.push(planned)
    }
    :unreachable => {}
  }

  file = entry.file else return
  @files.all.add(file)
  if article is some(at) { @files.of_article[at] = file }
}
