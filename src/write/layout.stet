// Lays an export out as articles. Nothing here is proved, since check/ judges the result.
import ../chart { Chart }
import ../export { Export }
import ../output { Count, Limits, Page }
import ../plan { Plan }
import ./article { Article, Entry }
import ./division
import ./markdown
import ./outline
import ./parts
import ./repeats { Separated }
import ./titles { Title, Titles }

pub fn lay_out(export: Export, plan: Plan, limits: Limits, min_shared: Count) -> List<Page> {
  // From here on, each planned article is one more flow.
  starts = export.chart.starts + plan.articles.map(planned => planned.start)
  flow_titles = export.flow_titles + plan.articles.map(planned => planned.title)

  divided = division.divide(Chart { steps: export.chart.steps, starts }, limits, min_shared)
  drafts = draft_in_order(divided, limits)
  articles = give_titles(drafts, divided.origins, export, flow_titles)
  markdown.write(divided.chart, articles, plan.files)
}

// An article that has no title yet.
data Draft { role: Role, start: Size, entries: List<Entry> = [] }

type Role =
  | flow
  | stretch                               // It's shared, or is a long branch.
  | later_part(first: Size, number: Int)  // `first` is the position of the article's first part.

// Each flow has a draft at its own position. The stretches and later parts come after all of those,
// with each article's later parts together.
fn draft_in_order(divided: Separated, limits: Limits) -> List<Draft> {
  Separated { chart, heads, .. } = divided
  var drafts = chart.starts.map(start => Draft { role: :flow, start })

  // If several flows start at one step, the first gets the steps.
  var flow_at = Map<Size, Size>()
  for flow, start in reverse chart.starts { flow_at[start] = flow }

  for entries in outline.outline(chart, heads, limits) {
    head = entries[0].step
    if not flow_at.has(head) { drafts.push(Draft { role: :stretch, start: head }) }
    first = flow_at.get(head) else drafts.size - 1
    for index, part in take parts.split(chart, entries, limits.max_steps) {
      if index == 0 {
        drafts[first].entries = part
      } else {
        drafts.push(Draft {
          role: :later_part(first, index + 1),
          start: part[0].step,
          entries: part,
        })
      }
    }
  }

  drafts
}

// `origins` has the step of the export that each of the drafts' steps is a copy of.
fn give_titles(
  take drafts: List<Draft>,
  origins: [Size],
  export: Export,
  flow_titles: [Text],
) -> List<Article> {
  var titles = Titles(flow_titles), articles = List<Article>()
  for at, draft in take drafts {
    origin = origins[draft.start]
    title = match draft.role {
      :flow => Title { text: flow_titles[at], is_made_up: false }
      :stretch =>
        titles.for_stretch(export.chart.steps[origin].screen, export.sources[origin].title)
      :later_part(first, number) => titles.for_part(articles[first].title, number)
    }

    to_name: Size? = if title.is_made_up { origin } else { none }
    articles.push(Article {
      title: title.text,
      start: draft.start,
      entries: draft.entries,
      to_name,
    })
  }

  articles
}
