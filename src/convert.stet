// Turns an export into finished articles.
import ./chart { Chart }
import ./check/verify
import ./export { Export }
import ./output { Count, Limits, Page }
import ./plan { Plan }
import ./sentences
import ./write/article { Article }
import ./write/division
import ./write/markdown
import ./write/outline
import ./write/parts
import ./write/repeats { Separated }
import ./write/titles { Titles }

// The flows' own articles come first, in order, and then the planned ones.
pub fn convert(
  export: Export,
  limits: Limits,
  min_shared: Count,
  plan: Plan = Plan {},
) -> List<Page> {
  claim if succeeds { verify.are_faithful(result, export, plan, limits) }

  pages = lay_out(export, plan, limits, min_shared)
  verify.verify(export, limits, pages, plan)
  pages
}

// From here on, each planned article is one more flow.
fn lay_out(export: Export, plan: Plan, limits: Limits, min_shared: Count) -> List<Page> {
  flow_titles = export.flow_titles + plan.articles.map(planned => planned.title)
  starts = export.chart.starts + plan.articles.map(planned => planned.start)
  Separated { chart, heads, origins } =
    division.divide(Chart { steps: export.chart.steps, starts }, limits, min_shared)

  var articles = List<Article>(), flow_at = Map<Size, Size>()
  for flow, start in chart.starts {
    articles.push(Article { title: flow_titles[flow], start, entries: [] })
    if not flow_at.has(start) { flow_at[start] = flow }
  }

  var titles = Titles(flow_titles), next_steps_count = 0
  for entries in outline.outline(chart, heads, limits) {
    head = entries[0].step
    flow = flow_at.get(head)
    title = if flow is some(at) {
      flow_titles[at]
    } else {
      titles.add(title_of(export, origins[head], edit next_steps_count))
    }

    for index, part in parts.split(chart, entries, limits.max_steps) {
      part_title = if index == 0 { title } else { titles.add("{title} (part {index + 1})") }
      start = part[0].step
      is_given = index == 0 and (flow is not none or export.sources[origins[head]].title == title)
      to_name: Size? = if is_given { none } else { origins[start] }
      article = Article { title: part_title, start, entries: part, to_name }
      if index == 0 and flow is some(at) { articles[at] = article } else { articles.push(article) }
    }
  }

  markdown.write(chart, articles, plan.files)
}

// A title is read without the step's warnings, so it takes no words from a step that has any.
// `next_steps_count` is how many articles have been called "Next steps" for that reason.
fn title_of(export: Export, step: Size, edit next_steps_count: Int) -> Text {
  if export.sources[step].title is some(given) { return given }
  screen = export.chart.steps[step].screen
  if screen.warnings.is_empty() { return sentences.title_from(screen.text) }
  next_steps_count += 1
  if next_steps_count == 1 { "Next steps" } else { "Next steps {next_steps_count}" }
}
