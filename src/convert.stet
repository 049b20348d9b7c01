// Turns an export into finished articles.
import ./article { Article, Count, Limits, Page }
import ./division
import ./export { Export }
import ./markdown
import ./naming
import ./outline
import ./parts
import ./repeats { Separated }
import ./verify

// The flows' own articles come first, in order.
pub fn convert(export: Export, limits: Limits, min_shared: Count) -> List<Page> {
  claim if succeeds { verify.are_faithful(result, export, limits) }

  pages = lay_out(export, limits, min_shared)
  verify.verify(export, limits, pages)
  pages
}

fn lay_out(export: Export, limits: Limits, min_shared: Count) -> List<Page> {
  first_heads = division.choose_heads(export.chart, limits, min_shared)
  Separated { chart, heads, origins } = repeats.separate(export.chart, first_heads)

  var articles = List<Article>(), flow_at = Map<Size, Size>()
  for flow, start in chart.starts {
    articles.push(Article { title: export.flow_titles[flow], start, entries: [] })
    if not flow_at.has(start) { flow_at[start] = flow }
  }

  var titles = naming.Titles(export.flow_titles), next_steps_count = 0
  for entries in outline.outline(chart, heads, limits) {
    head = entries[0].step
    flow = flow_at.get(head)
    title = if flow is some(at) {
      export.flow_titles[at]
    } else {
      titles.add(title_of(export, origins[head], edit next_steps_count))
    }

    for index, part in parts.split(chart, entries, limits.max_steps) {
      part_title = if index == 0 { title } else { titles.add("{title} (part {index + 1})") }
      article = Article { title: part_title, start: part[0].step, entries: part }
      if index == 0 and flow is some(at) { articles[at] = article } else { articles.push(article) }
    }
  }

  markdown.write(chart, articles)
}

// A title is read without the step's warnings, so it takes no words from a step that has any.
// `next_steps_count` is how many articles have been called "Next steps" for that reason.
fn title_of(export: Export, step: Size, edit next_steps_count: Int) -> Text {
  if export.sources[step].title is some(given) { return given }
  screen = export.chart.steps[step].screen
  if screen.warnings.is_empty() { return naming.title_from(screen.text) }
  next_steps_count += 1
  if next_steps_count == 1 { "Next steps" } else { "Next steps {next_steps_count}" }
}
