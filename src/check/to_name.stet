// Checks which articles are marked for a "to name" line, since an editor reads only those titles.
import ../export { Export }
import ../output { Page }
import ../plan { Plan }
import ./reader { Reading }

pub data BadMark { reason: Text }

// Each article is marked as left to name, at its first step, unless an editor gave it its title. A
// flow's article or a planned one never is.
pub spec fn are_marked(
  pages: [Page],
  reading: Reading,
  origins: [Size],
  export: Export,
  plan: Plan,
) -> Bool {
  opaque

  every at, page in pages {
    if at < export.flow_titles.size + plan.articles.size {
      page.to_name is none
    } else {
      is_marked_or_titled(page, at, reading, origins, export)
    }
  }
}

spec fn is_marked_or_titled(
  page: Page,
  at: Int,
  reading: Reading,
  origins: [Size],
  export: Export,
) -> Bool {
  start = reading.chart.starts.get(at) else return false
  origin = origins.get(start) else return false
  source = export.sources.get(origin) else return false
  document = reading.documents.get(at) else return false
  if page.to_name is some(step) { step == origin } else { source.title == document.title }
}

pub fn check(pages: [Page], reading: Reading, origins: [Size], export: Export, plan: Plan) {
  claim if succeeds { are_marked(pages, reading, origins, export, plan) }

  for at, page in pages {
    origin = origins[reading.chart.starts[at]]
    own_title = export.sources[origin].title
    title = reading.documents[at].title
    is_sound = if at < export.flow_titles.size + plan.articles.size {
      page.to_name is none
    } else if page.to_name is some(step) {
      step == origin
    } else {
      own_title == title
    }

    if not is_sound {
      fail BadMark { reason: "the list of what's left to name is wrong" }
    }
  }
}
