// Works out the flowchart that a person follows when they read the articles, from their text alone.
import ../chart { Chart, Screen, Step }
import ../output { Page }
import ./paragraphs { Document, Link, Paragraph }

// The chart has a start for each page, and `documents` has an item for each.
pub data Reading { chart: Chart, documents: List<Document> }

pub data Unreadable { file: Text, reason: Text }

type Library { sheets: Map<Text, Sheet> }

// A parsed page. `steps` has, for each paragraph, the position of its step in the whole chart.
// `anchors` has the paragraph that each anchor is in.
data Sheet { file: Text, document: read Document, steps: List<Size?>, anchors: Map<Text, Size> }

// Fails if a link has no target, or if anything leaves the reader to guess what to do next.
pub fn read_back(pages: [Page]) -> Reading {
  claim if succeeds { are_parsed_from(result.documents, pages) }

  var documents = List<Document>()
  for page in pages {
    documents.push(paragraphs.parse(page.text) catch e {
      fail Unreadable { file: page.file, reason: "{e}" }
    })
  }

  Reading { chart: chart_of(pages, documents), documents }
}

pub spec fn are_parsed_from(documents: [Document], pages: [Page]) -> Bool {
  documents.size == pages.size and every at, page in pages {
    paragraphs.parse(page.text) returns document and document == documents[at]
  }
}

fn chart_of(pages: [Page], documents: [Document]) -> Chart {
  var library = Library { sheets: Map() }, step_count: Size = 0
  for at, page in pages {
    sheet = index_sheet(page.file, documents[at], edit step_count)
    if library.sheets.has(page.file) { fail sheet.fault("two articles have this name") }
    library.sheets[page.file] = sheet
  }

  var steps = List<Step>(), starts = List<Size>()
  for _, sheet in library.sheets {
    steps.append(library.steps_of(sheet))
    starts.push(library.start_of(sheet))
  }

  Chart { steps, starts }
}

fn index_sheet(file: Str, document: Document, edit step_count: Size) -> Sheet {
  var steps = List<Size?>(), anchors = Map<Text, Size>()
  for at, paragraph in document.paragraphs {
    if paragraph.text.is_empty() {
      steps.push(none)
      continue
    }

    steps.push(step_count)
    step_count += 1
    if paragraph.anchor is some(anchor) { anchors[anchor] = at }
  }

  Sheet { file, document, steps, anchors }
}

fn Sheet.fault(self, reason: Str) -> Unreadable { Unreadable { file: @file, reason } }

fn Sheet.step_at(self, at: Size) -> Size {
  (@steps.get(at) else none) else fail @fault("a step is missing")
}

// The cases that are indented directly under this paragraph.
fn Sheet.cases_under(self, at: Size) -> List<Size> {
  all = @document.paragraphs
  var cases = List<Size>()
  for below in at + 1..all.size {
    if all[below].depth <= all[at].depth { break }
    if all[below].depth == all[at].depth + 1 and all[below].answer is not none { cases.push(below) }
  }

  cases
}

fn Library.start_of(self, sheet: Sheet) -> Size {
  if sheet.document.redirect is some(link) { @follow(sheet, link) } else { sheet.step_at(0) }
}

fn Library.steps_of(self, sheet: Sheet) -> List<Step> {
  all = sheet.document.paragraphs
  var steps = List<Step>()
  for at, paragraph in all {
    cases = sheet.cases_under(at)
    if not cases.is_empty() and (paragraph.text.is_empty() or paragraph.direction is not none) {
      fail sheet.fault("there are cases without a question")
    }

    if paragraph.text.is_empty() { continue }
    next: List<Size?> = if not cases.is_empty() {
      cases.map(case => if all[case].text.is_empty() {
        @after(sheet, case)
      } else {
        sheet.step_at(case)
      })
    } else if paragraph.direction is some(:stop) {
      []
    } else {
      [@after(sheet, at)]
    }

    answers = cases.filter_map(case => all[case].answer)
    screen = Screen { warnings: paragraph.warnings, text: paragraph.text, answers }
    steps.push(Step { screen, next })
  }

  steps
}

// The step that comes after this paragraph, or none at a dead end.
fn Library.after(self, sheet: Sheet, at: Size) -> Size? {
  all = sheet.document.paragraphs
  match all[at].direction {
    some(:follow(link)) => @follow(sheet, link)
    some(:dead_end) => none
    some(:stop) => fail sheet.fault("a case stops without a step")
    none => {
      is_followed =
        all.get(at + 1) is some(below) and below.depth == all[at].depth and below.answer is none
      if not is_followed {
        fail sheet.fault("a list ends without saying what to do next")
      }

      sheet.step_at(at + 1)
    }
  }
}

fn Library.follow(self, from: Sheet, link: Link) -> Size {
  file = if link.file.is_empty() { from.file } else { link.file }
  to = @sheets.get(file) else fail from.fault("there's no article {file}")
  anchor = link.anchor else return to.step_at(0)
  to.step_at(to.anchors.get(anchor) else fail from.fault("there's no anchor {anchor}"))
}
