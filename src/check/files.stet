// Checks the names of articles' files. A reader sees one in a link, ahead of any warning.
import ../file_names
import ../output { Page }
import ../plan { Plan }
import ./paragraphs { Document }

pub data BadFileName { reason: Text }

// The names are worked out from the titles and the plan alone, so they can't give away any more
// than those do.
pub spec fn are_well_named(documents: [Document], pages: [Page], plan: Plan) -> Bool {
  names = pages.map(page => page.file)
  names == file_names.for_titles(documents.map(document => document.title), plan.files)
    and file_names.are_as_given(names, plan.files)
}

pub fn check(documents: [Document], pages: [Page], plan: Plan) {
  claim if succeeds { are_well_named(documents, pages, plan) }

  names = file_names.for_titles(documents.map(document => document.title), plan.files)
  if names != pages.map(page => page.file) {
    fail BadFileName { reason: "a file isn't named after its title" }
  }
}
