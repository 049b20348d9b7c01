// Checks that each link says where it leads, since someone with a printout goes by its caption.
import ../output { Page }
import ./paragraphs { Document, Link }

pub data BadLink { file: Text, reason: Text }

// `documents` has an item for each page.
pub spec fn name_their_targets(pages: [Page], documents: [Document]) -> Bool {
  opaque

  every from, document in documents {
    (if document.redirect is some(link) { has_target(link, from, pages, documents) })
      and every paragraph in document.paragraphs {
        if paragraph.direction is some(:follow(link)) { has_target(link, from, pages, documents) }
      }
  }
}

spec fn has_target(link: Link, from: Int, pages: [Page], documents: [Document]) -> Bool {
  any to, document in documents {
    (if link.file.is_empty() { to == from } else { pages.get(to)?.file == link.file })
      and is_captioned_for(link, document)
  }
}

// A caption has nothing but the article's title, the step's label, or both.
spec fn is_captioned_for(link: Link, document: Document) -> Bool {
  anchor = link.anchor else return link.caption == document.title
  any paragraph in document.paragraphs {
    paragraph.anchor == anchor
      and if link.file.is_empty() {
        link.caption == "step {paragraph.label}"
      } else {
        link.caption == "step {paragraph.label} of {document.title}"
      }
  }
}

// `files` has the position of each page, and `anchors` has the paragraph that each of a page's
// anchors is in.
type Targets { files: Map<Text, Size>, anchors: Map<(Size, Text), Size> }

spec fn Targets.are_in(self, pages: [Page], documents: [Document]) -> Bool {
  (every file, at in @files { at < documents.size and pages.get(at)?.file == file })
    and every key, at in @anchors {
      documents.get(key.0) is some(document) and document.paragraphs.get(at)?.anchor == key.1
    }
}

pub fn check(pages: [Page], documents: [Document]) {
  require documents.size == pages.size
  claim if succeeds { name_their_targets(pages, documents) }

  targets = find_targets(pages, documents)
  for from, document in documents {
    if document.redirect is some(link) { check_link(link, from, targets, pages, documents) }
    for paragraph in document.paragraphs {
      if paragraph.direction is some(:follow(link)) {
        check_link(link, from, targets, pages, documents)
      }
    }
  }
}

fn find_targets(pages: [Page], documents: [Document]) -> Targets {
  require documents.size == pages.size
  claim result.are_in(pages, documents)

  var targets = Targets { files: Map(), anchors: Map() }
  for page_at, page in pages {
    invariant targets.are_in(pages, documents)

    targets.files[page.file] = page_at
    for at, paragraph in documents[page_at].paragraphs {
      if paragraph.anchor is some(anchor) { targets.anchors[(page_at, anchor)] = at }
    }
  }

  targets
}

fn check_link(link: Link, from: Size, targets: Targets, pages: [Page], documents: [Document]) {
  proved require targets.are_in(pages, documents)
  claim if succeeds { has_target(link, from, pages, documents) }

  file = pages[from].file
  to = (if link.file.is_empty() { from } else { targets.files.get(link.file) })
    else fail BadLink { file, reason: "there's no article {link.file}" }

  title = documents[to].title
  var caption = copy title
  if link.anchor is some(anchor) {
    at = targets.anchors.get((to, anchor))
      else fail BadLink { file, reason: "there's no anchor {anchor}" }

    label = documents[to].paragraphs[at].label
    caption = if link.file.is_empty() { "step {label}" } else { "step {label} of {title}" }
  }

  if link.caption != caption {
    fail BadLink { file, reason: "the link to {caption} says {link.caption}" }
  }
}
