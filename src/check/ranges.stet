// Checks the warnings that are written once for a range of steps, since a reader who joined one
// partway would miss them.
import ./paragraphs { Document, Paragraph }

pub data BadRange { reason: Text }

// Every range is sound, and a step's warnings are left out only inside one.
pub spec fn are_sound(documents: [Document]) -> Bool {
  opaque

  every document in documents {
    every at in 0..document.paragraphs.size { is_sound(document.paragraphs, at) }
  }
}

spec fn is_sound(all: [Paragraph], at: Int) -> Bool {
  paragraph = all.get(at) else return false
  match paragraph.scope {
    :this_step => true
    :through(_) => any last in at + 1..all.size { is_range(all, at, last) }
    :covered => any first in 0..at {
      any last in at..all.size { is_range(all, first, last) }
    }
  }
}

// The warnings at `first` name the steps down to `last`, which all have just those warnings. The
// only way to each later one is to read on from the step above: a link needs an anchor, an answer
// leads to a case or to the step under it, and an article begins at its top.
spec fn is_range(all: [Paragraph], first: Int, last: Int) -> Bool {
  0 <= first < last < all.size
    and all[first].scope is :through(label)
    and label == all[last].label
    and (every at in first..last + 1 {
      all[at].answer is none
        and all[at].depth == all[first].depth
        and all[at].warnings == all[first].warnings
    })
    and every at in first..last { all[at].direction is none and all[at + 1].anchor is none }
}

pub fn check(documents: [Document]) {
  claim if succeeds { are_sound(documents) }

  for document in documents { check_article(document.paragraphs) }
}

fn check_article(all: [Paragraph]) {
  claim if succeeds {
    every at in 0..all.size { is_sound(all, at) }
  }

  var first: Size = 0, last: Size? = none  // These are the ends of the latest range.
  for at, paragraph in all {
    invariant if last is some(end) { first < at and is_range(all, first, end) }

    match paragraph.scope {
      :this_step => {}
      :through(label) => {
        first = at
        last = find_end(all, at, label)
      }
      :covered => if not (last is some(end) and at <= end) {
        fail BadRange { reason: "a step's warnings are left out, but it's in no range" }
      }
    }
  }
}

// Returns the position of the last step in the range that begins at `first`.
fn find_end(all: [Paragraph], first: Size, label: Str) -> Size {
  proved require all.get(first)?.scope is some(:through(named)) and named == label
  claim if succeeds { is_range(all, first, result) }

  for at in first + 1..all.size {
    above = all[at - 1]
    step = all[at]
    if above.direction is not none
        or above.answer is not none
        or step.answer is not none
        or step.depth != above.depth {
      fail BadRange { reason: "a range's steps don't follow one another" }
    }

    if step.anchor is not none { fail BadRange { reason: "a link can lead past a warning" } }
    if step.warnings != above.warnings {
      fail BadRange { reason: "a range's steps have different warnings" }
    }

    if step.label == label { return at }
  }

  fail BadRange { reason: "a range doesn't end in its article" }
}
