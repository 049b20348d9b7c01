// The plan of an article: which steps it has, in what order, and how they're indented.

// A step, or if there's a `way`, the case for that answer to the step. `depth` is how many cases
// it's inside, and a case counts itself. The steps that are inside a case come right after it.
pub data Entry { depth: Size, step: Size, way: Size? = none }

pub fn Entry.is_case(self) -> Bool { @way is not none }

// Each step of a chart is in just one article. `start` is the step of the first entry, unless two
// flows start at the same step: then the second has no entries, and only links to the first.
// If the program made up its title, `to_name` is the step of the export that it starts at.
pub data Article { title: Text, start: Size, entries: List<Entry>, to_name: Size? = none }

// An article as it's saved and reported.
pub data Page { file: Text, text: Text, to_name: Size? = none }

pub type Count = Int where it >= 1

pub data Limits {
  max_steps: Count,  // in one article
  max_depth: Count,  // A question's cases are one level, so there has to be room for that.
}
