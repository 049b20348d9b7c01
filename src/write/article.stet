// An article before it's written out: which steps it has, in what order, and how they're indented.

// A step, or if there's a `way`, the case for that answer to the step. `depth` is how many cases
// it's inside, and a case counts itself. The steps that are inside a case come right after it.
pub data Entry { depth: Size, step: Size, way: Size? = none }

pub fn Entry.is_case(self) -> Bool { @way is not none }

// Each step of a chart is in just one article. `start` is the step of the first entry, unless two
// flows start at the same step: then the second has no entries, and only links to the first.
// If the program made up its title, `to_name` is the step of the export that it starts at.
pub data Article { title: Text, start: Size, entries: List<Entry>, to_name: Size? = none }
