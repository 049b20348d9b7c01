// What a run saves, and the limits on that. The code in write/ makes pages, and the code in check/
// judges them.

// An article as it's saved and reported. If the program made up its title, `to_name` is the step of
// the export that it starts at.
pub data Page { file: Text, text: Text, to_name: Size? = none }

pub type Count = Int where it >= 1

pub data Limits {
  max_steps: Count,  // in one article
  max_depth: Count,  // A question's cases are one level, so there has to be room for that.
}
