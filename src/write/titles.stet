// Makes the titles of the articles that aren't a flow's or planned.
import ../likeness { title_key }

// The titles that articles have so far, by their keys. `last_number` spares each search the numbers
// that earlier ones found taken.
pub type Titles { taken: Set<Text>, last_number: Map<Text, Int> = Map() }

pub fn Titles.new(flow_titles: [Text]) -> Titles {
  Titles { taken: Set.of(flow_titles.map(title_key)) }
}

// Returns the next article's title. That's `name`, with the lowest number from 2 on that makes it
// unlike all the earlier ones, if it needs one.
pub fn Titles.add(edit self, name: Str) -> Text {
  key = title_key(name)
  if @taken.add(key) { return name }
  edit number = @last_number.get_or_insert(key, 1)
  loop {
    number += 1
    title = "{name} ({number})"
    if @taken.add(title_key(title)) { return title }
  }
}
