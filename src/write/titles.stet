// Makes the titles of the articles that aren't a flow's or planned, and gives them their numbers.
import ../chart { Screen }
import ../likeness { title_key }
import ../sentences

// A title is made up unless an editor gave it, just as it is.
pub data Title { text: Text, is_made_up: Bool }

// The titles that articles have so far. Articles have to be added in the order that they're saved.
pub type Titles {
  taken_keys: Set<Text>,
  next_steps_count: Int = 0,  // How many were called "Next steps" because of their warnings.

  // By a title's key. This spares each search the numbers that earlier ones found taken.
  last_number: Map<Text, Int> = Map(),
}

pub fn Titles.new(flow_titles: [Text]) -> Titles {
  Titles { taken_keys: Set.of(flow_titles.map(title_key)) }
}

// For an article whose first step shows `first`, and may have a title of its own.
pub fn Titles.for_stretch(edit self, first: Screen, given: Text?) -> Title {
  name = given else @name_after(first)
  text = @take_unlike(name)
  Title { text, is_made_up: given != text }
}

pub fn Titles.for_part(edit self, first_title: Str, number: Int) -> Title {
  Title { text: @take_unlike("{first_title} (part {number})"), is_made_up: true }
}

// A title is read without the step's warnings, so it takes no words from a step that has any.
fn Titles.name_after(edit self, first: Screen) -> Text {
  if first.warnings.is_empty() { return sentences.title_from(first.text) }
  @next_steps_count += 1
  if @next_steps_count == 1 { "Next steps" } else { "Next steps {@next_steps_count}" }
}

// Takes `name`, with the lowest number from 2 on that makes it unlike all the earlier titles, if it
// needs one.
fn Titles.take_unlike(edit self, name: Str) -> Text {
  key = title_key(name)
  if @taken_keys.add(key) { return name }
  edit number = @last_number.get_or_insert(key, 1)
  loop {
    number += 1
    title = "{name} ({number})"
    if @taken_keys.add(title_key(title)) { return title }
  }
}
