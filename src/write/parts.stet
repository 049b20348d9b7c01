// Cuts an outline that's too long for one article into parts.
import ../chart { Chart }
import ../output { Count }
import ./article { Entry }

// A numbered step with all that's indented under it, which is never cut. `crossings` counts the
// references that a cut before it would turn into links to the middle of another part.
data Item { first_entry: Size, step_count: Size, crossings: Int = 0 }

pub fn split(chart: Chart, entries: [Entry], max_steps: Count) -> List<List<Entry>> {
  items = find_items(chart, entries)
  var parts = List<List<Entry>>(), from: Size = 0
  var steps_left: Int = items.sum(item => item.step_count)
  while from < items.size {
    to = from + next_part_size(items[from..], steps_left, max_steps)
    end = items.get(to)?.first_entry else entries.size
    parts.push(copy entries[items[from].first_entry..end])
    steps_left -= items[from..to].sum(item => item.step_count)
    from = to
  }

  parts
}

fn find_items(chart: Chart, entries: [Entry]) -> List<Item> {
  var items = List<Item>(), item_of = Map<Size, Size>()
  for at, entry in entries {
    if entry.is_case() { continue }
    if entry.depth == 0 { items.push(Item { first_entry: at, step_count: 0 }) }
    items[items.size - 1].step_count += 1
    item_of[entry.step] = items.size - 1
  }

  // Each reference crosses a range of cuts. Mark where that begins and ends, and then add up.
  for step, from in item_of {
    for next in chart.steps[step].next {
      to = item_of.get(next else continue) else continue
      (first, end) = if to > from { (from + 1, to) } else { (to + 1, from + 1) }
      if first < items.size { items[first].crossings += 1 }
      if end < items.size { items[end].crossings -= 1 }
    }
  }

  for at in 1..items.size { items[at].crossings += items[at - 1].crossings }
  items
}

// Returns how many of the remaining items go in the next part. It avoids a tiny part if it can,
// then cuts through as few branches and loops as it can, and then keeps the parts even.
fn next_part_size(items: [Item], steps_left: Int, max_steps: Count) -> Size {
  if steps_left <= max_steps { return items.size }
  even_share = steps_left.ceil_div(steps_left.ceil_div(max_steps))
  var cuts = List<(Size, Int)>(), taken = 0
  for at in 1..items.size {
    taken += items[at - 1].step_count
    if taken > max_steps { break }
    cuts.push((at, taken))
  }

  best = cuts.min_by(((at, step_count)) => {
    is_lopsided = min(step_count, steps_left - step_count) < even_share / 2
    (is_lopsided, items[at].crossings, (step_count - even_share).abs())
  })

  best?.0 else panic("the outline makes every item fit in an article")
}
