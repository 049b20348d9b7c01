part of routes

pub proof fn leads_to_itself(chart: Chart, at: Size) { claim leads_to(chart, at, at) }

proof fn route_leads(chart: Chart, from: Size, to: Size, route: Route) {
  require destination(chart, from, route.ways) == to
  claim leads_to(chart, from, to)
}

pub proof fn way_leads(chart: Chart, from: Size, to: Size) {
  require has_way(chart, from, to)
  claim leads_to(chart, from, to)

  if chart.steps[from].next.find(to) is some(way) {
    route_leads(chart, from, to, Route { ways: [way] })
  }
}

pub proof fn leads_on(chart: Chart, from: Size, via: Size, to: Size) {
  require leads_to(chart, from, via), leads_to(chart, via, to)
  claim leads_to(chart, from, to)

  prove every first: Route {
    every second: Route {
      if destination(chart, from, first.ways) == via
          and destination(chart, via, second.ways) == to {
        leads_to(chart, from, to)
      }
    }
  } by {
    routes_join(chart, from, via, first.ways, second.ways)
  }
}

pub proof fn reaches_on(chart: Chart, from: Size, to: Size) {
  require is_reachable(chart, from), leads_to(chart, from, to)
  claim is_reachable(chart, to)

  if chart.starts.first_where(start => leads_to(chart, start, from)) is some(start) {
    leads_on(chart, start, from, to)
  }
}

proof fn routes_join(chart: Chart, from: Size, via: Size, first: [Int], second: [Int]) {
  require destination(chart, from, first) == via
  claim destination(chart, from, first + second) == destination(chart, via, second)
  decreases second.size

  if not second.is_empty() {
    routes_join(chart, from, via, first, second[..second.size - 1])
  }
}

spec fn is_closed(chart: Chart, steps: Set<Size>) -> Bool {
  every from in steps {
    every to: Size {
      if has_way(chart, from, to) { steps.has(to) }
    }
  }
}

proof fn stays_inside(chart: Chart, steps: Set<Size>, start: Size, ways: [Int]) {
  require steps.has(start), is_closed(chart, steps)
  claim if destination(chart, start, ways) is some(at) { steps.has(at) }
  decreases ways.size

  if not ways.is_empty() { stays_inside(chart, steps, start, ways[..ways.size - 1]) }
}

proof fn leads_inside(chart: Chart, steps: Set<Size>, from: Size, to: Size) {
  require steps.has(from), is_closed(chart, steps), leads_to(chart, from, to)
  claim steps.has(to)

  prove every route: Route {
    if destination(chart, from, route.ways) == to { steps.has(to) }
  } by {
    stays_inside(chart, steps, from, route.ways)
  }
}

// Whether each step is a start, or comes right after an earlier one.
spec fn is_search_order(chart: Chart, starts: [Size], order: [Size]) -> Bool {
  every at, step in order {
    starts.has(step) or any earlier in 0..at { has_way(chart, order[earlier], step) }
  }
}

proof fn found_is_led_to(chart: Chart, starts: [Size], order: [Size], at: Int) {
  require is_search_order(chart, starts, order), 0 <= at < order.size
  claim any start in starts { leads_to(chart, start, order[at]) }
  decreases at

  leads_to_itself(chart, order[at])
  prove every earlier in 0..at {
    if has_way(chart, order[earlier], order[at]) {
      any start in starts { leads_to(chart, start, order[at]) }
    }
  } by {
    found_is_led_to(chart, starts, order, earlier)
    way_leads(chart, order[earlier], order[at])
    if starts.first_where(start => leads_to(chart, start, order[earlier])) is some(start) {
      leads_on(chart, start, order[earlier], order[at])
    }
  }
}

proof fn all_found_are_led_to(chart: Chart, starts: [Size], found: Set<Size>) {
  require is_search_order(chart, starts, found.keys())
  claim every step in found {
    any start in starts { leads_to(chart, start, step) }
  }

  prove every at, step in found.keys() {
    any start in starts { leads_to(chart, start, step) }
  } by {
    found_is_led_to(chart, starts, found.keys(), at)
  }
}

proof fn search_is_exact(chart: Chart, starts: [Size], found: Set<Size>) {
  require every start in starts { found.has(start) }
  require is_closed(chart, found), is_search_order(chart, starts, found.keys())
  claim every at: Size {
    found.has(at) == any start in starts { leads_to(chart, start, at) }
  }

  all_found_are_led_to(chart, starts, found)
  prove every start in starts {
    every at: Size {
      if leads_to(chart, start, at) { found.has(at) }
    }
  } by {
    leads_inside(chart, found, start, at)
  }
}

// What holds all through `mark_all_before`.
spec fn is_marking(
  chart: Chart,
  goal: Size,
  before: [Bool],
  marked: [Bool],
  pending: [Size],
) -> Bool {
  marked.size == before.size
    and marked.get(goal) == true
    and (every at in pending { at < marked.size and leads_to(chart, at, goal) })
    and every at, was_marked in before {
      if was_marked { marked[at] } else { not marked[at] or leads_to(chart, at, goal) }
    }
}

pub proof fn marks_spread_back(chart: Chart, marked: [Bool], from: Size, to: Size) {
  require is_closed_backward(chart, marked), leads_to(chart, from, to)
  claim if marked.get(to) == true { marked.get(from) == true }

  prove every route: Route {
    if destination(chart, from, route.ways) == to and marked.get(to) == true {
      marked.get(from) == true
    }
  } by {
    marks_spread_along(chart, marked, from, route.ways)
  }
}

proof fn marks_spread_along(chart: Chart, marked: [Bool], start: Size, ways: [Int]) {
  require is_closed_backward(chart, marked)
  claim if destination(chart, start, ways) is some(at) and marked.get(at) == true {
    marked.get(start) == true
  }

  decreases ways.size

  if not ways.is_empty() {
    marks_spread_along(chart, marked, start, ways[..ways.size - 1])
  }
}
