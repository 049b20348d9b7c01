part of loops

// All that a step in an endless loop leads to is in that loop too.
pub proof fn loop_is_shared(chart: Chart, from: Size, to: Size) {
  require is_in_endless_loop(chart, from), leads_to(chart, from, to)
  claim is_in_endless_loop(chart, to)

  prove every later: Size {
    if leads_to(chart, to, later) { not is_exit(chart, later) and leads_to(chart, later, to) }
  } by {
    routes.leads_on(chart, from, to, later)
  }
}

proof fn steps_of_loop(chart: Chart, member: Size, steps: [Size]) {
  require is_in_endless_loop(chart, member)
  require every at: Size { steps.has(at) == leads_to(chart, member, at) }
  claim is_endless_loop(chart, steps)

  prove every at: Size {
    if leads_to(chart, member, at) { leads_to(chart, steps[0], at) }
  } by {
    routes.leads_on(chart, steps[0], member, at)
  }
}

spec fn count_ahead(chart: Chart, at: Size, limit: Int) -> Int {
  claim result >= 0
  decreases max(limit, 0)

  last = Size.of(limit - 1) else return 0
  count_ahead(chart, at, last) + if leads_to(chart, at, last) { 1 } else { 0 }
}

// After a move that can't be undone, there are fewer steps ahead.
proof fn fewer_are_ahead(chart: Chart, from: Size, to: Size, limit: Size) {
  require leads_to(chart, from, to), not leads_to(chart, to, from)
  claim count_ahead(chart, to, limit) + (if from < limit { 1 } else { 0 })
    <= count_ahead(chart, from, limit)
  decreases limit

  routes.leads_to_itself(chart, from)
  if limit > 0 {
    fewer_are_ahead(chart, from, to, limit - 1)
    if leads_to(chart, to, limit - 1) { routes.leads_on(chart, from, to, limit - 1) }
  }
}

spec fn has_exit_or_loop_ahead(chart: Chart, at: Size) -> Bool {
  any end: Size {
    leads_to(chart, at, end) and (is_exit(chart, end) or is_in_endless_loop(chart, end))
  }
}

// So an endless loop is the only thing that can keep a reader from ever getting to an exit.
pub proof fn leads_to_exit_or_loop(chart: Chart, at: Size) {
  claim has_exit_or_loop_ahead(chart, at)
  decreases count_ahead(chart, at, chart.steps.size)

  prove every later: Size {
    if not is_exit(chart, at) and leads_to(chart, at, later) and not leads_to(chart, later, at) {
      has_exit_or_loop_ahead(chart, at)
    }
  } by {
    fewer_are_ahead(chart, at, later, chart.steps.size)
    leads_to_exit_or_loop(chart, later)
    prove every end: Size {
      if leads_to(chart, later, end) { leads_to(chart, at, end) }
    } by {
      routes.leads_on(chart, at, later, end)
    }
  }
}
