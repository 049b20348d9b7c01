part of loops

// All that a step in an endless loop leads to is in that loop too.
pub proof fn loop_is_shared(chart: Chart, from: Size, to: Size) {
  require is_in_endless_loop(chart, from), leads_to(chart, from, to)
  claim is_in_endless_loop(chart, to)

  prove every later: Size {
    if leads_to(chart, to, later) { not is_exit(chart, later) and leads_to(chart, later, to) }
  } by {
    routes.leads_on(chart, from, to, later)
    routes.leads_on(chart, later, from, to)
  }
}

proof fn steps_of_loop(chart: Chart, member: Size, steps: [Size]) {
  require is_in_endless_loop(chart, member)
  require every at: Size { steps.has(at) == leads_to(chart, member, at) }
  claim is_endless_loop(chart, steps)

  routes.leads_to_itself(chart, member)
  prove steps.has(member)
  prove steps.has(steps[0])
  loop_is_shared(chart, member, steps[0])
  prove every at: Size {
    if leads_to(chart, member, at) { leads_to(chart, steps[0], at) }
  } by {
    routes.leads_on(chart, steps[0], member, at)
  }

  prove every at: Size {
    if leads_to(chart, steps[0], at) { leads_to(chart, member, at) }
  } by {
    routes.leads_on(chart, member, steps[0], at)
  }
}
