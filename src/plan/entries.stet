// Every reason to refuse a decoded entry is here.
part of plan

data Mistake { reason: Text }

// What a sound entry is about. No flow leads to the step of an `unreachable` one.
type Target = flow(Size) | article(Planned) | unreachable

spec fn Target.is_of(self, entry: EntryJson, export: Export) -> Bool {
  match self {
    :flow(at) => entry.start is none
      and entry.file is not none
      and entry.flow is some(title)
      and export.flow_titles.get(at) is some(flow_title)
      and title_key(flow_title) == title_key(title)
    :article(planned) => entry.flow is none
      and is_asked_for(planned, entry, export)
      and routes.is_reachable(export.chart, planned.start)
    :unreachable => entry.flow is none and any step, source in export.sources {
      entry.start == source.id and not routes.is_reachable(export.chart, step)
    }
  }
}

type Subject = flow(Size) | step(Size)

type EntryChecker {
  // What an entry may name.
  step_by_id: Map<Str, Size> = Map(),
  flow_by_title_key: Map<Text, Size> = Map(),
  flow_starts: Set<Size>,
  reached: Set<Size>,

  // What the earlier entries have used up.
  used_subjects: Set<Subject> = Set(),
  used_title_keys: Set<Text> = Set(),
  used_files: Set<Text> = Set(),
}

spec fn EntryChecker.indexes(self, export: Export) -> Bool {
  (every id, at in @step_by_id { export.sources.get(at)?.id == id })
    and (every key, at in @flow_by_title_key {
      export.flow_titles.get(at) is some(title) and title_key(title) == key
    })
    and every at: Size { @reached.has(at) == routes.is_reachable(export.chart, at) }
}

fn EntryChecker.new(export: Export) -> EntryChecker {
  claim result.indexes(export)

  reached = routes.reachable_steps(export.chart)
  var checker = EntryChecker { flow_starts: Set.of(export.chart.starts), reached }
  for at, source in export.sources { checker.step_by_id[source.id] = at }
  for at, title in export.flow_titles { checker.flow_by_title_key[title_key(title)] = at }
  checker
}

fn EntryChecker.check(edit self, entry: EntryJson, decoded: Decoded, export: Export) -> Target {
  proved require @indexes(export)
  claim if succeeds { @indexes(export) and result.is_of(entry, export) }

  // No flow is the target of two entries.
  claim every subject in old @used_subjects { @used_subjects.has(subject) }
  claim if succeeds and result is :flow(at) {
    @used_subjects.has(:flow(at)) and not (old @used_subjects).has(:flow(at))
  }

  target = if entry.start is some(id) { @check_step(id, entry) } else { @check_flow(entry) }
  if entry.file is some(file) { @check_file(file, decoded, export) }
  target
}

fn EntryChecker.check_flow(edit self, entry: EntryJson) -> Target {
  title = entry.flow else fail Mistake { reason: "it needs a start or a flow" }
  if entry.title is not none {
    fail Mistake { reason: "only a step's entry may have a title" }
  }

  if entry.file is none { fail Mistake { reason: "it needs a file" } }
  flow = @flow_by_title_key.get(title_key(title)) else fail Mistake { reason: "it isn't a flow" }
  @use_once(:flow(flow))
  :flow(flow)
}

fn EntryChecker.check_step(edit self, id: Str, entry: EntryJson) -> Target {
  if entry.flow is not none {
    fail Mistake { reason: "it can't have both a start and a flow" }
  }

  given_title = entry.title else fail Mistake { reason: "it needs a title" }
  start = @step_by_id.get(id) else fail Mistake { reason: "it isn't a step" }
  if @flow_starts.has(start) { fail Mistake { reason: "a flow starts here" } }
  @use_once(:step(start))
  title = tidy(given_title) catch fault { fail Mistake { reason: "its title {fault.message}" } }

  key = title_key(title)
  if @flow_by_title_key.has(key) or not @used_title_keys.put(key) {
    fail Mistake { reason: "another article has this title" }
  }

  if @reached.has(start) { :article(Planned { start, title }) } else { :unreachable }
}

fn EntryChecker.use_once(edit self, subject: Subject) {
  if not @used_subjects.add(subject) { fail Mistake { reason: "it is planned twice" } }
}

fn EntryChecker.check_file(edit self, file: Str, decoded: Decoded, export: Export) {
  if not is_file_name(file, decoded, export) {
    fail Mistake { reason: "{json.quote(file)} isn't a file name" }
  }

  if not @used_files.add(file) {
    fail Mistake { reason: "another article has this file name" }
  }
}

// Any name that the program makes is allowed, even one with an accent that isn't composed. Only a
// title that has an apostrophe between a letter and its accent makes such a name.
fn is_file_name(file: Str, decoded: Decoded, export: Export) -> Bool {
  if file_names.is_well_spelled(file) { return true }
  titles = export.flow_titles
    + decoded.entries.filter_map(entry => entry.title)
    + decoded.later_titles
    + export.sources.filter_map(source => source.title)
    + export.chart.steps.map(step => sentences.title_from(step.screen.text))

  titles.any(title => file_names.is_named_after(file, title))
}
