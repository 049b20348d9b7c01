// Scenes run the real main on a simulated machine. This file has the helpers that run it, and the
// scenes about the command line and saving. Those on other subjects are in scenes/.
import json
import server/scenarios {
  CommandResult, check_all_or_nothing, check_concurrent, read_file, run_command, write_file,
}
import ./scenes/fixtures { Sample, lamp }

with scenarios

// The machine starts with a sound export, and a file that isn't valid JSON.
pub fn with_tool(scene: fn()) {
  lamp_json = json.encode(lamp)
  scenarios.run(main, autostart: false, files: [("lamp.json", lamp_json), ("bad.json", "[")], scene)
}

// Converts an export into the folder "out". `plan` is a plan's entries, in JSON.
pub fn run_on(export: Sample, options: Str = "", plan: Str? = none) -> CommandResult {
  run_on_json(json.encode(export), options, plan)
}

pub fn run_on_json(export_json: Str, options: Str = "", plan: Str? = none) -> CommandResult {
  write_file("export.json", export_json)
  entries = plan else return run_command("export.json out {options}")
  write_file("plan.json", `{"articles": [` + entries + "]}")
  run_command("export.json out --plan plan.json {options}")
}

// The files of a run that had no findings, without ".md".
pub fn saved_names(ran: CommandResult) -> List<Text> {
  expect ran.exit_code == 0
  ran.stdout.lines().map(line => "{line.trim_prefix("wrote ").trim_suffix(".md")}")
}

pub fn headings(names: [Text]) -> List<Text> {
  names.filter_map(name => read_file("out/{name}.md")).map(text => "{text.cut('\n').0[2..]}")
}

test "a sound export is saved, with no findings" {
  with_tool(() => {
    expect run_command("lamp.json out") == CommandResult { stdout: "wrote dark-lamp.md\n" }
    expect read_file("out/dark-lamp.md")
      == "# Dark lamp\n\n1. Change the bulb.\n\n2. The lamp is fixed. *Stop here.*\n"
  })
}

test "a limit that nothing could meet is refused" {
  with_tool(() => {
    expect run_command("lamp.json out {each("--max-steps", "--max-depth")} 0").exit_code == 2
    expect read_file("out/dark-lamp.md") is none
  })
}

test "a file that's in the folder's place is left alone" {
  with_tool(() => {
    expect run_command("lamp.json lamp.json").exit_code == 3
    expect read_file("lamp.json") == json.encode(lamp)
  })
}

test "a folder that has files is left alone" {
  with_tool(() => {
    write_file("out/dark-lamp.md", "edited by hand")
    expect run_command("lamp.json out")
      == CommandResult { exit_code: 3, stderr: "unflow: can't save out: it already exists\n" }
    expect read_file("out/dark-lamp.md") == "edited by hand"
  })
}

test "whatever fails, there are all of the articles or none" {
  with_tool(() => check_all_or_nothing("lamp.json out --max-steps 1"))
}

test "two runs at once don't mix their articles" {
  with_tool(() => check_concurrent("lamp.json out", "lamp.json out --max-steps 1"))
}
