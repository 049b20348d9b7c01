// Scenes run the real main on a simulated machine. This file has the helpers that run it, and the
// scenes about the command line and saving. Those on other subjects are in scenes/.
import json
import server/scenarios {
  CommandResult, check_all_or_nothing, check_concurrent, read_file, run_command, write_file,
}
import ./scenes/exports { Sample, lamp, router }

// The machine starts with a sound export, and a file that isn't valid JSON.
pub fn with_tool(scene: fn()) {
  lamp_json = json.encode(lamp)
  scenarios.run(main, autostart: false, files: [("lamp.json", lamp_json), ("bad.json", "[")], scene)
}

// Converts an export into the folder "out". `plan` is a plan's entries, in JSON.
pub fn run_on(export: Sample, options: Str = "", plan: Str? = none) -> CommandResult {
  run_on_json(json.encode(export), options, plan)
}

pub fn run_on_json(export_json: Str, options: Str = "", plan: Str? = none) -> CommandResult {
  write_file("export.json", export_json)
  entries = plan else return run_command("export.json out {options}")
  write_file("plan.json", `{"articles": [` + entries + "]}")
  run_command("export.json out --plan plan.json {options}")
}

// The files of a run that had no findings, without ".md".
pub fn saved_names(ran: CommandResult) -> List<Text> {
  expect ran.exit_code == 0
  ran.stdout.lines().map(line => "{line.trim_prefix("wrote ").trim_suffix(".md")}")
}

pub fn headings(names: [Text]) -> List<Text> {
  names.filter_map(name => read_file("out/{name}.md")).map(text => "{text.cut('\n').0[2..]}")
}

test "a sound export is saved, with no findings" with scenarios {
  with_tool(() => {
    expect run_command("lamp.json out") == CommandResult { stdout: "wrote dark-lamp.md\n" }
    expect read_file("out/dark-lamp.md")
      == "# Dark lamp\n\n1. Change the bulb.\n\n2. The lamp is fixed. *Stop here.*\n"
  })
}

test "an export that's missing or malformed is refused" with scenarios {
  with_tool(() => {
    expect run_command("x out")
      == CommandResult { exit_code: 2, stderr: "unflow: \"x\": no such file or folder\n" }
    malformed = run_command("bad.json out")
    expect malformed.exit_code == 2 and malformed.stderr.starts_with("unflow: bad.json: ")
  })
}

test "a limit that nothing could meet is refused" with scenarios {
  with_tool(() => {
    expect run_command("lamp.json out {each("--max-steps", "--max-depth")} 0").exit_code == 2
    expect read_file("out/dark-lamp.md") is none
  })
}

test "a file that's in the folder's place is left alone" with scenarios {
  with_tool(() => {
    expect run_command("lamp.json lamp.json").exit_code == 3
    expect read_file("lamp.json") == json.encode(lamp)
  })
}

test "a folder that has files is left alone" with scenarios {
  with_tool(() => {
    write_file("out/dark-lamp.md", "edited by hand")
    expect run_command("lamp.json out")
      == CommandResult { exit_code: 3, stderr: "unflow: can't save out: it already exists\n" }
    expect read_file("out/dark-lamp.md") == "edited by hand"
  })
}

test "whatever fails, there are all of the articles or none" with scenarios {
  with_tool(() => check_all_or_nothing("lamp.json out --max-steps 1"))
}

test "two runs at once don't mix their articles" with scenarios {
  with_tool(() => check_concurrent("lamp.json out", "lamp.json out --max-steps 1"))
}

// Returns what's said about an export that has to be refused.
fn refusal(export_text: Str) -> Text {
  ran = run_on_json(export_text)
  expect ran.exit_code == 2 and ran.stdout.is_empty()
  ran.stderr.trim_prefix("unflow: export.json: ").trim_suffix("\n")
}

test "a warning that's only a zero-width space is blank" with scenarios {
  with_tool(() => {
    dark = """
      \{"flows": [\{"title": "The lamp is dark", "start": "bulb"}], "steps": [
        \{"id": "bulb", "kind": "instruction", "text": "Change the bulb.", "next": "ok",
         "warnings": ["\\u200b"]},
        \{"id": "ok", "kind": "ending", "text": "The lamp is fixed."}
      ]}
      """

    expect refusal(dark) == `step "bulb": a warning is blank`
  })
}

test "two answers that show as one case are refused" with scenarios {
  with_tool(() => {
    networks = """
      \{"flows": [\{"title": "No internet", "start": "q"}], "steps": [
        \{"id": "q", "kind": "question", "text": "Which network are you on?", "answers": [
          \{"label": "Caf\\u00e9 guest", "next": "a"}, \{"label": "Cafe\\u0301  guest", "next": "b"}]},
        \{"id": "a", "kind": "ending", "text": "Ask for the password."},
        \{"id": "b", "kind": "ending", "text": "Accept the terms."}
      ]}
      """

    expect refusal(networks) == `step "q": two answers have the same label`
  })
}

test "two flows whose titles are alike are refused" with scenarios {
  with_tool(() => {
    var twins = copy router
    twins.flows[0].title = "No internet"
    twins.flows[1].title = "no  Internet"
    expect refusal(json.encode(twins)) == `flow "no  Internet": another flow has this title`
  })
}

test "an exporter may write every field of every step" with scenarios {
  with_tool(() => {
    write_file(
      "nulls.json",
      """
        \{"flows": [\{"title": "Dark lamp", "start": "bulb"}], "steps": [
          \{"id": "bulb", "kind": "instruction", "text": "Change the bulb.", "next": "lit",
           "title": null, "warnings": null, "answers": null},
          \{"id": "lit", "kind": "question", "text": "Does it light?", "next": null, "warnings": null,
           "answers": [\{"label": "Yes", "next": "done"}, \{"label": "No", "next": "fuse"}]},
          \{"id": "fuse", "kind": "question", "text": "Has the fuse blown?", "answers": null},
          \{"id": "done", "kind": "ending", "text": "The lamp is fixed.", "next": null,
           "warnings": null, "answers": null}
        ]}
        """,
    )

    expect run_command("nulls.json out") == CommandResult {
      exit_code: 1,
      stdout: "wrote dark-lamp.md\ndead end: step \"fuse\" leads nowhere\n",
    }
  })
}

test "an export's unknown field is named" with scenarios {
  with_tool(() => {
    colored = json.encode(lamp).replace(`{"id":"done"`, "\n\n  " + `{"colour":"red","id":"done"`)
    expect refusal(colored) == `"steps[1].colour": line 3: the name at column 4 isn't allowed here`
  })
}
