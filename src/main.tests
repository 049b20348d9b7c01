// Scenes run the real main on a simulated machine. This file has the helpers that run it, and the
// scenes about the command line and saving. Those on other subjects are in scenes/.
import json
import server/scenarios {
  CommandResult, check_all_or_nothing, check_concurrent, read_file, run_command, write_file,
}
import ./scenes/exports { Sample, instruction, lamp, router, sample }

// The machine starts with a sound export, and a file that isn't valid JSON.
pub fn with_tool(scene: fn()) {
  lamp_json = json.encode(lamp)
  scenarios.run(main, autostart: false, files: [("lamp.json", lamp_json), ("bad.json", "[")], scene)
}

// Converts an export into the folder "out". `plan` is a plan's entries, in JSON.
pub fn run_on(export: Sample, options: Str = "", plan: Str? = none) -> CommandResult {
  run_on_json(json.encode(export), options, plan)
}

pub fn run_on_json(export_json: Str, options: Str = "", plan: Str? = none) -> CommandResult {
  write_file("export.json", export_json)
  entries = plan else return run_command("export.json out {options}")
  write_file("plan.json", `{"articles": [` + entries + "]}")
  run_command("export.json out --plan plan.json {options}")
}

// The files of a run that had no findings, without ".md".
pub fn saved_names(ran: CommandResult) -> List<Text> {
  expect ran.exit_code == 0
  ran.stdout.lines().map(line => "{line.trim_prefix("wrote ").trim_suffix(".md")}")
}

pub fn headings(names: [Text]) -> List<Text> {
  names.filter_map(name => read_file("out/{name}.md")).map(text => "{text.cut('\n').0[2..]}")
}

test "a sound export is saved, with no findings" with scenarios {
  with_tool(() => {
    expect run_command("lamp.json out") == CommandResult { stdout: "wrote dark-lamp.md\n" }
    expect read_file("out/dark-lamp.md")
      == "# Dark lamp\n\n1. Change the bulb.\n\n2. The lamp is fixed. *Stop here.*\n"
  })
}

test "an export that's missing or malformed is refused" with scenarios {
  with_tool(() => {
    expect run_command("x out")
      == CommandResult { exit_code: 2, stderr: "unflow: \"x\": no such file or folder\n" }
    malformed = run_command("bad.json out")
    expect malformed.exit_code == 2 and malformed.stderr.starts_with("unflow: bad.json: ")
  })
}

test "a limit that nothing could meet is refused" with scenarios {
  with_tool(() => {
    expect run_command("lamp.json out {each("--max-steps", "--max-depth")} 0").exit_code == 2
    expect read_file("out/dark-lamp.md") is none
  })
}

test "a file that's in the folder's place is left alone" with scenarios {
  with_tool(() => {
    expect run_command("lamp.json lamp.json").exit_code == 3
    expect read_file("lamp.json") == json.encode(lamp)
  })
}

test "a folder that has files is left alone" with scenarios {
  with_tool(() => {
    write_file("out/dark-lamp.md", "edited by hand")
    expect run_command("lamp.json out")
      == CommandResult { exit_code: 3, stderr: "unflow: can't save out: it already exists\n" }
    expect read_file("out/dark-lamp.md") == "edited by hand"
  })
}

test "whatever fails, there are all of the articles or none" with scenarios {
  with_tool(() => check_all_or_nothing("lamp.json out --max-steps 1"))
}

test "two runs at once don't mix their articles" with scenarios {
  with_tool(() => check_concurrent("lamp.json out", "lamp.json out --max-steps 1"))
}

// Returns what's said about an export that has to be refused.
fn refusal(export_text: Str) -> Text {
  ran = run_on_json(export_text)
  expect ran.exit_code == 2 and ran.stdout.is_empty()
  ran.stderr.trim_prefix("unflow: export.json: ").trim_suffix("\n")
}

test "a warning that's only a zero-width space is blank" with scenarios {
  with_tool(() => {
    dark = """
      \{"flows": [\{"title": "The lamp is dark", "start": "bulb"}], "steps": [
        \{"id": "bulb", "kind": "instruction", "text": "Change the bulb.", "next": "ok",
         "warnings": ["\\u200b"]},
        \{"id": "ok", "kind": "ending", "text": "The lamp is fixed."}
      ]}
      """

    expect refusal(dark) == `step "bulb": a warning is blank`
  })
}

test "two answers that show as one case are refused" with scenarios {
  with_tool(() => {
    networks = """
      \{"flows": [\{"title": "No internet", "start": "q"}], "steps": [
        \{"id": "q", "kind": "question", "text": "Which network are you on?", "answers": [
          \{"label": "Caf\\u00e9 guest", "next": "a"}, \{"label": "Cafe\\u0301  guest", "next": "b"}]},
        \{"id": "a", "kind": "ending", "text": "Ask for the password."},
        \{"id": "b", "kind": "ending", "text": "Accept the terms."}
      ]}
      """

    expect refusal(networks) == `step "q": two answers have the same label`
  })
}

test "two flows whose titles are alike are refused" with scenarios {
  with_tool(() => {
    var twins = copy router
    twins.flows[0].title = "No internet"
    twins.flows[1].title = "no  Internet"
    expect refusal(json.encode(twins)) == `flow "no  Internet": another flow has this title`
  })
}

const dark_lamp = """
  \{"flows": [\{"title": "The lamp is dark", "start": "plug"}], "steps": [
    \{"id": "plug", "kind": "instruction", "text": "Plug it in.", "next": "lit"},
    \{"id": "lit", "kind": "question", "text": "Does it light?",
     "answers": [\{"label": "Yes", "next": "done"}, \{"label": "No", "next": "bulb"}]},
    \{"id": "bulb", "kind": "instruction", "text": "Change the bulb.", "next": "lit",
     "warnings": ["Unplug the lamp first."], "title": "Bulbs"},
    \{"id": "done", "kind": "ending", "text": "The lamp is fixed."}
  ]}
  """

test "an article may be planned at an ending, or at a step with warnings in a loop" with scenarios {
  with_tool(() => {
    entries =
      `{"start": "done", "title": " All done "}, {"start": "bulb", "title": "About the bulb"},`
        + `{"flow": "the LAMP  is dark", "file": "lampe-éteinte.md"}`

    expect run_on_json(dark_lamp, plan: entries) == CommandResult {
      stdout: "wrote lampe-éteinte.md\nwrote all-done.md\nwrote about-the-bulb.md\n",
    }

    expect read_file("out/all-done.md") == "# All done\n\n1. The lamp is fixed. *Stop here.*\n"
    expect read_file("out/about-the-bulb.md") == """
      # About the bulb

      1. <a id="step-1"></a>**Warning:** Unplug the lamp first.\\
         Change the bulb.

      2. Does it light?

         - **Yes:** *Continue with [All done](all-done.md).*

         - **No:** *Go back to [step 1](#step-1).*

      """
  })
}

const no_sync = """
  \{"flows": [\{"title": "No sync", "start": "online"}], "steps": [
    \{"id": "online", "kind": "question", "text": "Are you online?",
     "answers": [\{"label": "Yes", "next": "quit"}, \{"label": "No", "next": "router"}]},
    \{"id": "router", "kind": "instruction", "text": "Unplug the router.", "next": "plug"},
    \{"id": "plug", "kind": "instruction", "text": "Plug it in again.", "next": "quit"},
    {ending_from("quit", `"text": "Quit the app."`)}
  ]}
  """

// Four steps, which are enough for an article. The first has this id and these fields.
fn ending_from(id: Str, fields: Str) -> Text {
  """
    \{"id": "{id}", "kind": "instruction", {fields}, "next": "{id}2"},
    \{"id": "{id}2", "kind": "instruction", "text": "Wait a minute.", "next": "{id}3"},
    \{"id": "{id}3", "kind": "instruction", "text": "Try again.", "next": "{id}4"},
    \{"id": "{id}4", "kind": "ending", "text": "That should fix it."}
    """
}

test "a plan with a mistake is refused, and nothing is saved" with scenarios {
  with_tool(() => {
    (entry, message) = each(
      (`{"start": "modem", "title": "Check your connection"}`, `step "modem": it isn't a step`),
      (`{"start": "router", "title": "NO  SYNC"}`, `step "router": another article has this title`),
      (
        `{"start": "router", "title": "Check your connection", "file": "../network.md"}`,
        `step "router": "../network.md" isn't a file name`,
      ),
    )

    expect run_on_json(no_sync, plan: entry)
      == CommandResult { exit_code: 2, stderr: "unflow: plan.json: entry 1, {message}\n" }
    expect read_file("out/no-sync.md") is none
  })
}

test "a plan that's missing or malformed is refused" with scenarios {
  with_tool(() => {
    expect run_command("lamp.json out --plan x")
      == CommandResult { exit_code: 2, stderr: "unflow: \"x\": no such file or folder\n" }
    malformed = run_command("lamp.json out --plan bad.json")
    expect malformed.exit_code == 2 and malformed.stderr.starts_with("unflow: bad.json: ")
    expect read_file("out/dark-lamp.md") is none
  })
}

const network_entry = `{"start": "router", "title": "Check your connection", "file": "network.md"}`

test "links use a planned file, and what its article shares gets one of its own" with scenarios {
  with_tool(() => {
    expect run_on_json(no_sync, plan: network_entry) == CommandResult {
      stdout: "wrote no-sync.md\nwrote network.md\nwrote quit-the-app.md\n"
        + "to name: quit-the-app.md starts at step \"quit\"\n",
    }

    expect read_file("out/no-sync.md") == """
      # No sync

      1. Are you online?

         - **Yes:** *Continue with [Quit the app](quit-the-app.md).*

         - **No:** *Continue with [Check your connection](network.md).*

      """
  })
}

test "other articles give way to a planned title and file, and its parts follow the title"
    with scenarios {
  with_tool(() => {
    wipes = List.filled_by(7, at => """
      \{"id": "wipe{at + 1}", "kind": "instruction", "text": "Do part {at + 1} of the wipe.",
       "next": "wipe{at + 2}"},
      """)

    reset = """
      \{"flows": [\{"title": "Reset", "start": "a"}, \{"title": "No sound", "start": "b"}], "steps": [
        \{"id": "a", "kind": "question", "text": "Does it start?",
         "answers": [\{"label": "Yes", "next": "hold"}, \{"label": "No", "next": "wipe1"}]},
        \{"id": "b", "kind": "instruction", "text": "Turn it up.", "next": "hold"},
        {ending_from("hold", `"text": "Hold the power button.", "title": "Start over"`)},
        {wipes.join("")}
        \{"id": "wipe8", "kind": "ending", "text": "It's as new."}
      ]}
      """

    entry = `{"start": "wipe1", "title": "START OVER", "file": "reset.md"}`
    expect run_on_json(reset, "--max-steps 4", plan: entry) == CommandResult {
      stdout: "wrote reset-2.md\nwrote no-sound.md\nwrote reset.md\n"
        + "wrote start-over-part-2.md\nwrote start-over-2.md\n"
        + "to name: start-over-part-2.md starts at step \"wipe5\"\n"
        + "to name: start-over-2.md starts at step \"hold\"\n",
    }

    expect headings(["reset-2", "reset", "start-over-part-2", "start-over-2"])
      == ["Reset", "START OVER", "START OVER (part 2)", "Start over (2)"]
  })
}

test "an unreachable entry holds back its file, but not its title, and is still reported"
    with scenarios {
  with_tool(() => {
    fax = """
      \{"flows": [\{"title": "No sync", "start": "online"}, \{"title": "No upload", "start": "big"}],
       "steps": [
        \{"id": "online", "kind": "instruction", "text": "Go online.", "next": "quit"},
        \{"id": "big", "kind": "instruction", "text": "Try a smaller file.", "next": "quit"},
        {ending_from("quit", `"text": "Quit the app."`)},
        \{"id": "fax", "kind": "instruction", "text": "Check the fax line.", "next": "quit2"}
      ]}
      """

    title = each("Fax trouble", "Quit the app")
    entry = "\{\"start\": \"fax\", \"title\": \"{title}\", \"file\": \"quit-the-app.md\"}"
    expect run_on_json(fax, plan: entry) == CommandResult {
      exit_code: 1,
      stdout: "wrote no-sync.md\nwrote no-upload.md\nwrote quit-the-app-2.md\n"
        + "unreachable: no flow leads to step \"fax\"\n"
        + "to name: quit-the-app-2.md starts at step \"quit\"\n",
    }

    expect headings(["quit-the-app", "quit-the-app-2"]) == ["Quit the app"]
  })
}

test "another article may get an unreachable entry's title, and the name that it makes"
    with scenarios {
  with_tool(() => {
    support = """
      \{"flows": [\{"title": "Paper jam", "start": "cancel"}, \{"title": "Noise", "start": "stop"}],
       "steps": [
        \{"id": "cancel", "kind": "instruction", "text": "Cancel the job.", "next": "note"},
        \{"id": "stop", "kind": "instruction", "text": "Press Stop.", "next": "note"},
        \{"id": "note", "kind": "instruction", "text": "Note the serial number.", "next": "call",
         "title": "Contact support"},
        \{"id": "call", "kind": "ending", "text": "Call us."},
        \{"id": "fax", "kind": "ending", "text": "Send us a fax."}
      ]}
      """

    entry = `{"start": "fax", "title": "Contact support"}`
    expect run_on_json(support, "--min-shared 2", plan: entry) == CommandResult {
      exit_code: 1,
      stdout: "wrote paper-jam.md\nwrote noise.md\nwrote contact-support.md\n"
        + "unreachable: no flow leads to step \"fax\"\n",
    }
  })
}

test "a plan with no entries only adds the titles that are left to name" with scenarios {
  with_tool(() => {
    answers = `"answers": [{"label": "Always", "next": "erase"},`
      + `{"label": "In one app", "next": "update"}, {"label": "On calls", "next": "call"}]`

    slow = """
      \{"flows": [
        \{"title": "Phone is slow", "start": "slow"}, \{"title": "Phone freezes", "start": "freeze"}
      ], "steps": [
        \{"id": "slow", "kind": "question", "text": "When is it slow?", {answers}},
        \{"id": "freeze", "kind": "question", "text": "When does it freeze?", {answers}},
        {ending_from("erase", `"text": "Erase everything.", "warnings": ["Back up first."]`)},
        {ending_from("update", `"text": "\u200b\nUpdate the app. It's free."`)},
        {ending_from("call", `"text": "Take out the SIM.", "title": "Calls"`)}
      ]}
      """

    wrote = "wrote phone-is-slow.md\nwrote phone-freezes.md\n"
      + "wrote next-steps.md\nwrote update-the-app.md\nwrote calls.md\n"

    expect run_on_json(slow, plan: "") == CommandResult {
      stdout: wrote
        + "to name: next-steps.md starts at step \"erase\"\n"
        + "to name: update-the-app.md starts at step \"update\"\n",
    }

    expect run_command("export.json plain") == CommandResult { stdout: wrote }
  })
}

test "a later part is left to name, even if its step's title is the same" with scenarios {
  with_tool(() => {
    var titled = copy lamp
    titled.step("done").title = "Dark lamp (part 2)"
    expect run_on(titled, "--max-steps 1", plan: "").stdout
      == "wrote dark-lamp.md\nwrote dark-lamp-part-2.md\n"
        + "to name: dark-lamp-part-2.md starts at step \"done\"\n"
  })
}

test "an id that's left to name is quoted as in a finding" with scenarios {
  with_tool(() => {
    odd_id = "b\"\n\u{9b}\u{202e}"
    odd = sample(
      [("Lamp", "a")],
      [instruction("a", "Plug it in.", odd_id), instruction(odd_id, "It works.", none)],
    )

    lines = run_on(odd, "--max-steps 1", plan: "").stdout.lines()
    id = lines[2].trim_prefix("dead end: step ").trim_suffix(" leads nowhere")
    expect lines[3..] == ["to name: lamp-part-2.md starts at step {id}"]
  })
}

test "an exporter may write every field of every step" with scenarios {
  with_tool(() => {
    write_file(
      "nulls.json",
      """
        \{"flows": [\{"title": "Dark lamp", "start": "bulb"}], "steps": [
          \{"id": "bulb", "kind": "instruction", "text": "Change the bulb.", "next": "lit",
           "title": null, "warnings": null, "answers": null},
          \{"id": "lit", "kind": "question", "text": "Does it light?", "next": null, "warnings": null,
           "answers": [\{"label": "Yes", "next": "done"}, \{"label": "No", "next": "fuse"}]},
          \{"id": "fuse", "kind": "question", "text": "Has the fuse blown?", "answers": null},
          \{"id": "done", "kind": "ending", "text": "The lamp is fixed.", "next": null,
           "warnings": null, "answers": null}
        ]}
        """,
    )

    expect run_command("nulls.json out") == CommandResult {
      exit_code: 1,
      stdout: "wrote dark-lamp.md\ndead end: step \"fuse\" leads nowhere\n",
    }
  })
}

test "a plan with an unknown field is refused at its first wrong entry" with scenarios {
  with_tool(() => {
    (start, message) = each(
      ("done", `entry 2, flow "Dark lamp": "fiel": isn't allowed here. Did you mean file?`),
      ("zz", `entry 1, step "zz": it isn't a step`),
    )

    entries = `{"start": "START", "title": "Finish"}, {"flow": "Dark lamp", "fiel": "lamp.md"}`
    expect run_on(lamp, plan: entries.replace("START", start))
      == CommandResult { exit_code: 2, stderr: "unflow: plan.json: {message}\n" }
  })
}

test "an export's unknown field is named" with scenarios {
  with_tool(() => {
    colored = json.encode(lamp).replace(`{"id":"done"`, "\n\n  " + `{"colour":"red","id":"done"`)
    expect refusal(colored) == `"steps[1].colour": line 3: the name at column 4 isn't allowed here`
  })
}
