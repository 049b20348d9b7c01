// What a plan does to the articles, and how a wrong one is refused.
import server/scenarios { CommandResult, read_file, run_command }
import ../main { headings, run_on, with_tool }
import ./fixtures { SampleStep, ending, ending_from, instruction, lamp, question, sample }

with scenarios

test "an article may be planned at an ending, or at a step with warnings in a loop" {
  with_tool(() => {
    dark_lamp = sample(
      [("The lamp is dark", "plug")],
      [
        instruction("plug", "Plug it in.", "lit"),
        question("lit", "Does it light?", [("Yes", "done"), ("No", "bulb")]),
        instruction("bulb", "Change the bulb.", "lit", ["Unplug the lamp first."], title: "Bulbs"),
        ending("done", "The lamp is fixed."),
      ],
    )

    entries =
      `{"start": "done", "title": " All done "}, {"start": "bulb", "title": "About the bulb"},`
        + `{"flow": "the LAMP  is dark", "file": "lampe-éteinte.md"}`

    expect run_on(dark_lamp, plan: entries) == CommandResult {
      stdout: "wrote lampe-éteinte.md\nwrote all-done.md\nwrote about-the-bulb.md\n",
    }

    expect read_file("out/all-done.md") == "# All done\n\n1. The lamp is fixed. *Stop here.*\n"
    expect read_file("out/about-the-bulb.md") == """
      # About the bulb

      1. <a id="step-1"></a>**Warning:** Unplug the lamp first.\\
         Change the bulb.

      2. Does it light?

         - **Yes:** *Continue with [All done](all-done.md).*

         - **No:** *Go back to [step 1](#step-1).*

      """
  })
}

const no_sync = sample(
  [("No sync", "online")],
  [
    question("online", "Are you online?", [("Yes", "quit"), ("No", "router")]),
    instruction("router", "Unplug the router.", "plug"),
    instruction("plug", "Plug it in again.", "quit"),
  ] + ending_from("quit", "Quit the app."),
)

test "links use a planned file, and what its article shares gets one of its own" {
  with_tool(() => {
    entry = `{"start": "router", "title": "Check your connection", "file": "network.md"}`
    expect run_on(no_sync, plan: entry) == CommandResult {
      stdout: "wrote no-sync.md\nwrote network.md\nwrote quit-the-app.md\n"
        + "to name: quit-the-app.md starts at step \"quit\"\n",
    }

    expect read_file("out/no-sync.md") == """
      # No sync

      1. Are you online?

         - **Yes:** *Continue with [Quit the app](quit-the-app.md).*

         - **No:** *Continue with [Check your connection](network.md).*

      """
  })
}

test "other articles give way to a planned title and file, and its parts follow the title" {
  with_tool(() => {
    var steps: List<SampleStep> = [
      question("a", "Does it start?", [("Yes", "hold"), ("No", "wipe1")]),
      instruction("b", "Turn it up.", "hold"),
    ]

    steps += ending_from("hold", "Hold the power button.", title: "Start over")
    for at in 1..8 {
      steps.push(instruction("wipe{at}", "Do part {at} of the wipe.", "wipe{at + 1}"))
    }

    steps.push(ending("wipe8", "It's as new."))
    reset = sample([("Reset", "a"), ("No sound", "b")], steps)

    entry = `{"start": "wipe1", "title": "START OVER", "file": "reset.md"}`
    expect run_on(reset, "--max-steps 4", plan: entry) == CommandResult {
      stdout: "wrote reset-2.md\nwrote no-sound.md\nwrote reset.md\n"
        + "wrote start-over-part-2.md\nwrote start-over-2.md\n"
        + "to name: start-over-part-2.md starts at step \"wipe5\"\n"
        + "to name: start-over-2.md starts at step \"hold\"\n",
    }

    expect headings(["reset-2", "reset", "start-over-part-2", "start-over-2"])
      == ["Reset", "START OVER", "START OVER (part 2)", "Start over (2)"]
  })
}

test "an unreachable entry holds back its file, but not its title, and is still reported" {
  with_tool(() => {
    steps = [
      instruction("online", "Go online.", "quit"),
      instruction("big", "Try a smaller file.", "quit"),
    ]
      + ending_from("quit", "Quit the app.")
      + [instruction("fax", "Check the fax line.", "quit2")]

    fax = sample([("No sync", "online"), ("No upload", "big")], steps)
    title = each("Fax trouble", "Quit the app")
    entry = `{"start": "fax", "title": "TITLE", "file": "quit-the-app.md"}`.replace("TITLE", title)
    expect run_on(fax, plan: entry) == CommandResult {
      exit_code: 1,
      stdout: "wrote no-sync.md\nwrote no-upload.md\nwrote quit-the-app-2.md\n"
        + "unreachable: no flow leads to step \"fax\"\n"
        + "to name: quit-the-app-2.md starts at step \"quit\"\n",
    }

    expect headings(["quit-the-app", "quit-the-app-2"]) == ["Quit the app"]
  })
}

test "another article may get an unreachable entry's title, and the name that it makes" {
  with_tool(() => {
    support = sample(
      [("Paper jam", "cancel"), ("Noise", "stop")],
      [
        instruction("cancel", "Cancel the job.", "note"),
        instruction("stop", "Press Stop.", "note"),
        instruction("note", "Note the serial number.", "call", title: "Contact support"),
        ending("call", "Call us."),
        ending("fax", "Send us a fax."),
      ],
    )

    entry = `{"start": "fax", "title": "Contact support"}`
    expect run_on(support, "--min-shared 2", plan: entry) == CommandResult {
      exit_code: 1,
      stdout: "wrote paper-jam.md\nwrote noise.md\nwrote contact-support.md\n"
        + "unreachable: no flow leads to step \"fax\"\n",
    }
  })
}

test "a plan that's missing or malformed is refused" {
  with_tool(() => {
    expect run_command("lamp.json out --plan x")
      == CommandResult { exit_code: 2, stderr: "unflow: \"x\": no such file or folder\n" }
    malformed = run_command("lamp.json out --plan bad.json")
    expect malformed.exit_code == 2 and malformed.stderr.starts_with("unflow: bad.json: ")
    expect read_file("out/dark-lamp.md") is none
  })
}

test "a plan with a mistake is refused, and nothing is saved" {
  with_tool(() => {
    (entry, message) = each(
      (`{"start": "modem", "title": "Check your connection"}`, `step "modem": it isn't a step`),
      (`{"start": "router", "title": "NO  SYNC"}`, `step "router": another article has this title`),
      (
        `{"start": "router", "title": "Check your connection", "file": "../network.md"}`,
        `step "router": "../network.md" isn't a file name`,
      ),
    )

    expect run_on(no_sync, plan: entry)
      == CommandResult { exit_code: 2, stderr: "unflow: plan.json: entry 1, {message}\n" }
    expect read_file("out/no-sync.md") is none
  })
}

test "a plan with an unknown field is refused at its first wrong entry" {
  with_tool(() => {
    (start, message) = each(
      ("done", `entry 2, flow "Dark lamp": "fiel": isn't allowed here. Did you mean file?`),
      ("zz", `entry 1, step "zz": it isn't a step`),
    )

    entries = `{"start": "START", "title": "Finish"}, {"flow": "Dark lamp", "fiel": "lamp.md"}`
    expect run_on(lamp, plan: entries.replace("START", start))
      == CommandResult { exit_code: 2, stderr: "unflow: plan.json: {message}\n" }
  })
}

test "a flow that's planned twice is named ahead of a later entry that's malformed" {
  with_tool(() => {
    entries =
      `{"flow": "Dark lamp", "file": "lamp.md"}, {"flow": "DARK LAMP", "file": "light.md"}, 7`
    expect run_on(lamp, plan: entries) == CommandResult {
      exit_code: 2,
      stderr: `unflow: plan.json: entry 2, flow "DARK LAMP": it is planned twice` + "\n",
    }
  })
}
