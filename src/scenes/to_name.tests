// The report's "to name" lines, which list the titles that were made up.
import server/scenarios { CommandResult, read_file, run_command }
import ../main { headings, run_on, with_tool }
import ./fixtures { SampleFlow, ending, ending_from, instruction, lamp, question, sample }

with scenarios

test "a plan with no entries only adds the titles that are left to name" {
  with_tool(() => {
    ways: List<(Str, Str?)> = [("Always", "erase"), ("In one app", "update"), ("On calls", "call")]
    steps = [
      question("slow", "When is it slow?", ways),
      question("freeze", "When does it freeze?", ways),
    ]
      + ending_from("erase", "Erase everything.", warnings: ["Back up first."])
      + ending_from("update", "\u{200b}\nUpdate the app. It's free.")
      + ending_from("call", "Take out the SIM.", title: "Calls")

    slow = sample([("Phone is slow", "slow"), ("Phone freezes", "freeze")], steps)
    wrote = "wrote phone-is-slow.md\nwrote phone-freezes.md\n"
      + "wrote next-steps.md\nwrote update-the-app.md\nwrote calls.md\n"

    expect run_on(slow, plan: "") == CommandResult {
      stdout: wrote
        + "to name: next-steps.md starts at step \"erase\"\n"
        + "to name: update-the-app.md starts at step \"update\"\n",
    }

    expect run_command("export.json plain") == CommandResult { stdout: wrote }
  })
}

test "a title that was cut short is left to name" {
  with_tool(() => {
    long = "Open the settings for the account that you use with the company's shared drive."
    drive = sample(
      [("No sync", "online"), ("No upload", "small")],
      [
        instruction("online", "Go online.", "open"),
        instruction("small", "Try a smaller file.", "open"),
        instruction("open", long, "out"),
        instruction("out", "Sign out.", "in"),
        instruction("in", "Sign in.", "done"),
        ending("done", "That should fix it."),
      ],
    )

    name = "open-the-settings-for-the-account-that-you-use-with-the"
    expect run_on(drive, plan: "") == CommandResult {
      stdout: "wrote no-sync.md\nwrote no-upload.md\nwrote {name}.md\n"
        + "to name: {name}.md starts at step \"open\"\n",
    }

    expect headings([name]) == ["Open the settings for the account that you use with the…"]
  })
}

test "a later part is left to name, even if its step's title is the same" {
  with_tool(() => {
    var titled = copy lamp
    titled.step("done").title = "Dark lamp (part 2)"
    expect run_on(titled, "--max-steps 1", plan: "").stdout
      == "wrote dark-lamp.md\nwrote dark-lamp-part-2.md\n"
        + "to name: dark-lamp-part-2.md starts at step \"done\"\n"
  })
}

test "a second flow from the same step is only a link to the first, and isn't left to name" {
  with_tool(() => {
    var twice = copy lamp
    twice.flows.push(SampleFlow { title: "The lamp won't light", start: "bulb" })
    expect run_on(twice, plan: "")
      == CommandResult { stdout: "wrote dark-lamp.md\nwrote the-lamp-wont-light.md\n" }
    expect read_file("out/the-lamp-wont-light.md")
      == "# The lamp won't light\n\n*Continue with [Dark lamp](dark-lamp.md).*\n"
  })
}

test "an id that's left to name is quoted as in a finding" {
  with_tool(() => {
    odd_id = "b\"\n\u{9b}\u{202e}"
    odd = sample(
      [("Lamp", "a")],
      [instruction("a", "Plug it in.", odd_id), instruction(odd_id, "It works.", none)],
    )

    lines = run_on(odd, "--max-steps 1", plan: "").stdout.lines()
    id = lines[2].trim_prefix("dead end: step ").trim_suffix(" leads nowhere")
    expect lines[3..] == ["to name: lamp-part-2.md starts at step {id}"]
  })
}
