// These tests run the real main on a simulated machine.
import server/scenarios {
  CommandResult, check_all_or_nothing, check_concurrent, read_file, run_command, write_file,
}

const lamp = `{"flows": [{"title": "Lamp", "start": "a"}], "steps": [`
  + `{"id": "a", "kind": "instruction", "text": "Plug it in.", "next": "b"},`
  + `{"id": "b", "kind": "ending", "text": "It works."}]}`

fn with_tool(scene: fn()) {
  scenarios.run(main, autostart: false, files: [("lamp.json", lamp), ("bad.json", "[")], scene)
}

test "a sound export is saved, with no findings" with scenarios {
  with_tool(() => {
    expect run_command("lamp.json out") == CommandResult { stdout: "wrote lamp.md\n" }
    expect read_file("out/lamp.md") == "# Lamp\n\n1. Plug it in.\n\n2. It works. *Stop here.*\n"
  })
}

test "an export that's missing or malformed is refused" with scenarios {
  with_tool(() => {
    expect run_command("x out")
      == CommandResult { exit_code: 2, stderr: "unflow: \"x\": no such file or folder\n" }
    malformed = run_command("bad.json out")
    expect malformed.exit_code == 2 and malformed.stderr.starts_with("unflow: bad.json: ")
  })
}

test "a limit that nothing could meet is refused" with scenarios {
  with_tool(() => {
    expect run_command("lamp.json out {each("--max-steps", "--max-depth")} 0").exit_code == 2
    expect read_file("out/lamp.md") is none
  })
}

test "findings are printed, and the exit code is 1" with scenarios {
  with_tool(() => {
    write_file("cut.json", lamp.replace(`, "next": "b"`, ""))
    expect run_command("cut.json out") == CommandResult {
      exit_code: 1,
      stdout: "wrote lamp.md\n"
        + "dead end: step \"a\" leads nowhere\nunreachable: no flow leads to step \"b\"\n",
    }
  })
}

test "a folder that has files is left alone" with scenarios {
  with_tool(() => {
    write_file("out/lamp.md", "edited by hand")
    expect run_command("lamp.json out")
      == CommandResult { exit_code: 3, stderr: "unflow: can't save out: it already exists\n" }
    expect read_file("out/lamp.md") == "edited by hand"
  })
}

test "whatever fails, there are all of the articles or none" with scenarios {
  with_tool(() => check_all_or_nothing("lamp.json out --max-steps 1"))
}

test "two runs at once don't mix their articles" with scenarios {
  with_tool(() => check_concurrent("lamp.json out", "lamp.json out --max-steps 1"))
}

// Two flows share an ending, whose first step has a warning and no title.
const phone = """
  \{"flows": [
    \{"title": "Phone is slow", "start": "slow"}, \{"title": "Phone freezes", "start": "freeze"}
  ], "steps": [
    \{"id": "slow", "kind": "question", "text": "Did a restart help?",
     "answers": [\{"label": "Yes", "next": "ok"}, \{"label": "No", "next": "erase"}]},
    \{"id": "freeze", "kind": "instruction", "text": "Hold the power button for ten seconds.",
     "next": "erase"},
    \{"id": "erase", "kind": "instruction", "text": "Tap Settings > Reset > Erase everything.",
     "warnings": ["This deletes your photos. Back them up first."], "next": "wait"},
    \{"id": "wait", "kind": "instruction", "text": "Wait for the phone to restart.", "next": "sign"},
    \{"id": "sign", "kind": "instruction", "text": "Sign in.", "next": "ok"},
    \{"id": "ok", "kind": "ending", "text": "The phone works again."}
  ]}
  """

test "nobody is told to erase their phone before they've been warned" with scenarios {
  with_tool(() => {
    write_file("phone.json", phone)
    expect run_command("phone.json out") == CommandResult {
      stdout: "wrote phone-is-slow.md\nwrote phone-freezes.md\nwrote next-steps.md\n",
    }

    expect read_file("out/phone-is-slow.md") == """
      # Phone is slow

      1. Did a restart help?

         - **Yes:** The phone works again. *Stop here.*

         - **No:** *Continue with [Next steps](next-steps.md).*

      """

    expect read_file("out/phone-freezes.md") == """
      # Phone freezes

      1. Hold the power button for ten seconds. *Continue with [Next steps](next-steps.md).*

      """

    expect read_file("out/next-steps.md") == """
      # Next steps

      1. **Warning:** This deletes your photos. Back them up first.\\
         Tap Settings > Reset > Erase everything.

      2. Wait for the phone to restart.

      3. Sign in.

      4. The phone works again. *Stop here.*

      """
  })
}
