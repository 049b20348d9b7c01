// These tests run the real main on a simulated machine.
import server/scenarios {
  CommandResult, check_all_or_nothing, check_concurrent, read_file, run_command, write_file,
}

const lamp = `{"flows": [{"title": "Lamp", "start": "a"}], "steps": [`
  + `{"id": "a", "kind": "instruction", "text": "Plug it in.", "next": "b"},`
  + `{"id": "b", "kind": "ending", "text": "It works."}]}`

fn with_tool(scene: fn()) {
  scenarios.run(main, autostart: false, files: [("lamp.json", lamp), ("bad.json", "[")], scene)
}

test "a sound export is saved, with no findings" with scenarios {
  with_tool(() => {
    expect run_command("lamp.json out") == CommandResult { stdout: "wrote lamp.md\n" }
    expect read_file("out/lamp.md") == "# Lamp\n\n1. Plug it in.\n\n2. It works. *Stop here.*\n"
  })
}

test "an export that's missing or malformed is refused" with scenarios {
  with_tool(() => {
    expect run_command("x out")
      == CommandResult { exit_code: 2, stderr: "unflow: \"x\": no such file or folder\n" }
    malformed = run_command("bad.json out")
    expect malformed.exit_code == 2 and malformed.stderr.starts_with("unflow: bad.json: ")
  })
}

test "a limit that nothing could meet is refused" with scenarios {
  with_tool(() => {
    expect run_command("lamp.json out {each("--max-steps", "--max-depth")} 0").exit_code == 2
    expect read_file("out/lamp.md") is none
  })
}

test "findings are printed, and the exit code is 1" with scenarios {
  with_tool(() => {
    write_file("cut.json", lamp.replace(`, "next": "b"`, ""))
    expect run_command("cut.json out") == CommandResult {
      exit_code: 1,
      stdout: "wrote lamp.md\n"
        + "dead end: step \"a\" leads nowhere\nunreachable: no flow leads to step \"b\"\n",
    }
  })
}

test "a folder that has files is left alone" with scenarios {
  with_tool(() => {
    write_file("out/lamp.md", "edited by hand")
    expect run_command("lamp.json out")
      == CommandResult { exit_code: 3, stderr: "unflow: can't save out: it already exists\n" }
    expect read_file("out/lamp.md") == "edited by hand"
  })
}

test "whatever fails, there are all of the articles or none" with scenarios {
  with_tool(() => check_all_or_nothing("lamp.json out --max-steps 1"))
}

test "two runs at once don't mix their articles" with scenarios {
  with_tool(() => check_concurrent("lamp.json out", "lamp.json out --max-steps 1"))
}
