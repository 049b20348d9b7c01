// These tests run the real main on a simulated machine.
import server/scenarios { CommandResult, run_command, write_file }

const lamp = `{"flows": [{"title": "Lamp", "start": "a"}], "steps": [`
  + `{"id": "a", "kind": "instruction", "text": "Plug it in.", "next": "b"},`
  + `{"id": "b", "kind": "ending", "text": "It works."}]}`

fn with_tool(scene: fn()) {
  scenarios.run(main, autostart: false, files: [("lamp.json", lamp), ("bad.json", "[")], scene)
}

test "a sound export has no findings" with scenarios {
  with_tool(() => { expect run_command("lamp.json") == CommandResult {} })
}

test "an export that's missing or malformed is refused" with scenarios {
  with_tool(() => {
    expect run_command("x")
      == CommandResult { exit_code: 2, stderr: "unflow: \"x\": no such file or folder\n" }
    malformed = run_command("bad.json")
    expect malformed.exit_code == 2 and malformed.stderr.starts_with("unflow: bad.json: ")
  })
}

test "findings are printed, and the exit code is 1" with scenarios {
  with_tool(() => {
    write_file("cut.json", lamp.replace(`, "next": "b"`, ""))
    expect run_command("cut.json") == CommandResult {
      exit_code: 1,
      stdout: "dead end: step \"a\" leads nowhere\nunreachable: no flow leads to step \"b\"\n",
    }
  })
}
