// These tests run the real main on a simulated machine.
import server/scenarios { CommandResult, run_command }

const lamp = `{"flows": [{"title": "Lamp", "start": "a"}], "steps": [`
  + `{"id": "a", "kind": "instruction", "text": "Plug it in.", "next": "b"},`
  + `{"id": "b", "kind": "ending", "text": "It works."}]}`

fn with_tool(scene: fn()) {
  scenarios.run(main, autostart: false, files: [("lamp.json", lamp), ("bad.json", "[")], scene)
}

test "an export is read" with scenarios {
  with_tool(() => {
    expect run_command("lamp.json") == CommandResult { stdout: "Read 2 steps.\n" }
  })
}

test "an export that's missing or malformed is refused" with scenarios {
  with_tool(() => {
    expect run_command("x")
      == CommandResult { exit_code: 2, stderr: "unflow: \"x\": no such file or folder\n" }
    malformed = run_command("bad.json")
    expect malformed.exit_code == 2 and malformed.stderr.starts_with("unflow: bad.json: ")
  })
}
