// Which exports are accepted, and what's said about those that aren't.
import json
import server/scenarios { CommandResult, run_command }
import ../main { run_on, run_on_json, with_tool }
import ./fixtures { ending, lamp, question, router, sample }

with scenarios

// What's said about an export that had to be refused.
fn refusal(ran: CommandResult) -> Text {
  expect ran.exit_code == 2 and ran.stdout.is_empty()
  ran.stderr.trim_prefix("unflow: export.json: ").trim_suffix("\n")
}

test "an export that's missing or malformed is refused" {
  with_tool(() => {
    expect run_command("x out")
      == CommandResult { exit_code: 2, stderr: "unflow: \"x\": no such file or folder\n" }
    malformed = run_command("bad.json out")
    expect malformed.exit_code == 2 and malformed.stderr.starts_with("unflow: bad.json: ")
  })
}

test "an export's unknown field is named" {
  with_tool(() => {
    // The message has the field's line and column, so this puts it at a known place.
    colored = json.encode(lamp).replace(`{"id":"done"`, "\n\n  " + `{"colour":"red","id":"done"`)
    expect refusal(run_on_json(colored))
      == `"steps[1].colour": line 3: the name at column 4 isn't allowed here`
  })
}

const nulls: Str = embed "nulls.json"

test "an exporter may write every field of every step" {
  with_tool(() => {
    expect run_on_json(nulls) == CommandResult {
      exit_code: 1,
      stdout: "wrote dark-lamp.md\ndead end: step \"fuse\" leads nowhere\n",
    }
  })
}

test "a warning that's only a zero-width space is blank" {
  with_tool(() => {
    var dark = copy lamp
    dark.step("bulb").warnings = ["\u{200b}"]
    expect refusal(run_on(dark)) == `step "bulb": a warning is blank`
  })
}

test "two answers that show as one case are refused" {
  with_tool(() => {
    networks = sample(
      [("No internet", "q")],
      [
        question("q", "Which network are you on?", [
          ("Caf\u{e9} guest", "a"),
          ("Cafe\u{301}  guest", "b"),
        ]),
        ending("a", "Ask for the password."),
        ending("b", "Accept the terms."),
      ],
    )

    expect refusal(run_on(networks)) == `step "q": two answers have the same label`
  })
}

test "two flows whose titles are alike are refused" {
  with_tool(() => {
    var twins = copy router
    twins.flows[0].title = "No internet"
    twins.flows[1].title = "no  Internet"
    expect refusal(run_on(twins)) == `flow "no  Internet": another flow has this title`
  })
}
