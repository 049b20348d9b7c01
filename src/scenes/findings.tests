// The report's lines on unreachable steps and dead ends.
import server/scenarios { CommandResult }
import ../main { run_on, with_tool }
import ./fixtures { ending, instruction, lamp, question, sample }

with scenarios

test "findings are printed, and the exit code is 1" {
  with_tool(() => {
    var cut = copy lamp
    cut.step("bulb").next = none
    expect run_on(cut) == CommandResult {
      exit_code: 1,
      stdout: "wrote dark-lamp.md\n"
        + "dead end: step \"bulb\" leads nowhere\nunreachable: no flow leads to step \"done\"\n",
    }
  })
}

test "a loop with no way out is a finding by itself" {
  with_tool(() => {
    var looped = copy lamp
    looped.step("done") = instruction("done", "The lamp is fixed.", "bulb")
    expect run_on(looped) == CommandResult {
      exit_code: 1,
      stdout: "wrote dark-lamp.md\n"
        + "dead end: there's no way out of the loop through \"bulb\", \"done\"\n",
    }
  })
}

test "each kind of finding has its own words, and loops come last" {
  with_tool(() => {
    no_picture = sample(
      [("No picture", "light")],
      [
        question("light", "What color is the light?", [
          ("Green", "input"),
          ("Red", "fuse"),
          ("Amber", none),
          ("None", "plug"),
        ]),
        instruction("input", "Choose another input.", none),
        instruction("plug", "Try another socket.", "still"),
        question("still", "Is the light still off?", [("Yes", "plug"), ("Not sure", "plug")]),
        ending("old", "Hit the top of the set."),
      ],
    )

    expect run_on(no_picture) == CommandResult {
      exit_code: 1,
      stdout: """
        wrote no-picture.md
        dead end: the answer "Red" to step "light" leads to "fuse", which isn't a step
        dead end: the answer "Amber" to step "light" leads nowhere
        dead end: step "input" leads nowhere
        unreachable: no flow leads to step "old"
        dead end: there's no way out of the loop through "plug", "still"

        """,
    }
  })
}
