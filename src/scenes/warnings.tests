// How warnings are written: once for a range of steps, and in bold if they have several lines.
import server/scenarios { CommandResult, read_file }
import ../main { run_on, with_tool }
import ./fixtures { SampleStep, ending, instruction, question, sample }

with scenarios

// Converts a flow that begins at the first of these steps, and returns its one article.
fn only_article(title: Str, steps: [SampleStep]) -> Text? {
  file = title.lower_ascii().replace(" ", "-") + ".md"
  expect run_on(sample([(title, steps[0].id)], steps)) == CommandResult { stdout: "wrote {file}\n" }
  read_file("out/{file}")
}

const unplug = "Keep the printer unplugged."
const hot = "The rollers may be hot."

fn jam_steps(warning: Str) -> List<SampleStep> {
  [
    instruction("open", "Open the rear door.", "pull", warnings: [warning]),
    instruction("pull", "Pull the paper out.", "close", warnings: [warning]),
    instruction("close", "Close the door.", "done", warnings: [warning]),
    ending("done", "Plug it in."),
  ]
}

const jam_text = """
  1. **Warning (steps 1 to 3):** Keep the printer unplugged.\\
     Open the rear door.

  2. Pull the paper out.

  3. Close the door.

  4. Plug it in. *Stop here.*

  """

test "a warning that's on step after step is written once, with its range" {
  with_tool(() => {
    expect only_article("Paper jam", jam_steps(unplug)) == "# Paper jam\n\n{jam_text}"
  })
}

test "each of several warnings has the range, inside a case too" {
  with_tool(() => {
    steps = [
      question("stuck", "Is paper stuck?", [("Yes", "open"), ("No", "tray")]),
      instruction("open", "Open the rear door.", "pull", warnings: [unplug, hot]),
      instruction("pull", "Pull the paper out.", "test", warnings: [unplug, hot]),
      instruction("tray", "Take the tray out.", "push"),
      instruction("push", "Push it back in.", "test"),
      instruction("test", "Print a test page.", "done"),
      ending("done", "The noise is gone."),
    ]

    expect only_article("Noise", steps) == """
      # Noise

      1. Is paper stuck?

         - **Yes:**

           **1a.** **Warning (steps 1a and 1b):** Keep the printer unplugged.\\
           **Warning (steps 1a and 1b):** The rollers may be hot.\\
           Open the rear door.

           **1b.** Pull the paper out. *Continue with [step 2](#step-2).*

         - **No:**

           **1c.** Take the tray out.

           **1d.** Push it back in. *Continue with [step 2](#step-2).*

      2. <a id="step-2"></a>Print a test page.

      3. The noise is gone. *Stop here.*

      """
  })
}

test "warnings are repeated if the lists differ at all, or a step comes between" {
  with_tool(() => {
    steps = [
      instruction("open", "Open the cover.", "lift", warnings: [unplug]),
      instruction("lift", "Lift the drum out.", "wipe", warnings: [unplug, hot]),
      instruction("wipe", "Wipe the rollers.", "wait", warnings: [hot, unplug]),
      instruction("wait", "Wait a minute.", "close"),
      instruction("close", "Close the cover.", "done", warnings: [hot, unplug]),
      ending("done", "Plug it in."),
    ]

    expect only_article("Streaks", steps) == """
      # Streaks

      1. **Warning:** Keep the printer unplugged.\\
         Open the cover.

      2. **Warning:** Keep the printer unplugged.\\
         **Warning:** The rollers may be hot.\\
         Lift the drum out.

      3. **Warning:** The rollers may be hot.\\
         **Warning:** Keep the printer unplugged.\\
         Wipe the rollers.

      4. Wait a minute.

      5. **Warning:** The rollers may be hot.\\
         **Warning:** Keep the printer unplugged.\\
         Close the cover.

      6. Plug it in. *Stop here.*

      """
  })
}

test "a range may end at a question, and doesn't go into its cases" {
  with_tool(() => {
    steps = [
      instruction("open", "Open the rear door.", "see", warnings: [unplug]),
      question("see", "Can you see any scraps?", [("Yes", "pull"), ("No", "done")], warnings: [
        " {unplug} ",
      ]),
      ending("pull", "Pull them out.", warnings: [unplug]),
      ending("done", "Close the door."),
    ]

    expect only_article("Torn paper", steps) == """
      # Torn paper

      1. **Warning (steps 1 and 2):** Keep the printer unplugged.\\
         Open the rear door.

      2. Can you see any scraps?

         - **Yes:**

           **2a.** **Warning:** Keep the printer unplugged.\\
           Pull them out. *Stop here.*

         - **No:** Close the door. *Stop here.*

      """
  })
}

test "a shared stretch that begins with a range is still called Next steps" {
  with_tool(() => {
    shared_jam = sample(
      [("Paper jam", "cancel"), ("Noise", "stop")],
      [instruction("cancel", "Cancel the job.", "open"), instruction("stop", "Press Stop.", "open")]
        + jam_steps(unplug),
    )

    expect run_on(shared_jam, plan: "") == CommandResult {
      stdout: "wrote paper-jam.md\nwrote noise.md\nwrote next-steps.md\n"
        + "to name: next-steps.md starts at step \"open\"\n",
    }

    expect read_file("out/next-steps.md") == "# Next steps\n\n{jam_text}"
  })
}

test "a warning of several lines is bold to its end" {
  with_tool(() => {
    steps = [
      instruction("reset", "Press Reset.", "wait", warnings: [
        "Never do these:\nOpen the case.",
        "Your settings will be lost.\n",
      ]),
      ending("wait", "Wait for the green light.\nSign in again."),
    ]

    expect only_article("Reset the router", steps) == """
      # Reset the router

      1. **Warning: Never do these:<br>Open the case.**\\
         **Warning:** Your settings will be lost.\\
         Press Reset.

      2. Wait for the green light.<br>Sign in again. *Stop here.*

      """
  })
}

test "a warning of several lines has its range in the usual place" {
  with_tool(() => {
    expect only_article("Paper jam", jam_steps("Keep the printer\r\n unplugged."))?.cut('\\').0
      == "# Paper jam\n\n1. **Warning (steps 1 to 3): Keep the printer<br>unplugged.**"
  })
}
