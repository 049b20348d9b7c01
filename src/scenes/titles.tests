// The titles that articles get: a step's own, its first sentence, "Next steps", and their numbers.
import server/scenarios { CommandResult, read_file }
import ../main { headings, run_on, saved_names, with_tool }
import ./fixtures { Sample, ending, instruction, phone, question, router, sample }

with scenarios

test "a step's own title is used, even if it has warnings" {
  with_tool(() => {
    var titled = copy phone
    titled.step("erase").title = "Factory reset"
    expect saved_names(run_on(titled)) == ["phone-is-slow", "phone-freezes", "factory-reset"]
  })
}

test "a first step without warnings names its article, whatever comes next" {
  with_tool(() => {
    var warned_later = copy phone
    warned_later.step("erase").text = "Open Settings. It's the gray icon."
    warned_later.step("erase").warnings = []
    warned_later.step("wait").text = "Tap Reset > Erase everything."
    warned_later.step("wait").warnings = phone.step("erase").warnings
    expect saved_names(run_on(warned_later)) == ["phone-is-slow", "phone-freezes", "open-settings"]
  })
}

test "a byte-order mark that was pasted in with a text doesn't stop the run" {
  with_tool(() => {
    var pasted = copy phone
    pasted.step("erase") = instruction("erase", "\u{feff}\r\nOpen Settings.", "wait", warnings: [])
    expect saved_names(run_on(pasted)) == ["phone-is-slow", "phone-freezes", "open-settings"]
  })
}

test "nobody is told to erase their phone before they've been warned" {
  with_tool(() => {
    expect run_on(phone) == CommandResult {
      stdout: "wrote phone-is-slow.md\nwrote phone-freezes.md\nwrote next-steps.md\n",
    }

    expect read_file("out/phone-is-slow.md") == """
      # Phone is slow

      1. Did a restart help?

         - **Yes:** The phone works again. *Stop here.*

         - **No:** *Continue with [Next steps](next-steps.md).*

      """

    expect read_file("out/phone-freezes.md") == """
      # Phone freezes

      1. Hold the power button for ten seconds. *Continue with [Next steps](next-steps.md).*

      """

    expect read_file("out/next-steps.md") == """
      # Next steps

      1. **Warning:** This deletes your photos. Back them up first.\\
         Tap Settings > Reset > Erase everything.

      2. Wait for the phone to restart.

      3. Sign in.

      4. The phone works again. *Stop here.*

      """
  })
}

test "a question that has warnings doesn't name its article" {
  with_tool(() => {
    var asking = copy phone
    asking.step("erase") = question(
      "erase",
      "Touch the battery: is it hot?",
      [("No", "wait"), ("Yes", "shop")],
      warnings: ["Don't touch a swollen battery."],
    )

    asking.step("wait").text = "Restart the phone."
    asking.steps.push(ending("shop", "Take the phone to a repair shop."))
    expect saved_names(run_on(asking)) == ["phone-is-slow", "phone-freezes", "next-steps"]
  })
}

test "a moved branch isn't named after a step that has warnings" {
  with_tool(() => {
    warnings: List<Text> = ["Formatting deletes every file on the disk."]
    disk = sample(
      [("Disk errors", "q")],
      [
        question("q", "Does the disk open?", [("Yes", "a0"), ("No", "b0")]),
        instruction("a0", "Open Disk Utility.", "a1"),
        instruction("a1", "Select the disk.", "a2"),
        instruction("a2", "Choose First Aid.", "a3"),
        instruction("a3", "Wait for it to finish.", "a4"),
        instruction("a4", "Close Disk Utility.", "a5"),
        instruction("a5", "Restart.", "a6"),
        ending("a6", "The disk is repaired."),
        instruction("b0", "Format the disk.", "b1", warnings),
        instruction("b1", "Name it.", "b2"),
        instruction("b2", "Open the backup.", "b3"),
        instruction("b3", "Copy your files back.", "b4"),
        instruction("b4", "Restart.", "b5"),
        ending("b5", "The disk is as new."),
      ],
    )

    expect saved_names(run_on(disk, "--max-steps 10")) == ["disk-errors", "next-steps"]
  })
}

// Two more flows share another ending like the first.
const cover = sample(
  [("No sound", "mute"), ("No charge", "cable")],
  [
    instruction("mute", "Turn the volume up.", "pry"),
    instruction("cable", "Try another cable.", "pry"),
    instruction("pry", "Pry the back cover off.", "dust", warnings: [
      "Switch the phone off first.",
    ]),
    instruction("dust", "Blow the dust out.", "shut"),
    instruction("shut", "Press the cover on.", "clean"),
    ending("clean", "The phone is clean."),
  ],
)

const phone_and_cover = Sample {
  flows: phone.flows + cover.flows,
  steps: cover.steps + phone.steps,
}

test "the second article of next steps is numbered" {
  with_tool(() => {
    expect saved_names(run_on(phone_and_cover))
      == ["phone-is-slow", "phone-freezes", "no-sound", "no-charge", "next-steps", "next-steps-2"]
  })
}

test "later parts don't count as articles of next steps" {
  with_tool(() => {
    names = saved_names(run_on(phone_and_cover, "--max-steps 2"))
    expect names[..4] == ["phone-is-slow", "phone-freezes", "no-sound", "no-charge"]
    expect names[4..] == ["next-steps", "next-steps-part-2", "next-steps-2", "next-steps-2-part-2"]
    expect read_file("out/next-steps-2-part-2.md")?.cut('\n').0 == "# Next steps 2 (part 2)"
  })
}

test "a shared stretch doesn't take the title of a flow that leads to it" {
  with_tool(() => {
    names = saved_names(run_on(router, "--max-steps 2"))
    expect names == [
      "restart-the-router", "no-internet", "restart-the-router-2", "restart-the-router-2-part-2",
    ]
    expect headings(names) == [
      "Restart the router",
      "No internet",
      "Restart the router (2)",
      "Restart the router (2) (part 2)",
    ]
    expect read_file("out/restart-the-router.md") == """
      # Restart the router

      1. Save your work. *Continue with [Restart the router (2)](restart-the-router-2.md).*

      """
  })
}

test "steps' own titles are numbered if they differ only in case" {
  with_tool(() => {
    resets = sample(
      [
        ("Phone is slow", "a"),
        ("Phone freezes", "b"),
        ("Watch is slow", "c"),
        ("Watch freezes", "d"),
      ],
      [
        instruction("a", "Close your apps.", "p1"),
        instruction("b", "Charge the phone.", "p1"),
        instruction("c", "Remove a watch face.", "w1"),
        instruction("d", "Charge the watch.", "w1"),
        instruction("p1", "Open Settings.", "p2", title: "Reset"),
        instruction("p2", "Tap Reset.", "p3"),
        instruction("p3", "Sign in.", "p4"),
        ending("p4", "The phone works again."),
        instruction("w1", "Hold the crown.", "w2", title: "RESET"),
        instruction("w2", "Tap Reset.", "w3"),
        instruction("w3", "Pair the watch.", "w4"),
        ending("w4", "The watch works again."),
      ],
    )

    names = saved_names(run_on(resets, "--max-steps 2"))
    expect names[..4] == ["phone-is-slow", "phone-freezes", "watch-is-slow", "watch-freezes"]
    expect names[4..] == ["reset", "reset-part-2", "reset-2", "reset-2-part-2"]
    expect headings(names[4..]) == ["Reset", "Reset (part 2)", "RESET (2)", "RESET (2) (part 2)"]
  })
}
