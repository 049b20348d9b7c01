// Which steps get an article of their own, and which are repeated or stay where they are.
import server/scenarios { read_file }
import ../main { run_on, saved_names, with_tool }
import ./fixtures { Sample, SampleFlow, SampleStep, ending, instruction, phone, question, sample }

with scenarios

test "--min-shared sets how long a shared ending has to be to get an article" {
  with_tool(() => {
    (least, count) = each((4, 3), (5, 2))
    expect saved_names(run_on(phone, "--min-shared {least}")).size == count
  })
}

test "with --min-shared 1, an ending step that flows share is an article" {
  with_tool(() => {
    television = sample(
      [("No sound", "mute"), ("No picture", "cable")],
      [
        question("mute", "Does unmuting help?", [("Yes", "heard"), ("No", "call")]),
        question("cable", "Does another cable help?", [("Yes", "seen"), ("No", "call")]),
        ending("heard", "The sound is back."),
        ending("seen", "The picture is back."),
        ending("call", "Call us."),
      ],
    )

    expect saved_names(run_on(television, "--min-shared 1"))
      == ["no-sound", "no-picture", "call-us"]
  })
}

test "where branches meet after filling an article, another one begins" {
  with_tool(() => {
    no_sync = sample(
      [("No sync", "os")],
      [
        question("os", "Which computer is it?", [("Windows", "tray"), ("Mac", "bar")]),
        instruction("tray", "Open the tray.", "exit"),
        instruction("exit", "Choose Exit.", "cache"),
        instruction("bar", "Open the menu bar.", "quit"),
        instruction("quit", "Choose Quit.", "cache"),
        instruction("cache", "Clear the cache.", "start"),
        instruction("start", "Start the app.", "sign"),
        instruction("sign", "Sign in.", "done"),
        ending("done", "It syncs again."),
      ],
    )

    expect saved_names(run_on(no_sync, "--max-steps 5")) == ["no-sync", "clear-the-cache"]
  })
}

// Two branches share the four steps from "remove" to "done".
const crashes = sample(
  [("The app crashes", "device")],
  [
    question("device", "Which device is it?", [("Phone", "phone"), ("Tablet", "tablet")]),
    question("phone", "Does it open after an update?", [("Yes", "done"), ("No", "remove")]),
    question("tablet", "Does it open after a restart?", [("Yes", "done"), ("No", "remove")]),
    instruction("remove", "Remove the app.", "install"),
    instruction("install", "Install it again.", "sign"),
    instruction("sign", "Sign in.", "done"),
    ending("done", "You're done."),
  ],
)

test "a shared ending gets an article, even if answers lead to its last step" {
  with_tool(() => {
    expect saved_names(run_on(crashes)) == ["the-app-crashes", "remove-the-app"]
  })
}

test "a shared ending gets an article, even if an instruction leads to its last step" {
  with_tool(() => {
    var with_watch = copy crashes
    with_watch.step("device") = question("device", "Which device is it?", [
      ("Phone", "phone"),
      ("Tablet", "tablet"),
      ("Watch", "watch"),
    ])
    with_watch.steps.insert(3, instruction("watch", "Pair the watch again.", "done"))
    expect saved_names(run_on(with_watch)) == ["the-app-crashes", "remove-the-app"]
  })
}

const topics: List<Text> = [
  "Screen", "Sound", "Battery", "Camera", "Keyboard", "Mouse", "Network", "Printer",
]

// Each of the first `count` topics is a flow, which may end at a menu that leads to them all.
fn menu_export(count: Size) -> Sample {
  var flows = List<SampleFlow>(), steps = List<SampleStep>()
  for topic in topics[..count] {
    id = topic.lower_ascii()
    flows.push(SampleFlow { title: topic, start: id })
    steps.push(instruction(id, "Run the {id} test.", "{id}-q"))
    steps.push(question("{id}-q", "Is all well now?", [("Yes", "ok"), ("No", "menu")]))
  }

  var ways = List<(Str, Str?)>()
  for flow in flows { ways.push((flow.title, flow.start)) }
  steps.push(question("menu", "What else is wrong?", ways))
  steps.push(ending("ok", "You are done."))
  Sample { flows, steps }
}

test "a shared menu of eight answers is written once, and the flows link to it" {
  with_tool(() => {
    flow_names = topics.map(topic => topic.lower_ascii())
    expect saved_names(run_on(menu_export(8))) == flow_names + ["what-else-is-wrong"]
    expect read_file("out/sound.md") == """
      # Sound

      1. Run the sound test.

      2. Is all well now?

         - **Yes:** You are done. *Stop here.*

         - **No:** *Continue with [What else is wrong?](what-else-is-wrong.md).*

      """
  })
}

test "a shared menu that counts as less than --min-shared is repeated" {
  with_tool(() => {
    (count, options) = each((7, ""), (8, "--min-shared 5"))
    expect saved_names(run_on(menu_export(count), options))
      == topics[..count].map(topic => topic.lower_ascii())
  })
}

// Things to try, each with a "Yes" that leads to the step "fixed", and then an ending.
fn things_to_try(id: Str, tries: [Text], last: Str) -> List<SampleStep> {
  var steps = List<SampleStep>()
  for at, text in tries {
    (here, next) = ("{id}{at + 1}", "{id}{at + 2}")
    steps.push(instruction(here, text, "{here}-ok"))
    steps.push(question("{here}-ok", "Is there sound now?", [("Yes", "fixed"), ("No", next)]))
  }

  steps + [ending("{id}{tries.size + 1}", last)]
}

const windows_tries: List<Text> = [
  "Unmute the taskbar's speaker.",
  "Choose another output.",
  "Update the driver.",
  "Restart Windows.",
]

const mac_tries: List<Text> = [
  "Open Sound settings.",
  "Unplug the headphones.",
  "Quit the audio service.",
  "Restart the Mac.",
]

// It has 27 steps as they're written.
fn no_sound() -> Sample {
  steps = [question("os", "Which computer is it?", [("Windows", "win1"), ("Mac", "mac1")])]
    + things_to_try("win", windows_tries, "Call the PC's maker.")
    + things_to_try("mac", mac_tries, "Book a repair.")
    + [ending("fixed", "You're done.")]

  var export = sample([("No sound", "os")], steps)
  export.step("mac1").title = "On a Mac"
  export
}

test "a long branch gets an article, even if its answers share an ending" {
  with_tool(() => {
    options = each("", "--max-steps 26")
    expect saved_names(run_on(no_sound(), options)) == ["no-sound", "on-a-mac"]
  })
}

test "branches whose answers share an ending stay together if they just fit" {
  with_tool(() => {
    expect saved_names(run_on(no_sound(), "--max-steps 27")) == ["no-sound"]
  })
}
