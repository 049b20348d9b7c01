// Builds the exports that the scenes give to the command, in the JSON that README.md describes.
// These types are kept apart from the program's own, so that a slip there doesn't change them too.
import json { Json }

pub data Sample { flows: List<SampleFlow>, steps: List<SampleStep> }
pub data SampleFlow { title: Text, start: Text }
pub data SampleAnswer { label: Text, next: Text? }

// A field that's none is left out of the JSON.
pub data SampleStep {
  id: Text,
  kind: Text,
  text: Text,
  title: Text? = none,
  warnings: List<Text>? = none,
  next: Text? = none,
  answers: List<SampleAnswer>? = none,
}

pub Sample is Json

// Each flow is its title and the id of its start.
pub fn sample(flows: [(Str, Str)], steps: [SampleStep]) -> Sample {
  Sample { flows: flows.map(((title, start)) => SampleFlow { title, start }), steps }
}

pub fn instruction(
  id: Str,
  text: Str,
  next: Str?,
  warnings: List<Text>? = none,
  title: Str? = none,
) -> SampleStep {
  SampleStep { id, kind: "instruction", text, title, warnings, next }
}

// Each answer is its label and the id that it leads to.
pub fn question(
  id: Str,
  text: Str,
  ways: [(Str, Str?)],
  warnings: List<Text>? = none,
) -> SampleStep {
  answers = ways.map(((label, next)) => SampleAnswer { label, next })
  SampleStep { id, kind: "question", text, warnings, answers }
}

pub fn ending(id: Str, text: Str, warnings: List<Text>? = none) -> SampleStep {
  SampleStep { id, kind: "ending", text, warnings }
}

pub fn Sample.step(self, id: Str) -> edit SampleStep {
  @steps.first_where(step => step.id == id) else panic("the sample has no such step")
}

pub const lamp = sample(
  [("Dark lamp", "bulb")],
  [instruction("bulb", "Change the bulb.", "done"), ending("done", "The lamp is fixed.")],
)

// Two flows share an ending, whose first step has a warning and no title.
pub const phone = sample(
  [("Phone is slow", "slow"), ("Phone freezes", "freeze")],
  [
    question("slow", "Did a restart help?", [("Yes", "ok"), ("No", "erase")]),
    instruction("freeze", "Hold the power button for ten seconds.", "erase"),
    instruction("erase", "Tap Settings > Reset > Erase everything.", "wait", warnings: [
      "This deletes your photos. Back them up first.",
    ]),
    instruction("wait", "Wait for the phone to restart.", "sign"),
    instruction("sign", "Sign in.", "ok"),
    ending("ok", "The phone works again."),
  ],
)

// The first flow has the title that the shared stretch would get.
pub const router = sample(
  [("Restart the router", "save"), ("No internet", "cable")],
  [
    instruction("save", "Save your work.", "restart"),
    instruction("cable", "Check the cable.", "restart"),
    instruction("restart", "Restart the router.", "wait"),
    instruction("wait", "Wait two minutes.", "join"),
    instruction("join", "Join the network again.", "ok"),
    ending("ok", "You are online."),
  ],
)

// Four steps, which are enough for an article. The first has the id `id`.
pub fn ending_from(
  id: Str,
  text: Str,
  warnings: List<Text>? = none,
  title: Str? = none,
) -> List<SampleStep> {
  [
    instruction(id, text, "{id}2", warnings, title),
    instruction("{id}2", "Wait a minute.", "{id}3"),
    instruction("{id}3", "Try again.", "{id}4"),
    ending("{id}4", "That should fix it."),
  ]
}
