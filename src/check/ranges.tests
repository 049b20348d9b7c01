const page = """
  # T

  1. <a id="step-1"></a>**Warning (steps 1 to 3):** Hot.\\
     A

  2. B

  3. C

     - **Yes:**

       **3a.** **Warning (steps 3a and 3b):** Wet.\\
       D

       **3b.** E *Go back to [step 1](#step-1).*

     - **No:**

       **3c.** F *Continue with [step 4](#step-4).*

  4. <a id="step-4"></a>G *Stop here.*

  """

test "a link may lead to a range's first step, and its last may be a question or lead anywhere" {
  expect check([paragraphs.parse(page)]) succeeds
}

const broken = "a range's steps don't follow one another"
const bypassed = "a link can lead past a warning"

table Slip        | from: Str   | to: Str                     | reason: Str {
  link_to_middle  | "2. B"      | `2. <a id="step-2"></a>B`   | bypassed
  link_to_last    | "** E"      | `** <a id="step-3b"></a>E`  | bypassed
  past_an_ending  | "2. B"      | "2. B *Stop here.*"         | broken
  past_a_link     | "D"         | "D *Go back to [T](t.md).*" | broken
  into_other_case | "3a and 3b" | "3a to 3c"                  | broken
}

test "a range that a reader could join partway is refused" {
  slip = each(Slip.all)
  expect check([paragraphs.parse(page.replace(slip.from, slip.to))]) fails BadRange {
    reason: slip.reason,
  }
}

test "a range can't go into a question's cases, or out of a case" {
  body = each(
    "1. **Warning (steps 1 to 1a):** Hot.\\\n   A\n\n   - **Yes:**\n\n     **1a.** B",
    "1. **Warning (steps 1 and 2):** Hot.\\\n   A\n\n   - **Yes:** B\n\n2. C",
    "1. A\n\n   - **Yes:**\n\n     **1a.** **Warning (steps 1a to 2):** Hot.\\\n     B\n\n2. C",
  )

  expect check([paragraphs.parse("# T\n\n{body}\n")]) fails BadRange { reason: broken }
}

test "a range has to end at a later step of its own article" {
  range = each("1 to 3", "1 to 1", "1 to B")
  expect check([
    paragraphs.parse("# T\n\n1. **Warning (steps {range}):** Hot.\\\n   A\n\n2. B\n"),
  ]) fails BadRange { reason: "a range doesn't end in its article" }
}

test "the parser isn't trusted to say which steps a range covers" {
  var other_warnings = paragraphs.parse(page), outside = paragraphs.parse(page)
  other_warnings.paragraphs[1].warnings = ["Cold."]
  expect check([other_warnings]) fails BadRange {
    reason: "a range's steps have different warnings",
  }

  outside.paragraphs[each(3, 7, 8)].scope = :covered
  expect check([outside]) fails BadRange {
    reason: "a step's warnings are left out, but it's in no range",
  }
}
