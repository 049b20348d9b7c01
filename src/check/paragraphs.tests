import unicode
import ../write/markdown

test "every part of a paragraph is read" {
  page = "# A \\# B\n\n1. <a id=\"step-1\"></a>**Warning:** Hot.\\\n   Lit?\n\n   - **No:**\n\n"
    + "     **1a.** Wait. *Go back to [step 1](#step-1).*\n\n   - **Yes:** Done. *Stop here.*\n"
  link = Link { caption: "step 1", file: "", anchor: "step-1" }
  expect parse(page) == Document {
    title: "A # B",
    paragraphs: [
      Paragraph { depth: 0, label: "1", anchor: "step-1", warnings: ["Hot."], text: "Lit?" },
      Paragraph { depth: 1, answer: "No" },
      Paragraph { depth: 1, label: "1a", text: "Wait.", direction: :follow(link) },
      Paragraph { depth: 1, answer: "Yes", text: "Done.", direction: :stop },
    ],
  }
}

test "what a renderer would show differently is refused" {
  body = each(
    "2. A",
    "1. A\n\n3. B",
    "1. A\n\n  - **No:** B",
    "1. A\n\n     - **No:** B",
    "1. A\n\n     **1a.** B",
    "1. **Warning:** Hot.\n\n2. A",
    "1. A *b*",
    "1. - A",
    "1. 2) A",
    "1. A &amp; B",
    "1. A *Continue with [T]().*",
    "1. A *Continue with [T](a b.md).*",
    "1. A *Continue with [T](a(b.md).*",
    "1. A *Continue with [T](a%20b.md).*",
    "1. A *Continue with [T](tel:a.md).*",
  )

  expect parse("# T\n\n{body}\n") fails scan.ParseError { .. }
}

test "a label or an anchor can only be the next in line" {
  body = each(
    "1. A\n\n   - **No:**\n\n     **1b.** B",
    "1. A\n\n   - **No:**\n\n     **2a.** B",
    "1. A\n\n   - **No:**\n\n     **1a.** B\n\n     **1a.** C",
    "1. A\n\n   - **No:**\n\n     **Erase it.** B",
    "1. A\n\n   - **No:** <a id=\"step-\"></a>B",
    `1. <a id="step-2"></a>A`,
    `1. <a id="erase-it"></a>A`,
  )

  expect parse("# T\n\n{body}\n") fails scan.ParseError { .. }
}

expect ["", "a", "z", "az", "zz"].map(letters => letters_after(letters))
  == ["a", "b", "aa", "ba", "aaa"]

expect ["1", "9", "1a", "10z"].map(label => label_after(label)) == ["2", "10", "1b", "10aa"]

test "a range's warnings are those of each step that it names, and of no other" {
  page = """
    # T

    1. **Warning (steps 1 to 3):** Hot.\\
       **Warning (steps 1 to 3):** Wet.\\
       A

    2. B

    3. C

       - **No:**

         **3a.** **Warning (steps 3a and 3b):** Sharp.\\
         D

         **3b.** E

         **3c.** F *Stop here.*

    """

  expect parse(page).paragraphs.map(paragraph => (paragraph.warnings.join(" "), paragraph.scope))
    == [
      ("Hot. Wet.", :through("3")),
      ("Hot. Wet.", :covered),
      ("Hot. Wet.", :covered),
      ("", :this_step),
      ("Sharp.", :through("3b")),
      ("Sharp.", :covered),
      ("", :this_step),
    ]
}

test "a range that could be misread is refused" {
  page = "# T\n\n1. **Warning (steps 1 to 3):** Hot.\\\n   A\n\n2. B\n\n3. C\n"
  expect parse(page) succeeds
  (from, to) = each(
    ("1 to 3", "2 to 3"),
    ("1 to 3", "1 and 3"),
    ("1 to 3", "1 to 2"),
    ("1 to 3", "1 to "),
    ("1 to 3", "1"),
    ("A", "**Warning:** Wet.\\\n   A"),
    ("A", "**Warning (steps 1 and 2):** Wet.\\\n   A"),
    ("C", "**Warning:** Wet.\\\n   C"),
  )

  expect parse(page.replace(from, to)) fails scan.ParseError { .. }
}

test "a warning is refused unless a reader can see where it ends" {
  expect parse("# T\n\n1. **Warning: Hot.<br>Wet.**\\\n   A\n").paragraphs[0].warnings
    == ["Hot.\nWet."]

  warning = each(
    "**Warning:** Hot.<br>Wet.",
    "**Warning (steps 1 and 2):** Hot.<br>Wet.",
    "**Warning: Hot.**<br>Wet.",
    "**Warning: Hot.<br>Wet.",
    "**Warning: Hot.<br>Wet. **",
    "**Warning: Hot.**",
  )

  expect parse("# T\n\n1. {warning}\\\n   A\n\n2. B\n") fails scan.ParseError { .. }
}

const awkward: List<Text> = [
  "\\", "*", " ", "\n", "<br>", "&", "1", ".", ")", "-", ">", ":", "#", "]", "_", "é", "a", "\t",
]

test "any text reads back as it was" (picks: List<u8>, tail: Text) {
  text = unicode.trim(picks.map(pick => awkward[Int(pick) % awkward.size]).join("") + tail)
  if text.is_empty() { return }
  escaped = markdown.escape(text)
  warning = if text.has('\n') { "**Warning: {escaped}**" } else { "**Warning:** {escaped}" }
  page = "# {escaped}\n\n1. {warning}\\\n   {escaped}\n\n"
    + "   - **{escaped}:** {escaped} *Continue with [{escaped}](a.md).*\n"
  link = Link { caption: text, file: "a.md", anchor: none }
  expect parse(page) == Document {
    title: text,
    paragraphs: [
      Paragraph { depth: 0, label: "1", warnings: [text], text },
      Paragraph { depth: 1, answer: text, text, direction: :follow(link) },
    ],
  }
}
