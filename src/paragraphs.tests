import unicode
import ./markdown

test "every part of a paragraph is read" {
  page = "# A \\# B\n\n1. <a id=\"step-1\"></a>**Warning:** Hot.\\\n   Lit?\n\n   - **No:**\n\n"
    + "     **1a.** Wait. *Go back to [step 1](#step-1).*\n\n   - **Yes:** Done. *Stop here.*\n"
  link = Link { caption: "step 1", file: "", anchor: "step-1" }
  expect parse(page) == Document {
    title: "A # B",
    paragraphs: [
      Paragraph { depth: 0, label: "1", anchor: "step-1", warnings: ["Hot."], text: "Lit?" },
      Paragraph { depth: 1, answer: "No" },
      Paragraph { depth: 1, label: "1a", text: "Wait.", direction: :follow(link) },
      Paragraph { depth: 1, answer: "Yes", text: "Done.", direction: :stop },
    ],
  }
}

test "what a renderer would show differently is refused" {
  body = each(
    "2. A",
    "1. A\n\n3. B",
    "1. A\n\n  - **No:** B",
    "1. A\n\n     - **No:** B",
    "1. A\n\n     **1a.** B",
    "1. **Warning:** Hot.\n\n2. A",
    "1. A *b*",
    "1. - A",
    "1. 2) A",
    "1. A &amp; B",
    "1. A *Continue with [T]().*",
    "1. A *Continue with [T](a b.md).*",
    "1. A *Continue with [T](a(b.md).*",
    "1. A *Continue with [T](a%20b.md).*",
    "1. A *Continue with [T](tel:a.md).*",
  )

  expect parse("# T\n\n{body}\n") fails scan.ParseError { .. }
}

test "a label or an anchor can only be the next in line" {
  body = each(
    "1. A\n\n   - **No:**\n\n     **1b.** B",
    "1. A\n\n   - **No:**\n\n     **2a.** B",
    "1. A\n\n   - **No:**\n\n     **1a.** B\n\n     **1a.** C",
    "1. A\n\n   - **No:**\n\n     **Erase it.** B",
    "1. A\n\n   - **No:** <a id=\"step-\"></a>B",
    `1. <a id="step-2"></a>A`,
    `1. <a id="erase-it"></a>A`,
  )

  expect parse("# T\n\n{body}\n") fails scan.ParseError { .. }
}

expect ["", "a", "z", "az", "zz"].map(letters => letters_after(letters))
  == ["a", "b", "aa", "ba", "aaa"]

const awkward: List<Text> = [
  "\\", "*", " ", "\n", "<br>", "&", "1", ".", ")", "-", ">", ":", "#", "]", "_", "é", "a", "\t",
]

test "any text reads back as it was" (picks: List<u8>, tail: Text) {
  text = unicode.trim(picks.map(pick => awkward[Int(pick) % awkward.size]).join("") + tail)
  if text.is_empty() { return }
  escaped = markdown.escape(text)
  page = "# {escaped}\n\n1. **Warning:** {escaped}\\\n   {escaped}\n\n"
    + "   - **{escaped}:** {escaped} *Continue with [{escaped}](a.md).*\n"
  link = Link { caption: text, file: "a.md", anchor: none }
  expect parse(page) == Document {
    title: text,
    paragraphs: [
      Paragraph { depth: 0, label: "1", warnings: [text], text },
      Paragraph { depth: 1, answer: text, text, direction: :follow(link) },
    ],
  }
}
