test "a file name keeps its title's vowel signs" {
  expect for_titles(["प्रिंटर चालू करें", "รีสตาร์ทเครื่อง"]) == ["प्रिंटर-चालू-करें.md", "รีสตาร์ทเครื่อง.md"]
}

test "no mark that shows on a letter is dropped from a file name, or splits its word" {
  for code in 0x300..0x20000 {
    mark = Char.of(u32(code)) else continue
    if not unicode.category(mark).label.starts_with("M") { continue }
    if unicode.is_default_ignorable(mark) { continue }
    name = slug("क{mark}क")
    expect not name.has('-') and unicode.nfd(name).char_count() >= 3
  }
}

test "what's left of an emoji isn't a word" {
  expect for_titles(["⚠\u{fe0f} Hot", "1\u{fe0f}\u{20e3} Open", "\u{301}"])
    == ["hot.md", "1-open.md", "article.md"]
}

test "given names are taken first, even one whose article isn't written" {
  given = GivenNames {
    of_article: Map.of_pairs([(Size(2), "reset.md")]),
    all: Set.of(["reset.md", "reset-3.md"]),
  }

  expect for_titles(["Reset", "RESET", "Wipe", "wipe"], given)
    == ["reset-2.md", "reset-4.md", "reset.md", "wipe.md"]
}
