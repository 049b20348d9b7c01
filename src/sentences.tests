test "a title is the first sentence, and isn't two of them or a scrap of one" {
  expect title_from("Is the light on? If it is, hold Reset.") == "Is the light on?"
  expect title_from("1. Open the lid.") == "1. Open the lid"
  expect title_from("Pry it open, e.g. with a coin.") == "Pry it open, e.g. with a coin"
}

// Each is one sentence. A title leaves off its last period.
table Sentence | text: Str                      | title: Str {
  statement    | "Open the lid."                | "Open the lid"
  question     | "Is it on?"                    | "Is it on?"
  exclamation  | "Stop!"                        | "Stop!"
  trailing_off | "Choose Save As..."            | "Choose Save As"
  quoted       | `Click "Save."`                | `Click "Save."`
  bracketed    | "Wait (how long?)"             | "Wait (how long?)"
  numbered     | "2. Open the lid."             | "2. Open the lid"
  counted      | "30 seconds is enough."        | "30 seconds is enough"
  abbreviated  | "Wait approx. ten minutes."    | "Wait approx. ten minutes"
  version      | "Install version 2.1."         | "Install version 2.1"
  address      | "Open a.example/Help?Id=3."    | "Open a.example/Help?Id=3"
  button       | "Click ? in the corner."       | "Click ? in the corner"
  brand        | "macOS will restart."          | "macOS will restart"
  french       | "Est-il allumé ?"              | "Est-il allumé ?"
  hindi        | "इसे बंद करें।"                    | "इसे बंद करें।"
  japanese     | "「続けますか？」を押します。" | "「続けますか？」を押します。"
}

test "whatever sentence comes next, the first is the title" {
  first = each(Sentence.all)
  expect title_from(first.text) == first.title
  for second in Sentence.all {
    for gap in [" ", "  ", "\t", "\u{a0}", "\n"] {
      expect title_from("{first.text}{gap}{second.text}") == first.title
    }
  }
}

test "a title comes from the first line that isn't blank" {
  blank = each("\u{200b}", "\u{2060} \u{ad}", "\u{3164}", "\u{200b}\n\n\u{200e}")
  expect title_from("{blank}\nUpdate the app. It's free.\nWait.") == "Update the app"
}

test "a title keeps its period if it would otherwise be blank" {
  expect title_from("\u{200b}.") == "\u{200b}."
  expect title_from("\u{200b}\n\u{200b} ...\nWait.") == "\u{200b} ..."
  expect title_from("\u{3164}. Wait.") == "\u{3164}."  // This letter is invisible.
}

expect title_from("電源を切ります。次に抜きます。") == "電源を切ります。"
