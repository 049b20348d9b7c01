test "a title is the first sentence, and isn't two of them or a scrap of one" {
  expect title_from("Is the light on? If it is, hold Reset.") == "Is the light on?"
  expect title_from("1. Open the lid.") == "1. Open the lid"
  expect title_from("Pry it open, e.g. with a coin.") == "Pry it open, e.g. with a coin"
}
