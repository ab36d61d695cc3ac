fn text_at(guess: Reading, run: Span) -> Text {
  guess.excerpt(run).part_list().map(word => Text.from_chars(word)).join(" ")
}

fn plain_in(phrase: Str, text: Str) -> List<Text> {
  guess = Reading.of_words(text)
  plain_attempts(Reading.of_words(phrase), guess).map(run => text_at(guess, run))
}

test "a plain attempt has the phrase's word lengths, with or without its spaces" {
  expect plain_in("Case rare", "forse case rade, credo") == ["case rade"]
  expect plain_in("Case rare", "forse caserade, credo") == ["caserade"]
  expect plain_in("Case rare", each("", "case", "cas erade", "case ra de", "case radere")) == []
}

test "among other words, it needs half its letters in their places" {
  expect plain_in("Case rare", "cane nudo") == ["cane nudo"]
  expect plain_in("Case rare", "cane nudo, credo") == []
  expect plain_in("Case rare", "cane nero, credo") == ["cane nero"]
}

test "two attempts share no word, which goes to the better or else the first" {
  expect plain_in("Case rare", "cara case rade, care") == ["case rade"]
  expect plain_in("Case rare", "cane care rade") == ["cane care"]
  expect plain_in("Case rare", "case rade o case dare") == ["case rade", "case dare"]
}
