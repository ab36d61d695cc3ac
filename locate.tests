fn text_at(guess: Reading, run: Span) -> Text {
  guess.excerpt(run).part_list().map(word => Text.from_chars(word)).join(" ")
}

fn plain_in(phrase: Str, text: Str) -> List<Text> {
  guess = Reading.of_words(text)
  plain_attempts(Reading.of_words(phrase), guess).map(run => text_at(guess, run))
}

test "a plain attempt has the phrase's word lengths, with or without its spaces" {
  expect plain_in("Case rare", "forse case rade, credo") == ["case rade"]
  expect plain_in("Case rare", "forse caserade, credo") == ["caserade"]
  expect plain_in("Case rare", each("", "case", "cas erade", "case ra de", "case radere")) == []
}

test "among other words, it needs most of its letters in their places" {
  expect plain_in("Case rare", "cane nudo") == ["cane nudo"]
  expect plain_in("Case rare", "cane nero, credo") == []
  expect plain_in("Case rare", "cane rado, ovviamente") == ["cane rado"]
  expect plain_in("Case rare", "casse rare, dire") == []
}

test "two attempts share no word, which goes to the better or else the first" {
  expect plain_in("Case rare", "cara case rade, care") == ["case rade"]
  expect plain_in("Case rare", "cane care rade") == ["cane care"]
  expect plain_in("Case rare", "case rade o case dare") == ["case rade", "case dare"]
}

fn closest_in(phrase: Str, text: Str) -> Text {
  guess = Reading.of_words(text)
  text_at(guess, closest_words(Reading.of_words(phrase).letters, guess))
}

test closest_in {
  "Elegante sarto", "è eleganti sartini, credo" => "eleganti sartini"
  "Drago volante", "drago vola, niente"         => "drago vola"
  "Case rare", "case rarr o case rarx"          => "case rarr"
  "Case rare", ""                               => ""
}

// The usual edit distance, by a full table. An edit costs 100, or 101 if it adds or removes a
// letter.
fn cost_between(from: [Char], to: [Char]) -> Int {
  var costs = List.filled_by(from.size + 1, i => List.filled_by(to.size + 1, j => 101 * (i + j)))
  for i, typed in from {
    for j, wanted in to {
      paired = costs[i][j] + if typed == wanted { 0 } else { 100 }
      costs[i + 1][j + 1] = min(paired, min(costs[i][j + 1], costs[i + 1][j]) + 101)
    }
  }

  costs[from.size][to.size]
}

table Stroke | typed: Str {
  a          | "a"
  b          | "b"
  space      | " "
}

fn reading_of(strokes: [Stroke]) -> Reading {
  Reading.of_words(strokes.map(stroke => Text(stroke.typed)).join(""))
}

test "the closest words are those that a search of every run finds" (
  phrase: [Stroke; 9],
  typed: [Stroke; 18],
) {
  rebus_letters = reading_of(phrase).letters
  guess = reading_of(typed)
  var runs: List<Span> = [Span { start: 0, end: 0 }]
  for index, first in guess.parts {
    for last in guess.parts[index..] { runs.push(Span { start: first.start, end: last.end }) }
  }

  expect closest_words(rebus_letters, guess)
    == runs.min_by(run => cost_between(guess.at(run), rebus_letters))
}
