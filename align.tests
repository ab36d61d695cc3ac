import ./samples { dragon, rebus_of, stairs }

fn right_in(puzzle: Puzzle, guess: Str) -> List<Size> {
  right_pieces(puzzle, Reading.of_words(guess))
}

test "a picture's word is right by itself, in any order and among other words" {
  expect right_in(stairs(), "ali") == [1]
  expect right_in(stairs(), "ESCA, poi forse ali?") == [1, 4]
  expect right_in(dragon(), each("tè", "te", "TE'")) == [5]
}

test "a stretch of either reading has the pieces inside it" {
  expect right_in(stairs(), "salire") == [1, 2]
  expect right_in(stairs(), "le scale") == [4]
  expect right_in(stairs(), "S ali re L amo LE") == [1, 2]
  expect right_in(stairs(), "sa lirel escale") == [1, 2, 4]
}

test "letters that happen to be inside another word aren't right" {
  expect right_in(stairs(), each("alibi", "regina", "pesca", "mare", "per Elisa")) == []
}

test "printed letters and parts of a picture's word solve nothing" {
  expect right_in(stairs(), each("", "S L LE", "al", "scale")) == []
}

test "a picture's word may be several words" {
  expect right_in(rebus_of("C ali CE di-vino", "Calice divino"), each("di vino", "divino")) == [3]
}

test "a word that's pictured twice is right in both places" {
  expect right_in(rebus_of("re MA re", "Remare"), "re") == [0, 2]
}

fn words_in(puzzle: Puzzle, guess: Str) -> List<Size> {
  right_words(puzzle, Reading.of_words(guess))
}

test "a word of the phrase is right only if it's whole" {
  expect words_in(stairs(), "Scale, salire, scale") == [0, 2]
  expect words_in(stairs(), each("", "risalire", "sali re", "lescale")) == []
}

test "a word that's also printed on the picture needs its neighbor" {
  expect words_in(stairs(), each("le", "S ali re L amo LE", "le vette")) == []
  expect words_in(stairs(), "le scalette") == []
  expect words_in(stairs(), "scale le salire") == [0, 2]
  expect words_in(stairs(), "le vette o le scale") == [1, 2]
  expect words_in(stairs(), "salire le vette") == [0, 1]
  expect words_in(stairs(), "lavare le scale") == [1, 2]
}

test "an attempt at the whole rebus has the pieces that stand in their places" {
  expect right_in(stairs(), each("salite le scale", "salitelescale")) == [1, 4]
  expect right_in(stairs(), "salite le scuole") == [1]
  expect right_in(dragon(), each("drago volente", "dragovolnte", "drago vonente")) == [1, 5]
}

test "a longer word in a piece's place isn't that piece" {
  expect right_in(stairs(), each("S ali re L pesca LE", "ali re pesca")) == [1, 2]
  expect right_in(stairs(), each("S ali regina L esca LE", "S ali mare L esca LE")) == [1, 4]
  expect right_in(stairs(), "S alibi re L esca LE") == [2, 4]
}

test "a piece in its place counts for nothing if most of the guess is wrong" {
  expect right_in(dragon(), each("dolce mente", "lungo torrente")) == []
  expect right_in(stairs(), "sapere molto e male") == []
}

test "a long piece is judged as a short one is" {
  long = rebus_of("E precipitevolissimevolmente", "E precipitevolissimevolmente")
  expect right_in(long, each("", "ali", "E precipitevolissimevolmenti")) == []
  expect right_in(long, "precipitevolissimevolmente") == [1]
}
