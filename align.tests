import ./samples { dragon, rebus_of, stairs }

fn right_in(puzzle: Puzzle, guess: Str) -> List<Size> {
  right_pieces(puzzle, Reading.of_words(guess))
}

test "a picture's word is right by itself, in any order and among other words" {
  expect right_in(stairs(), "ali") == [1]
  expect right_in(stairs(), "ESCA, poi forse ali?") == [1, 4]
  expect right_in(dragon(), each("tè", "te", "TE'")) == [5]
}

test "a stretch of either reading has the pieces inside it" {
  expect right_in(stairs(), "salire") == [1, 2]
  expect right_in(stairs(), "le scale") == [4]
  expect right_in(stairs(), "S ali re L amo LE") == [1, 2]
  expect right_in(stairs(), "sa lirel escale") == [1, 2, 4]
}

test "letters that happen to be inside another word aren't right" {
  expect right_in(stairs(), each("alibi", "regina", "pesca", "mare", "per Elisa")) == []
}

test "printed letters and parts of a picture's word solve nothing" {
  expect right_in(stairs(), each("", "S L LE", "al", "scale")) == []
}

test "a picture's word may be several words" {
  expect right_in(rebus_of("C ali CE di-vino", "Calice divino"), each("di vino", "divino")) == [3]
}

test "a word that's pictured twice is right in both places" {
  expect right_in(rebus_of("re MA re", "Remare"), "re") == [0, 2]
}

fn words_in(puzzle: Puzzle, guess: Str) -> List<Size> {
  nothing = List.filled(puzzle.phrase.parts.size, false)
  right_words(puzzle, Reading.of_words(guess), nothing, nothing)
}

test "a word of the phrase is right only if it's whole" {
  expect words_in(stairs(), "Scale, salire, scale") == [0, 2]
  expect words_in(stairs(), each("", "risalire", "sali re", "lescale")) == []
}

test "a word that's also printed on the picture needs its neighbor" {
  expect words_in(stairs(), each("le", "S ali re L amo LE", "le vette")) == []
  expect words_in(stairs(), "le scalette") == []
  expect words_in(stairs(), "scale le salire") == [0, 2]
  expect words_in(stairs(), "le vette o le scale") == [1, 2]
  expect words_in(stairs(), "salire le vette") == [0, 1]
  expect words_in(stairs(), "lavare le scale") == [1, 2]
}

test "an attempt at the whole rebus has the pieces that stand in their places" {
  expect right_in(stairs(), each("salite le scale", "salitelescale")) == [1, 4]
  expect right_in(stairs(), "salite le scuole") == [1]
  expect right_in(dragon(), each("drago volente", "dragovolnte", "drago vonente")) == [1, 5]
}

test "a longer word in a piece's place isn't that piece" {
  expect right_in(stairs(), each("S ali re L pesca LE", "ali re pesca")) == [1, 2]
  expect right_in(stairs(), each("S ali regina L esca LE", "S ali mare L esca LE")) == [1, 4]
  expect right_in(stairs(), "S alibi re L esca LE") == [2, 4]
  expect right_in(stairs(), "salire L pesca LE") == [1, 2]
  expect right_in(stairs(), each("sali regina le scale", "sali mare le scale")) == [1, 4]
}

test "printed letters may stand alone in an attempt if they do in the phrase" {
  expect right_in(rebus_of("IL pesce cane", "Il pescecane"), "il pesceluna") == [1]
  expect right_in(rebus_of("re mare", "Remare"), "domare") == [1]
}

test "printed letters that stand alone out of order don't make a first reading" {
  expect right_in(stairs(), "salite le scale, l'ho letto da S") == [1, 4]
}

test "a wrong word for a picture isn't right for having a printed letter inside it" {
  expect right_in(dragon(), "DR spillo V tavola N tè") == [5]
  expect right_in(dragon(), each("DR ago V Olanda N tè", "drago V Olanda N tè")) == [1, 5]
  expect right_in(dragon(), "drspillo V tavola ntè") == [5]
  expect right_in(dragon(), "DR ago V elefante N caffè") == [1]
}

test "two wrong words for pictures aren't right for having the right length together" {
  expect right_in(rebus_of("CA sera re", "Case rare"), each("CA blu tre", "cablu tre")) == []
}

type Division = Int where 0 <= it < 8

test "two words as long as two pictures have one only if it's a word, or they're as the phrase's" (
  in_phrase: Division,
  is_first: Bool,
  is_print_apart: Bool,
) {
  (reading, right, typed, edge) = if is_first {
    ("ABCD efg hilmn", "efghilmn", "efgzzzzz", 3)
  } else {
    ("ABCD hilmn efg", "hilmnefg", "zzzzzefg", 5)
  }

  in_guess = each(1..8)
  puzzle = rebus_of(reading, "abcd{right[..in_phrase]} {right[in_phrase..]}")
  guess = "abcd{if is_print_apart { " " } else { "" }}{typed[..in_guess]} {typed[in_guess..]}"
  expect right_in(puzzle, guess).has(if is_first { 1 } else { 2 })
    == (in_guess == edge or (in_guess == in_phrase and not is_print_apart))
}

test "a piece in its place counts for nothing if most of the guess is wrong" {
  expect right_in(dragon(), each("dolce mente", "lungo torrente")) == []
  expect right_in(stairs(), "sapere molto e male") == []
}

test "a long piece is judged as a short one is" {
  long = rebus_of("E precipitevolissimevolmente", "E precipitevolissimevol mente")
  expect right_in(long, each("", "ali", "E precipitevolissimevolmenti")) == []
  expect right_in(long, "precipitevolissimevolmente") == [1]
}

test "a longer word isn't the piece at either end of an attempt" {
  expect right_in(rebus_of("esca LE", "E scale"), "pesca le") == []
  expect right_in(rebus_of("S ali re", "Salire"), "S ali regina") == [1]
}

test "a piece that's out of step is in place if a word starts or ends with it" {
  expect right_in(stairs(), "S poi alite le scale") == [1, 4]
  expect right_in(stairs(), "sapore poi le scale") == [2, 4]
}

test "other words around an attempt don't cost it a piece" {
  opening = each("boh,", "forse", "sì,")
  expect right_in(stairs(), "{opening} salite le scale, no?") == [1, 4]
  expect right_in(stairs(), "sembra dire sapore le scale, no?") == [2, 4]
  expect right_in(rebus_of("S ali re", "Salire"), each("salite", "salite, no?")) == [1]
}

test "a word beside an attempt doesn't mend its printed letters, or make half of it right" {
  expect right_in(stairs(), "{each("salite le scala", "salitelescala")}, male") == []
  expect right_in(rebus_of("S ali re", "Salire"), "salite, {each("credo", "penso")}") == []
}

test "printed pieces beside an attempt don't make it a first reading" {
  expect right_in(rebus_of("CA sera re", "Case rare"), each("ca case rade", "case rade, ca")) == [1]
  expect right_in(rebus_of("E lega nte", "Elegante"), "ma è eleganti") == [1]
}

test "a picture's word in a full first reading isn't an attempt, though it would be alone" {
  climb = rebus_of("S ali re", "Salire")
  expect right_in(climb, each("salita", "S salita")) == [1]
  expect right_in(climb, each("S salita re", "è S salita re")) == [2]
}

test "each of two attempts has its own pieces" {
  expect right_in(stairs(), "salite le scale o sapore le scale") == [1, 2, 4]
}

test "words beside an attempt of another length neither earn nor cost it a piece" {
  expect right_in(dragon(), "drago {each("volantino", "volan")}, niente") == [1, 3]
  expect right_in(dragon(), "drago vola, {each("niente", "ovviamente")}") == [1, 3]
  expect right_in(dragon(), "drago volati, ovviamente") == [1]
  expect right_in(stairs(), "s salite le scuole") == [1]
  expect right_in(stairs(), "sai salite L scale") == [1]
  expect right_in(rebus_of("AB cd EF gh il mn", "abc defghilmn"), "xabcdx ab zefghilmn")
    == [3, 4, 5]
  expect right_in(stairs(), each("alite le scale", "forse alite le scale")) == [4]
  expect right_in(rebus_of("CA sera re", "Case rare"), "capo blu, serata") == []
  expect right_in(rebus_of("AB cd ef gh il mn", "ab cdefghilmn"), "ab zzzzzghilmn xcdef ghilx")
    == []
}

test "a word that brings a short attempt closer to the rebus is a part of it" {
  expect right_in(stairs(), "salite le scal") == [4]
  expect right_in(stairs(), "salite le scal, è") == [1, 4]
}

test "without the phrase's word lengths, a guess that could be naming pictures is taken so" {
  rowing = rebus_of("re MA re", "Remare")
  expect right_in(rowing, each("remae", "ma remate")) == [0]
  expect right_in(rowing, "ma remae") == []
  expect right_in(stairs(), "sal ite le scale") == [4]
}

test "an attempt needs every printed letter" {
  expect right_in(stairs(), "valite le scale") == [4]
  expect right_in(stairs(), each("salite te scale", "salite le scala")) == []
}

test "a picture's letters in the wrong place don't stop a guess from being an attempt" {
  expect right_in(stairs(), each("salite là le vette", "salite là le scala")) == [1]
  expect right_in(dragon(), each("dragoviva nera", "dragovite nera")) == [1]
}

test "an attempt needs half of all the letters in its pieces" {
  // Its pieces have 11 of the rebus's 13 letters, and 11 of its own 31.
  expect right_in(stairs(), "salite le scale {"z".repeat(18)}") == [1, 4]
  expect right_in(stairs(), "salite le scale {"z".repeat(19)}") == [4]
}

// Tries each run of whole words at each place in the rebus.
fn is_spelled_by_search(rebus_letters: [Char], piece: Span, guess: Reading) -> Bool {
  for index, first in guess.parts {
    for last in guess.parts[index..] {
      run = guess.letters[first.start..last.end]
      for at in 0..=piece.start {
        if at + run.size >= piece.end and rebus_letters[at..].starts_with(run) { return true }
      }
    }
  }

  false
}

// What a solver does with a letter as they copy out the rebus.
type Stroke = copy_it | copy_and_divide | change_it | skip_it
type Position = Int where 0 <= it < 16

test "a piece is spelled just when a search finds a stretch around it" (
  is_a: [Bool; 16],
  slips: List<(Position, Stroke)>,
) {
  var strokes = [Stroke.copy_it; 16]
  for (at, stroke) in slips.first_items(6) { strokes[at] = stroke }

  rebus_letters = is_a.map(yes => if yes { Char('a') } else { Char('b') })
  var typed = ""
  for at, letter in rebus_letters {
    match strokes[at] {
      :copy_it => typed.push_char(letter)
      :copy_and_divide => typed.add("{letter} ")
      :change_it => typed.add(if is_a[at] { "b" } else { "a" })
      :skip_it => {}
    }
  }

  guess = Reading.of_words(typed)
  for end in 1..=rebus_letters.size {
    for start in 0..end {
      piece = Span { start, end }
      expect is_spelled(rebus_letters, piece, guess)
        == is_spelled_by_search(rebus_letters, piece, guess)
    }
  }
}
