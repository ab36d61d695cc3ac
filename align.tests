import ./samples { dragon, rebus_of, stairs }

pub fn right_in(puzzle: Puzzle, guess: Str) -> List<Size> {
  right_pieces(puzzle, Reading.of_words(guess))
}

test "a picture's word is right by itself, in any order and among other words" {
  expect right_in(stairs(), "ali") == [1]
  expect right_in(stairs(), "ESCA, poi forse ali?") == [1, 4]
  expect right_in(dragon(), each("tè", "te", "TE'")) == [5]
}

test "a stretch of either reading has the pieces inside it" {
  expect right_in(stairs(), "salire") == [1, 2]
  expect right_in(stairs(), "le scale") == [4]
  expect right_in(stairs(), "S ali re L amo LE") == [1, 2]
  expect right_in(stairs(), "sa lirel escale") == [1, 2, 4]
}

test "letters that happen to be inside another word aren't right" {
  expect right_in(stairs(), each("alibi", "regina", "pesca", "mare", "per Elisa")) == []
}

test "printed letters and parts of a picture's word solve nothing" {
  expect right_in(stairs(), each("", "S L LE", "al", "scale")) == []
}

test "a picture's word may be several words" {
  expect right_in(rebus_of("C ali CE di-vino", "Calice divino"), each("di vino", "divino")) == [3]
}

test "a word that's pictured twice is right in both places" {
  expect right_in(rebus_of("re MA re", "Remare"), "re") == [0, 2]
}

fn words_in(puzzle: Puzzle, guess: Str) -> List<Size> {
  nothing = List.filled(puzzle.phrase.parts.size, false)
  right_words(puzzle, Reading.of_words(guess), nothing, nothing)
}

test "a word of the phrase is right only if it's whole" {
  expect words_in(stairs(), "Scale, salire, scale") == [0, 2]
  expect words_in(stairs(), each("", "risalire", "sali re", "lescale")) == []
}

test "a word that's also printed on the picture needs its neighbor" {
  expect words_in(stairs(), each("le", "S ali re L amo LE", "le vette")) == []
  expect words_in(stairs(), "le scalette") == []
  expect words_in(stairs(), "scale le salire") == [0, 2]
  expect words_in(stairs(), "le vette o le scale") == [1, 2]
  expect words_in(stairs(), "salire le vette") == [0, 1]
  expect words_in(stairs(), "lavare le scale") == [1, 2]
}

// Tries each run of whole words at each place in the rebus.
fn is_spelled_by_search(rebus_letters: [Char], piece: Span, guess: Reading) -> Bool {
  for index, first in guess.parts {
    for last in guess.parts[index..] {
      run = guess.letters[first.start..last.end]
      for at in 0..=piece.start {
        if at + run.size >= piece.end and rebus_letters[at..].starts_with(run) { return true }
      }
    }
  }

  false
}

// What a solver does with a letter as they copy out the rebus.
type Stroke = copy_it | copy_and_divide | change_it | skip_it
type Position = Int where 0 <= it < 16

test "a piece is spelled just when a search finds a stretch around it" (
  is_a: [Bool; 16],
  slips: List<(Position, Stroke)>,
) {
  var strokes = [Stroke.copy_it; 16]
  for (at, stroke) in slips.first_items(6) { strokes[at] = stroke }

  rebus_letters = is_a.map(yes => if yes { Char('a') } else { Char('b') })
  var typed = ""
  for at, letter in rebus_letters {
    match strokes[at] {
      :copy_it => typed.push_char(letter)
      :copy_and_divide => typed.add("{letter} ")
      :change_it => typed.add(if is_a[at] { "b" } else { "a" })
      :skip_it => {}
    }
  }

  guess = Reading.of_words(typed)
  for end in 1..=rebus_letters.size {
    for start in 0..end {
      piece = Span { start, end }
      expect is_spelled(rebus_letters, piece, guess)
        == is_spelled_by_search(rebus_letters, piece, guess)
    }
  }
}
