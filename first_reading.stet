// Recognizes a guess that writes out the first reading, such as "S ali mare L esca LE", and so
// isn't an attempt at the phrase.

import ./letters { Reading, Span }
import ./puzzle { Puzzle }

// A solver who writes out the first reading is naming pictures, so "tavola" isn't "ola". That can
// only be told from a try at the phrase if the phrase doesn't look the same.
pub fn is_first_reading(puzzle: Puzzle, text: Reading) -> Bool {
  copies_print(puzzle, text) and not copies_print(puzzle, puzzle.phrase)
}

// Whether this run is one word of a first reading that has a word for each piece. So for
// "S ali re", the "salita" of "S salita re" is no attempt, though it would be alone.
pub fn names_a_picture(puzzle: Puzzle, guess: Reading, run: Span) -> Bool {
  word = guess.parts.find(run) else return false
  if not is_first_reading(puzzle, guess) { return false }
  for piece in 0..puzzle.kinds.size {
    if has_word_per_piece(puzzle, guess, word - piece) { return true }
  }

  false
}

// Whether the words from `first` on could be one for each piece, with the printed ones copied.
fn has_word_per_piece(puzzle: Puzzle, guess: Reading, first: Int) -> Bool {
  require first <= guess.parts.size

  for piece, span in puzzle.first_reading.parts {
    typed = guess.part(first + piece) else return false
    if puzzle.kinds[piece] is :printed and typed != puzzle.first_reading.at(span) { return false }
  }

  true
}

// Whether this text has all the printed pieces in order, as whole words.
fn copies_print(puzzle: Puzzle, text: Reading) -> Bool {
  var rest = text.parts[..]
  for piece, span in puzzle.first_reading.parts {
    if puzzle.kinds[piece] is :pictured { continue }
    found = rest.first_where(word => {
      text.letters[word.start..].starts_with(puzzle.first_reading.at(span))
        and text.is_break(word.start + span.size())
    })

    end = (found else return false).start + span.size()
    rest = rest[rest.partition_point(word => word.start < end)..]
  }

  true
}
