// Lines a guess up with a rebus, to see what the solver has. It remembers nothing.

import ./attempt
import ./letters { Reading, Span }
import ./positions { is_rising }
import ./puzzle { Puzzle }

// Returns the pictured pieces that a guess has right, in order.
pub fn right_pieces(puzzle: Puzzle, guess: Reading) -> List<Size> {
  claim is_rising(result)
  claim every piece in result { piece < puzzle.first_reading.parts.size }
  claim every piece in result {
    puzzle.kinds[piece] is :pictured
      and guess.has_in_a_row(puzzle.first_reading.at(puzzle.first_reading.parts[piece]))
  }

  claim every piece, span in puzzle.first_reading.parts {
    if puzzle.kinds[piece] is :pictured and guess.spells(puzzle.first_reading.at(span)) {
      result.has(piece)
    }
  }

  in_place = attempt.pieces_in_place(puzzle, guess)
  var right = List<Size>()
  for index, piece in puzzle.first_reading.parts {
    if puzzle.kinds[index] is :printed { continue }
    if in_place.has(index) or is_spelled(puzzle.first_reading.letters, piece, guess) {
      right.push(index)
    }
  }

  right
}

// Whether some whole words of the guess spell a stretch of the rebus that takes in this piece. So
// in "S ali re", both "ali" and "salire" have the wings, but "alibi" doesn't.
fn is_spelled(rebus_letters: [Char], piece: Span, guess: Reading) -> Bool {
  require piece.end <= rebus_letters.size
  claim if guess.spells(rebus_letters[piece.start..piece.end]) { result }
  claim if result { guess.has_in_a_row(rebus_letters[piece.start..piece.end]) }

  wanted = rebus_letters[piece.start..piece.end]
  for index, word in guess.parts {
    // No earlier word begins the piece's own word, or the search would have stopped there.
    invariant every seen in 0..index { not guess.spells_from(seen, wanted) }

    for start in word.start..word.end {
      // If this one does, the search stops at its first letter.
      invariant start == word.start or not guess.spells_from(index, wanted)

      if not guess.letters[start..].starts_with(wanted) { continue }
      end = start + piece.size()
      last_word = guess.parts[index..].first_where(later => later.end >= end) else continue
      before = guess.letters[word.start..start]
      after = guess.letters[end..last_word.end]
      if rebus_letters[..piece.start].ends_with(before)
          and rebus_letters[piece.end..].starts_with(after) {
        return true
      }
    }
  }

  false
}

// Returns the words of the phrase that a guess has, in order. For each word, `found` and `helped`
// say whether it was found before this guess, and whether it was shown or had a hint.
pub fn right_words(puzzle: Puzzle, guess: Reading, found: [Bool], helped: [Bool]) -> List<Size> {
  require found.size == puzzle.phrase.parts.size, helped.size == found.size
  claim is_rising(result)
  claim every word in 0..puzzle.phrase.parts.size {
    result.has(word) == has_word(puzzle, guess, found, helped, word)
  }

  claim every word in result {
    word < puzzle.phrase.parts.size and guess.has_part(puzzle.phrase.at(puzzle.phrase.parts[word]))
  }

  var right = List<Size>()
  for index, word in puzzle.phrase.parts {
    invariant every seen in 0..index {
      if has_word(puzzle, guess, found, helped, seen) { right.has(seen) }
    }

    // Copying the LE from a picture shouldn't tell anyone that the phrase has the word "le".
    needs_context =
      is_printed(puzzle, puzzle.phrase.at(word)) and not has_lead(found, helped, index)
    for position, typed in guess.parts {
      if guess.at(typed) != puzzle.phrase.at(word) { continue }
      if not needs_context or shares_a_neighbor(puzzle.phrase, index, guess, position) {
        // This is the position that `has_word` asks for. The proof is slow without it.
        prove are_same(puzzle.phrase, index, guess, position)
          and has_word(puzzle, guess, found, helped, index)
        right.push(index)
        break
      }
    }
  }

  right
}

// Whether the guess has this word of the phrase whole, with a right word beside it if it could have
// been copied from the picture, and neither help nor a found word led to it.
pub spec fn has_word(
  puzzle: Puzzle,
  guess: Reading,
  found: [Bool],
  helped: [Bool],
  word: Int,
) -> Bool {
  phrase = puzzle.phrase
  wanted = phrase.at(phrase.parts[word])
  is_on_show = any piece, span in puzzle.first_reading.parts {
    puzzle.kinds[piece] is :printed
      and (puzzle.first_reading.at(span) == wanted or puzzle.piece_words[piece].has_part(wanted))
  }

  was_led = helped.get(word) == true or found.get(word - 1) == true or found.get(word + 1) == true
  any position in 0..guess.parts.size {
    are_same(phrase, word, guess, position)
      and (not is_on_show
        or was_led
        or are_same(phrase, word - 1, guess, position - 1)
        or are_same(phrase, word + 1, guess, position + 1))
  }
}

spec fn are_same(phrase: Reading, word: Int, guess: Reading, position: Int) -> Bool {
  0 <= word < phrase.parts.size
    and 0 <= position < guess.parts.size
    and phrase.at(phrase.parts[word]) == guess.at(guess.parts[position])
}

fn is_printed(puzzle: Puzzle, word: [Char]) -> Bool {
  for index, piece in puzzle.first_reading.parts {
    if puzzle.kinds[index] is :pictured { continue }
    if puzzle.first_reading.at(piece) == word or puzzle.piece_words[index].has_part(word) {
      return true
    }
  }

  false
}

// Whether the solver had more than the print to lead them to this word.
fn has_lead(found: [Bool], helped: [Bool], word: Size) -> Bool {
  require word < helped.size, helped.size == found.size

  helped[word] or (word > 0 and found[word - 1]) or (word + 1 < found.size and found[word + 1])
}

fn shares_a_neighbor(phrase: Reading, index: Size, guess: Reading, position: Size) -> Bool {
  claim result
    == (are_same(phrase, index - 1, guess, position - 1)
      or are_same(phrase, index + 1, guess, position + 1))

  [-1, 1].any(side => {
    phrase.part(index + side) is some(word)
      and guess.part(position + side) is some(typed)
      and typed == word
  })
}
