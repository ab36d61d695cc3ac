// Lines a guess up with a rebus, to see what the solver has. It remembers nothing.

import ./letters { Reading, Span }
import ./puzzle { Puzzle }

// Returns the pictured pieces that a guess has right, in order.
pub fn right_pieces(puzzle: Puzzle, guess: Reading) -> List<Size> {
  var right = List<Size>()
  for index, piece in puzzle.first.parts {
    if puzzle.kinds[index] is :pictured and is_spelled(puzzle.first.letters, piece, guess) {
      right.push(index)
    }
  }

  right
}

// Whether some whole words of the guess spell a stretch of the rebus that takes in this piece. So
// in "S ali re", both "ali" and "salire" have the wings, but "alibi" doesn't.
fn is_spelled(rebus: [Char], piece: Span, guess: Reading) -> Bool {
  require piece.end <= rebus.size

  for index, word in guess.parts {
    for start in word.start..word.end {
      if not guess.letters[start..].starts_with(rebus[piece.start..piece.end]) { continue }
      end = start + piece.size()
      last_word = guess.parts[index..].first_where(later => later.end >= end) else continue
      before = guess.letters[word.start..start]
      after = guess.letters[end..last_word.end]
      if rebus[..piece.start].ends_with(before) and rebus[piece.end..].starts_with(after) {
        return true
      }
    }
  }

  false
}
