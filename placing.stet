// Finds the pieces of a rebus among a solver's words. That only says where their letters are, and
// not whether the solver meant them.

import ./letters { Reading, Span }
import ./puzzle { PieceKind, Puzzle }

// A piece, and where its letters are in the rebus and in the words that were searched.
pub data Placement { piece: Size, in_rebus: Span, in_words: Span }

pub spec fn Placement.is_true_of(self, first_reading: Reading, typed: [Char]) -> Bool {
  @piece < first_reading.parts.size
    and @in_words.end <= typed.size
    and typed[@in_words.start..@in_words.end] == first_reading.at(first_reading.parts[@piece])
}

// Some words in a row from a guess, and the pieces that were found in them, in order.
pub data PlacedWords { words: Reading, placements: List<Placement> }

pub fn PlacedWords.new(puzzle: Puzzle, take words: Reading) -> PlacedWords {
  placements = place(puzzle, words)
  PlacedWords { words, placements }
}

pub spec fn PlacedWords.is_true_of(self, first_reading: Reading) -> Bool {
  every placement in @placements { placement.is_true_of(first_reading, @words.letters) }
}

// Whether the placements are true, and the guess has every row of letters that these words have.
pub spec fn PlacedWords.is_from(self, puzzle: Puzzle, guess: Reading) -> Bool {
  @is_true_of(puzzle.first_reading) and every wanted: [Char] {
    if @words.has_in_a_row(wanted) { guess.has_in_a_row(wanted) }
  }
}

pub spec fn has_letters_of(first_reading: Reading, piece: Size, text: Reading) -> Bool {
  piece < first_reading.parts.size
    and text.has_in_a_row(first_reading.at(first_reading.parts[piece]))
}

// Whether every printed piece was found.
pub fn has_print(puzzle: Puzzle, placements: [Placement]) -> Bool {
  for piece, kind in puzzle.kinds {
    if kind is :printed and not placements.any(placement => placement.piece == piece) {
      return false
    }
  }

  true
}

// How good some placements are. Printed pieces count before all else, since an attempt needs them.
data Score { printed: Int, worth: Int }

Score is Ordered

inline fn Score.plus(self, kind: PieceKind, worth: Int) -> Score {
  Score { printed: @printed + if kind is :printed { 1 } else { 0 }, worth: @worth + worth }
}

// Finds whole pieces in the words, in order and without overlap, so that they score the most.
pub fn place(puzzle: Puzzle, words: Reading) -> List<Placement> {
  claim every placement in result { placement.is_true_of(puzzle.first_reading, words.letters) }

  first_reading = puzzle.first_reading
  size = words.letters.size

  // best[piece][at] is the most that the pieces from `piece` on score in the letters from `at` on.
  var best =
    List.filled(first_reading.parts.size + 1, List.filled(size + 1, Score { printed: 0, worth: 0 }))
  for piece, span in reverse first_reading.parts {
    invariant is_bounded(best, size)

    for at in reverse 0..size {
      best[piece][at] = max(best[piece + 1][at], best[piece][at + 1])
      if worth_at(first_reading, span, words, at) is some(worth) {
        score = best[piece + 1][at + span.size()].plus(puzzle.kinds[piece], worth)
        best[piece][at] = max(best[piece][at], score)
      }
    }
  }

  var placements = List<Placement>(), piece = 0, at = 0
  while piece < first_reading.parts.size and at < size {
    span = first_reading.parts[piece]
    end = at + span.size()
    if worth_at(first_reading, span, words, at) is some(worth)
        and best[piece][at] == best[piece + 1][end].plus(puzzle.kinds[piece], worth) {
      placements.push(Placement { piece, in_rebus: span, in_words: Span { start: at, end } })
      (piece, at) = (piece + 1, end)
    } else if best[piece][at] == best[piece][at + 1] {
      at += 1
    } else {
      piece += 1
    }
  }

  placements
}

// No letter is worth more than 5, so the scores can't overflow.
spec fn is_bounded(best: [List<Score>], letters: Int) -> Bool {
  every row in best {
    every at, score in row {
      score.printed <= letters - at and score.worth <= 5 * (letters - at)
    }
  }
}

// Scores a piece at one position in the words, or returns none if its letters aren't there. It's
// worth more as a word of its own, and a little more at its true distance from either end. Those
// settle where a repeated letter belongs.
fn worth_at(first_reading: Reading, piece: Span, words: Reading, at: Size) -> Int? {
  require piece.end <= first_reading.letters.size, at <= words.letters.size

  if not words.letters[at..].starts_with(first_reading.at(piece)) { return none }
  is_in_step =
    at == piece.start or words.letters.size - at == first_reading.letters.size - piece.start
  is_whole = words.is_whole(Span { start: at, end: at + piece.size() })
  2 * piece.size() + (if is_whole { 2 } else { 0 }) + (if is_in_step { 1 } else { 0 })
}
