// Spots a word that's nearly right, such as "ala" for "ali".

import ./letters { Reading }
import ./puzzle { Puzzle }

// Whether some word of the guess comes close to `wanted`. A word that's right for another piece or
// word doesn't count, or finding "ali" would hint that the next picture is "ala" or "alito".
pub fn comes_close(puzzle: Puzzle, guess: Reading, wanted: [Char]) -> Bool {
  claim result == any span in guess.parts {
    is_close(guess.at(span), wanted)
      and (every piece in puzzle.first_reading.parts {
        puzzle.first_reading.at(piece) != guess.at(span)
      })
      and (every word in puzzle.phrase.parts { puzzle.phrase.at(word) != guess.at(span) })
      and every piece, words in puzzle.piece_words {
        if words.has_part(guess.at(span)) {
          puzzle.first_reading.at(puzzle.first_reading.parts[piece]) == wanted
        }
      }
  }

  guess.parts.any(span => {
    typed = guess.at(span)
    is_close(typed, wanted)
      and not puzzle.first_reading.has_part(typed)
      and not puzzle.phrase.has_part(typed)
      and not is_in_another_piece(puzzle, typed, wanted)
  })
}

// So "vino" is close to "di vino", but not to a "pino" in the same rebus.
fn is_in_another_piece(puzzle: Puzzle, typed: [Char], wanted: [Char]) -> Bool {
  for index, piece in puzzle.first_reading.parts {
    if puzzle.first_reading.at(piece) != wanted and puzzle.piece_words[index].has_part(typed) {
      return true
    }
  }

  false
}

// About one letter in three may be wrong, missing or extra. Words of two letters are never close to
// each other, since half of either would be a coincidence.
fn is_close(typed: [Char], wanted: [Char]) -> Bool {
  longer = max(typed.size, wanted.size)
  allowed = (longer + 1) / 3
  longer >= 3 and (typed.size - wanted.size).abs() <= allowed and distance(typed, wanted) <= allowed
}

// Returns how few letters have to be changed, added or removed to turn one word into the other.
fn distance(from: [Char], to: [Char]) -> Int {
  // row[j] is the distance from the letters that are done to to[..j].
  var row = List.filled_by(to.size + 1, j => j)
  for i, letter in from {
    invariant every k in 0..row.size { row[k] <= i + k }

    var diagonal = row[0]
    row[0] = i + 1
    for j, other in to {
      invariant diagonal <= i + j + 1 and every k in 0..row.size { row[k] <= i + k + 1 }

      changed = diagonal + if letter == other { 0 } else { 1 }
      diagonal = row[j + 1]
      row[j + 1] = min(changed, min(row[j], row[j + 1]) + 1)
    }
  }

  row[to.size]
}
