// Judges an attempt at the whole rebus. That shows what's right inside a wrong word, such as the
// wings in "salite le scale" for "S ali re L esca LE".
//
// locate.stet chooses the words to judge, placing.stet finds the pieces in them, and standing.stet
// decides which of those stand in their places.

import ./letters { Reading }
import ./locate
import ./placing { PlacedWords, has_letters_of, has_print }
import ./puzzle { Puzzle }
import ./standing { standing_pieces }

// Returns the pieces that stand in their places, or none of them if the guess has no attempt at the
// whole rebus.
pub fn pieces_in_place(puzzle: Puzzle, guess: Reading) -> List<Size> {
  claim every piece in result { has_letters_of(puzzle.first_reading, piece, guess) }

  // This couldn't pass `is_attempt`, and leaving now keeps a huge guess from needing a huge table.
  guess_size = guess.letters.size
  if guess_size > 3 * puzzle.first_reading.letters.size { return [] }

  match locate.choose_words(puzzle, guess) {
    :nothing => []
    :plain(attempts) => {
      var pieces = List<Size>()
      for attempt in attempts {
        for piece in judge(puzzle, attempt, guess_size) { pieces.push_unique(piece) }
      }

      pieces
    }
    :closest(closest) => judge(puzzle, closest, guess_size)
    // A piece has to stand in its place both ways.
    :widened(closest, wider) => {
      standing = standing_pieces(puzzle, closest)
      judge(puzzle, wider, guess_size).filter(piece => standing.has(piece))
    }
  }
}

// Returns the pieces that stand in their places in these words, if they're an attempt. Only the
// size of the rest of the guess is used, so no letter there can earn or cost a piece.
fn judge(puzzle: Puzzle, placed: PlacedWords, guess_size: Size) -> List<Size> {
  proved require placed.is_true_of(puzzle.first_reading)
  claim every piece in result { has_letters_of(puzzle.first_reading, piece, placed.words) }

  if is_attempt(puzzle, placed, guess_size) { standing_pieces(puzzle, placed) } else { [] }
}

// An attempt has all the printed letters, and its pieces make up half of the whole guess and the
// rebus, taken together. In anything else, a short piece would too often turn up by chance.
fn is_attempt(puzzle: Puzzle, placed: PlacedWords, guess_size: Size) -> Bool {
  shared_letters = placed.placements.sum(placement => i128(placement.in_words.size()))
  has_print(puzzle, placed.placements)
    and 4 * shared_letters >= guess_size + puzzle.first_reading.letters.size
}
