// With two letters, random pieces overlap and repeat a lot.
type Letter = a | b

fn chars_of(word: [Letter]) -> List<Char> {
  word.map(letter => if letter is :a { 'a' } else { 'b' })
}

// Two for each letter, and one for being at the true distance from either end.
fn plain_worth(rebus: Reading, piece: Span, guess: [Char], at: Size) -> Int? {
  end = at + piece.size()
  if end > guess.size or guess[at..end] != rebus.at(piece) { return none }
  if at == piece.start or guess[end..].size == rebus.letters[piece.end..].size {
    return 2 * piece.size() + 1
  }

  2 * piece.size()
}

// Tries every way to place the pieces from `piece` on.
fn best_by_search(rebus: Reading, guess: [Char], piece: Size, from: Size) -> Int {
  span = rebus.parts.get(piece) else return 0
  var best = best_by_search(rebus, guess, piece + 1, from)
  for at in from..guess.size {
    worth = plain_worth(rebus, span, guess, at) else continue
    best = max(best, worth + best_by_search(rebus, guess, piece + 1, at + span.size()))
  }

  best
}

test "pieces are placed in order, as well as a full search could" (
  pieces: List<List<Letter>>,
  typed: List<Letter>,
) {
  var rebus = Reading.empty()
  for piece in pieces.first_items(5) { rebus.add_part(chars_of(piece.first_items(3))) }
  guess = chars_of(typed.first_items(12))

  var total = 0, next_piece = 0, next_letter = 0
  for placement in place(rebus, guess) {
    expect placement.piece >= next_piece and placement.in_guess.start >= next_letter
    expect guess[placement.in_guess.start..placement.in_guess.end] == rebus.part(placement.piece)
    total += plain_worth(rebus, placement.in_rebus, guess, placement.in_guess.start)
      else panic("absent")
    (next_piece, next_letter) = (placement.piece + 1, placement.in_guess.end)
  }

  expect total == best_by_search(rebus, guess, 0, 0)
}
