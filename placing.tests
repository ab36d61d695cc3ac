import ./samples { rebus_of }

// With two letters, random pieces overlap and repeat a lot.
pub type Letter = a | b

pub fn text_of(word: [Letter]) -> Text { word.map(letter => Text(letter.name)).join("") }

// A piece of a rebus, and the word that a solver writes for it if it's a picture.
pub data Slot { is_printed: Bool, piece: Word, typed: Word }
pub type Word = List<Letter> where 1 <= it.size <= 4

pub fn Slot.text(self) -> Text {
  if @is_printed { text_of(@piece).upper_ascii() } else { text_of(@piece) }
}

// Its phrase is a single word, or two if there's a single piece.
pub fn puzzle_of(pieces: [Text]) -> Puzzle {
  if pieces is [only] { return rebus_of(only, "{only[..1]} {only[1..]}") }
  rebus_of(pieces.join(" "), pieces.join(""))
}

// Two for each letter, two for being whole words, and one for being at the true distance from
// either end.
fn plain_worth(first_reading: Reading, piece: Span, guess: Reading, at: Size) -> Int? {
  end = at + piece.size()
  if end > guess.letters.size or guess.letters[at..end] != first_reading.at(piece) { return none }
  var worth = 2 * piece.size()
  if guess.parts.any(word => word.start == at) and guess.parts.any(word => word.end == end) {
    worth += 2
  }

  if at == piece.start or guess.letters[end..].size == first_reading.letters[piece.end..].size {
    worth += 1
  }

  worth
}

// Tries every way to place the pieces from `piece` on. Returns the most that can be printed ones,
// and then the most that they can be worth.
fn best_by_search(puzzle: Puzzle, guess: Reading, piece: Size, from: Size) -> (Int, Int) {
  span = puzzle.first_reading.parts.get(piece) else return (0, 0)
  this_printed = if puzzle.kinds[piece] is :printed { 1 } else { 0 }
  var best = best_by_search(puzzle, guess, piece + 1, from)
  for at in from..guess.letters.size {
    this_worth = plain_worth(puzzle.first_reading, span, guess, at) else continue
    (printed, worth) = best_by_search(puzzle, guess, piece + 1, at + span.size())
    best = max(best, (printed + this_printed, worth + this_worth))
  }

  best
}

test "pieces are placed in order, as well as a full search could" (
  slots: List<Slot>,
  typed: List<(Letter, Bool)>,
) {
  var pieces = slots.first_items(5).map(slot => slot.text())
  if slots.first_items(5).all(slot => slot.is_printed) { pieces.push("a") }

  // One letter can't be divided afresh.
  if pieces.join("").size == 1 { pieces.push("a") }
  puzzle = puzzle_of(pieces)

  var text = ""
  for (letter, ends_word) in typed.first_items(12) {
    text.add(letter.name)
    if ends_word { text.push(' ') }
  }

  guess = Reading.of_words(text)

  var printed = 0, worth = 0, next_piece = 0, next_letter = 0
  for placement in place(puzzle, guess) {
    expect placement.piece >= next_piece and placement.in_words.start >= next_letter
    expect guess.at(placement.in_words) == puzzle.first_reading.part(placement.piece)
    if puzzle.kinds[placement.piece] is :printed { printed += 1 }
    worth += plain_worth(puzzle.first_reading, placement.in_rebus, guess, placement.in_words.start)
      else panic("absent")
    (next_piece, next_letter) = (placement.piece + 1, placement.in_words.end)
  }

  expect (printed, worth) == best_by_search(puzzle, guess, 0, 0)
}

test "the printed pieces are all placed if the guess has them in order" (slots: List<Slot>) {
  var pieces: List<Text> = ["ab"], typed = ""
  for slot in slots.first_items(5) {
    pieces.push(slot.text())
    typed.add(text_of(if slot.is_printed { slot.piece } else { slot.typed }))
  }

  puzzle = puzzle_of(pieces)
  placed = place(puzzle, Reading.of_words(typed)).map(placement => placement.piece)
  for piece, kind in puzzle.kinds { expect kind is :pictured or placed.has(piece) }
}
