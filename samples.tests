// Rebuses that several modules' tests use.

import ./puzzle { Hint, Piece, Puzzle }

// Splits a first reading at its spaces. As is the custom, printed letters are in capitals. An
// underscore divides the words of one piece.
pub fn pieces_of(reading: Str) -> List<Piece> {
  reading.words().map(text => Piece {
    kind: if text == text.upper_ascii() { :printed } else { :pictured },
    text,
  })
}

pub fn rebus_of(reading: Str, phrase: Str, hints: [Hint] = []) -> Puzzle {
  Puzzle.of_texts(pieces_of(reading), phrase, hints)
}

// Its pictures are pieces 1, 2 and 4: wings, a king and bait.
pub fn stairs(hints: [Hint] = []) -> Puzzle {
  rebus_of("S ali re L esca LE", "Salire le scale", hints)
}

// Its pictures are pieces 1, 3 and 5: a needle, a stadium wave and tea.
pub fn dragon() -> Puzzle { rebus_of("DR ago V ola N tè", "Drago volante") }
