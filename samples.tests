// Rebuses that several modules' tests use.

import ./puzzle { Hint, Piece, Puzzle }

// Splits a first reading at its spaces. As is the custom, printed letters are in capitals. An
// underscore divides the words of one piece.
pub fn pieces_of(reading: Str) -> List<Piece> {
  reading.words().map(text => Piece {
    kind: if text == text.upper_ascii() { :printed } else { :pictured },
    text,
  })
}

pub fn rebus_of(reading: Str, phrase: Str, hints: [Hint] = []) -> Puzzle {
  Puzzle.of_texts(pieces_of(reading), phrase, hints)
}

// Its pictures are pieces 1, 2 and 4: wings, a king and bait.
pub fn stairs(hints: [Hint] = []) -> Puzzle {
  rebus_of("S ali re L esca LE", "Salire le scale", hints)
}

// Its pictures are pieces 1, 3 and 5: a needle, a stadium wave and tea.
pub fn dragon(hints: [Hint] = []) -> Puzzle {
  rebus_of("DR ago V ola N tè", "Drago volante", hints)
}

// Its pictures are pieces 1 and 2: an evening, which lies across both words, and a king.
pub fn evening(hints: [Hint] = []) -> Puzzle { rebus_of("CA sera re", "Case rare", hints) }

// Its pictures are pieces 1 and 2: a peach and a king. Its print is a word of the phrase.
pub fn fishing(hints: [Hint] = []) -> Puzzle { rebus_of("PER pesca re", "Per pescare", hints) }

// Its pictures are those of the stairs, and piece 7: a house.
pub fn house(hints: [Hint] = []) -> Puzzle {
  rebus_of("S ali re L esca LE DI casa", "Salire le scale di casa", hints)
}
