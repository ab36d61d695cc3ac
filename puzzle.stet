// A rebus as its author wrote it. Only a sound one can be built.

import ./letters { Reading, is_invisible, letters_of, wording_of }

// Whether a piece's letters are printed on the picture, or are a word for something that it shows.
pub type PieceKind = printed | pictured

// One piece of the first reading.
pub data Piece { kind: PieceKind, text: Text }

// What a hint is about: a pictured piece or a word of the phrase, by its position, counted from 0.
pub type Subject = piece(Int) | word(Int)

// One of the author's hints.
pub data Hint {
  about: Subject,
  // How much it gives away, on any scale that the whole rebus shares. Lower is gentler.
  strength: Int,
  text: Text,
}

// One piece of the first reading as the author's file has it, with a text that may not be UTF-8.
pub data RawPiece { kind: PieceKind, text: List<u8> }

// A Hint as the author's file has it, with a text that may not be UTF-8.
pub data RawHint { about: Subject, strength: Int, text: List<u8> }

// Why a rebus is refused. Pieces, hints and letters are counted from 0.
pub type BadPuzzle =
  // This piece has no letters.
  | empty_piece(Size)
  // No piece is pictured, so nothing is hidden.
  | no_pictures
  // The readings agree up to this letter, where they differ or one of them ends.
  | readings_differ(Size)
  // This hint is about printed letters, or about a piece that doesn't exist.
  | hint_without_picture(Size)
  // This hint says nothing.
  | blank_hint(Size)
  // This hint has all the phrase's letters in a row, or all its words in order.
  | hint_spells_answer(Size)
  // This piece's text isn't UTF-8.
  | piece_not_utf8(Size)
  // The phrase isn't UTF-8.
  | phrase_not_utf8
  // This hint's text isn't UTF-8.
  | hint_not_utf8(Size)
  // The phrase has exactly the words of the first reading, and nothing else is wrong.
  | not_divided_afresh
  // This hint is about a position at which the phrase has no word.
  | hint_without_word(Size)
  // This hint has the word that it's about, whole, though it doesn't spell the answer.
  | hint_has_its_word(Size)

// A checked rebus. It never changes, so any number of threads can start sessions from one.
pub type Puzzle {
  pub readonly kinds: List<PieceKind>,
  // The rebus's letters, divided into pieces.
  pub readonly first_reading: Reading,
  // Each piece by itself, divided into its words.
  pub readonly piece_words: List<Reading>,
  // The same letters as the first reading, divided afresh into words.
  pub readonly phrase: Reading,
  // The phrase as the author wrote it.
  pub readonly phrase_text: Text,
  pub readonly hints: List<Hint>,
  // Each hint's text, in the form in which hints are compared.
  pub readonly wordings: List<Text>,
}
  claim @kinds.size == @first_reading.parts.size and @piece_words.size == @first_reading.parts.size
  claim @wordings.size == @hints.size
  claim every index, hint in @hints { @wordings[index] == wording_of(hint.text) }
  // **Same letters.**
  claim @first_reading.letters == @phrase.letters
  claim identical(@phrase, Reading.of_words(@phrase_text))
  // **Divided afresh.**
  claim @piece_words.flat_map(words => words.part_list()) != @phrase.part_list()
  claim every hint in @hints {
    match hint.about {
      :piece(piece) => 0 <= piece < @kinds.size and @kinds[piece] is :pictured
      :word(word) => 0 <= word < @phrase.parts.size
    }
  }
  // **No spoiler.**
  claim every hint in @hints {
    not Reading.of_words(hint.text).contains_in_a_row(@phrase.letters)
  }
  claim every hint in @hints { not Reading.of_words(hint.text).has_in_order(@phrase) }
  claim every hint in @hints {
    if hint.about is :word(word) {
      not Reading.of_words(hint.text).has_part(@phrase.at(@phrase.parts[word]))
    }
  }

// Checks a rebus. `pieces` is its first reading, and `phrase` is its answer. It takes bytes, since
// a Str or a Text that wasn't UTF-8 would stop the call and abort the server.
export fn Puzzle.new(pieces: [RawPiece], phrase: [u8], hints: [RawHint]) -> Puzzle fails BadPuzzle {
  // The first text that isn't UTF-8 is named before any other fault.
  spec bad_piece = pieces.find_where(piece => piece.text.utf8() is none)
  spec bad_hint = hints.find_where(hint => hint.text.utf8() is none)
  claim if bad_piece is some(first) { fails :piece_not_utf8(index) and index == first }
  claim if bad_piece is none and phrase.utf8() is none { fails :phrase_not_utf8 }
  claim if bad_piece is none and phrase.utf8() is not none and bad_hint is some(first) {
    fails :hint_not_utf8(index) and index == first
  }

  // Otherwise it's accepted or refused just as its texts are.
  spec piece_texts = pieces.map(piece => piece.decoded())
  spec hint_texts = hints.map(hint => hint.decoded())
  claim if succeeds and phrase.utf8() is some(text) {
    Puzzle.of_texts(piece_texts, text, hint_texts) succeeds
      and identical(result, Puzzle.of_texts(piece_texts, text, hint_texts))
  }

  claim if fails problem
      and bad_piece is none
      and bad_hint is none
      and phrase.utf8() is some(text) {
    Puzzle.of_texts(piece_texts, text, hint_texts) fails same and same == problem
  }

  if pieces.find_where(piece => piece.text.utf8() is none) is some(index) {
    fail :piece_not_utf8(index)
  }

  text = phrase.utf8() else fail :phrase_not_utf8
  if hints.find_where(hint => hint.text.utf8() is none) is some(index) {
    fail :hint_not_utf8(index)
  }

  Puzzle.of_texts(pieces.map(piece => piece.decoded()), text, hints.map(hint => hint.decoded()))
}

fn RawPiece.decoded(self) -> Piece {
  claim result.kind == @kind and (@text.utf8() is none or result.text.bytes == @text)

  Piece { kind: @kind, text: @text.utf8_lossy() }
}

fn RawHint.decoded(self) -> Hint {
  claim result.about == @about and result.strength == @strength
  claim @text.utf8() is none or result.text.bytes == @text

  Hint { about: @about, strength: @strength, text: @text.utf8_lossy() }
}

// Checks a rebus whose texts are known to be UTF-8.
pub fn Puzzle.of_texts(pieces: [Piece], phrase_text: Str, hints: [Hint]) -> Puzzle fails BadPuzzle {
  // **Same letters.** A rebus is accepted only if its readings agree.
  spec readings_agree = pieces.flat_map(piece => letters_of(piece.text)) == letters_of(phrase_text)
  claim if succeeds {
    readings_agree and result.phrase_text == phrase_text and result.hints == hints
  }

  // The rules of a session speak of the stored pieces, so those have to be the author's.
  claim if succeeds {
    result.kinds == pieces.map(piece => piece.kind) and every index, piece in pieces {
      result.first_reading.at(result.first_reading.parts[index]) == letters_of(piece.text)
    }
  }

  claim if succeeds {
    every index, piece in pieces {
      identical(result.piece_words[index], Reading.of_words(piece.text))
    }
  }

  // Every sound rebus is accepted, and no other.
  spec has_no_other_fault = readings_agree
    and pieces.any(piece => piece.kind is :pictured)
    and (every piece in pieces { not letters_of(piece.text).is_empty() })
    and every hint in hints {
      is_in_rebus(hint.about, pieces, Reading.of_words(phrase_text))
        and not is_invisible(hint.text)
        and not spells_answer(hint.text, Reading.of_words(phrase_text))
        and not has_its_word(hint, Reading.of_words(phrase_text))
    }

  spec first_words = words_of_each(pieces).flat_map(words => words.part_list())
  spec is_divided_afresh = first_words != Reading.of_words(phrase_text).part_list()
  claim succeeds == (has_no_other_fault and is_divided_afresh)

  // A refusal blames something that's really wrong.
  claim never (fails :piece_not_utf8(_) | :phrase_not_utf8 | :hint_not_utf8(_))
  claim if fails :not_divided_afresh { has_no_other_fault and not is_divided_afresh }
  claim if fails :readings_differ(_) { not readings_agree }
  claim if fails :no_pictures {
    every piece in pieces { piece.kind is :printed }
  }

  claim if fails :empty_piece(index) { letters_of(pieces[index].text).is_empty() }
  claim if fails :hint_without_picture(index) {
    hints[index].about is :piece(piece) and not is_picture(pieces, piece)
  }

  claim if fails :hint_without_word(index) {
    hints[index].about is :word(word) and not (0 <= word < Reading.of_words(phrase_text).parts.size)
  }

  claim if fails :blank_hint(index) { is_invisible(hints[index].text) }
  claim if fails :hint_spells_answer(index) {
    spells_answer(hints[index].text, Reading.of_words(phrase_text))
  }

  claim if fails :hint_has_its_word(index) {
    has_its_word(hints[index], Reading.of_words(phrase_text))
      and not spells_answer(hints[index].text, Reading.of_words(phrase_text))
  }

  first_reading = read_pieces(pieces)
  phrase = Reading.of_words(phrase_text)
  if not pieces.any(piece => piece.kind is :pictured) { fail :no_pictures }
  if first_reading.letters != phrase.letters {
    fail :readings_differ(first_reading.letters.common_prefix(phrase.letters).size)
  }

  kinds = pieces.map(piece => piece.kind)
  for index, hint in hints {
    match hint.about {
      :piece(piece) => if kinds.get(piece) is not some(:pictured) {
        fail :hint_without_picture(index)
      }
      :word(word) => if phrase.part(word) is none { fail :hint_without_word(index) }
    }

    if is_invisible(hint.text) { fail :blank_hint(index) }
    if spells_answer(hint.text, phrase) { fail :hint_spells_answer(index) }
    if has_its_word(hint, phrase) { fail :hint_has_its_word(index) }
  }

  piece_words = words_of_each(pieces)
  if piece_words.flat_map(words => words.part_list()) == phrase.part_list() {
    fail :not_divided_afresh
  }

  wordings = hints.map(hint => wording_of(hint.text))
  Puzzle { kinds, first_reading, piece_words, phrase, phrase_text, hints, wordings }
}

spec fn is_in_rebus(subject: Subject, pieces: [Piece], phrase: Reading) -> Bool {
  match subject {
    :piece(piece) => is_picture(pieces, piece)
    :word(word) => 0 <= word < phrase.parts.size
  }
}

spec fn is_picture(pieces: [Piece], index: Int) -> Bool {
  0 <= index < pieces.size and pieces[index].kind is :pictured
}

fn spells_answer(hint: Str, phrase: Reading) -> Bool {
  spec words = Reading.of_words(hint)
  claim result == (words.has_in_a_row(phrase.letters) or words.has_in_order(phrase))

  written = Reading.of_words(hint)
  written.contains_in_a_row(phrase.letters) or written.contains_in_order(phrase)
}

fn has_its_word(hint: Hint, phrase: Reading) -> Bool {
  claim result == any index, span in phrase.parts {
    hint.about == :word(index) and Reading.of_words(hint.text).has_part(phrase.at(span))
  }

  hint.about is :word(position)
    and phrase.part(position) is some(word)
    and Reading.of_words(hint.text).has_part(word)
}

fn words_of_each(pieces: [Piece]) -> List<Reading> {
  pieces.map(piece => Reading.of_words(piece.text))
}

fn read_pieces(pieces: [Piece]) -> Reading fails BadPuzzle {
  claim if succeeds {
    result.letters == pieces.flat_map(piece => letters_of(piece.text))
  }

  claim if succeeds {
    result.parts.size == pieces.size
      and every index, piece in pieces { result.at(result.parts[index]) == letters_of(piece.text) }
  }

  claim if fails {
    fails :empty_piece(index) and index < pieces.size and letters_of(pieces[index].text).is_empty()
  }

  var reading = Reading.empty()
  for index, piece in pieces {
    spelled = letters_of(piece.text)
    if spelled.is_empty() { fail :empty_piece(index) }
    reading.add_part(spelled)
  }

  reading
}

// Returns how many letters each word of the answer has. It's usually printed above the picture.
export fn Puzzle.diagram(self) -> List<Size> {
  claim result.size == @phrase.parts.size
  claim every index, word in @phrase.parts { result[index] == @phrase.at(word).size }

  @phrase.parts.map(word => word.size())
}
