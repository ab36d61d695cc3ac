import ./samples { dragon, pieces_of, rebus_of, stairs }

test "the diagram counts the letters of each word" {
  expect stairs().diagram() == [6, 2, 5]
  expect dragon().diagram() == [5, 7]
  expect rebus_of("lama RE", "L'amare").diagram() == [1, 5]
}

test "spaces, punctuation, case and accents needn't agree" {
  expect rebus_of("C ali CE di vino", "  CÀLICE... divino!") succeeds
  pieces = [Piece { kind: :printed, text: "C." }, Piece { kind: :pictured, text: "l'amo, re" }]
  expect Puzzle.of_texts(pieces, "Clamore", []) succeeds
}

test "readings with different letters are refused at the first difference" {
  expect rebus_of("S ali re", "Salite") fails :readings_differ(4)
  expect rebus_of("S ali re", "Saline") fails :readings_differ(4)
  expect rebus_of("S re ali", "Salire") fails :readings_differ(1)
  expect rebus_of("S ali re", "Salir") fails :readings_differ(5)
  expect rebus_of("S ali re", "Salirei") fails :readings_differ(6)
  expect rebus_of("S ali re", "Salire 2") fails :readings_differ(6)
  expect rebus_of("S ali re", "") fails :readings_differ(0)
}

test "a rebus needs a picture, and every piece needs a letter" {
  expect rebus_of("", "") fails :no_pictures
  expect rebus_of("SA LE", "Sale") fails :no_pictures
  expect rebus_of("S ali - re", "Salire") fails :empty_piece(2)
}

fn stairs_with_second_hint(piece: Int, text: Str) -> Puzzle {
  stairs([
    Hint { about: :piece(1), strength: 1, text: "Guarda in alto" },
    Hint { about: :piece(piece), strength: 1, text },
  ])
}

test "a hint has to say something about a picture" {
  piece = each(0, 3, 6, -1, Int.min_value(), Int.max_value())
  expect stairs_with_second_hint(piece, "Guarda meglio") fails :hint_without_picture(1)
  expect stairs_with_second_hint(2, each("", " \u{a0}\n")) fails :blank_hint(1)
}

test "a hint of invisible characters is blank" {
  expect stairs_with_second_hint(2, each("\u{200b}", "\u{feff} ")) fails :blank_hint(1)
}

// One of each kind of character that leaves no mark.
table Unseen      | typed: Str {
  space           | " "
  wide_space      | "\u{3000}"
  tab             | "\t"
  zero_byte       | "\u{0}"
  next_line       | "\u{85}"
  line_break      | "\u{2028}"
  paragraph_break | "\u{2029}"
  soft_hyphen     | "\u{ad}"
  direction_mark  | "\u{200e}"
  emoji_selector  | "\u{fe0f}"
  filler          | "\u{3164}"
}

test "a hint is blank just when nothing in it can be seen" (unseen: List<Unseen>) {
  padding = unseen.map(sign => Text(sign.typed)).join("")
  expect stairs_with_second_hint(2, padding) fails :blank_hint(1)
  for seen in ["è", "3", "?", "→", "👑"] {
    expect stairs_with_second_hint(2, "{padding}{seen}{padding}") succeeds
  }
}

test "a hint may name its piece, but not spell the whole answer" {
  expect stairs_with_second_hint(4, each("È un'esca", "Salire le scal...", "🎣")) succeeds
  spoiler =
    each("Salire le scale", "Leggi: S, ali, re, L, ésca, LE!", "Devi risalire le scale, no?")
  expect stairs_with_second_hint(4, spoiler) fails :hint_spells_answer(1)
}

fn tent(tea: [u8], phrase: [u8]) -> Puzzle {
  pieces = [
    RawPiece { kind: :printed, text: "TE".bytes },
    RawPiece { kind: :printed, text: "N".bytes },
    RawPiece { kind: :pictured, text: tea },
  ]

  Puzzle.new(pieces, phrase, [RawHint { about: :piece(2), strength: 1, text: " ".bytes }])
}

test "a text that isn't UTF-8 is named before any other fault" {
  latin_1_phrase = concat(["Tent", [0xe8]])
  expect tent(concat(["t", [0xe8]]), latin_1_phrase) fails :piece_not_utf8(2)
  expect tent("tè", latin_1_phrase) fails :phrase_not_utf8
  expect tent("tè", "Tente") fails :blank_hint(0)
}

test "no bytes that an author sends can stop the check" (
  pieces: List<RawPiece>,
  phrase: List<u8>,
  hints: List<RawHint>,
) {
  _ = Puzzle.new(pieces, phrase, hints) catch problem {
    is_utf8 = pieces.all(piece => piece.text.utf8() is not none)
      and phrase.utf8() is not none
      and hints.all(hint => hint.text.utf8() is not none)
    expect (problem is :piece_not_utf8(_) | :phrase_not_utf8 | :hint_not_utf8(_)) == not is_utf8
    return
  }
}

test "a hint with all the phrase's words in order spells the answer" {
  spoiler =
    each("Salire (6) le (2) scale (5)", "SALÌRE, ma piano, le vecchie scale", "risalire le scale")
  expect stairs_with_second_hint(4, spoiler) fails :hint_spells_answer(1)
}

test "a hint may have the phrase's words out of order, or inside other words" {
  hint = each("Le usa chi vuol salire senza scale.", "Per salire sulle scale")
  expect stairs_with_second_hint(4, hint) succeeds
}

fn with_hint(reading: Str, phrase: Str, text: Str) -> Puzzle {
  rebus_of(reading, phrase, [Hint { about: :piece(1), strength: 1, text }])
}

test "a word that's twice in the phrase has to be twice in a hint that spells it" {
  expect with_hint("PI ano PI ano", "Piano piano", "Vai piano") succeeds
  expect with_hint("PI ano PI ano", "Piano piano", "Piano, ma piano") fails :hint_spells_answer(0)
}

test "an innocent hint is refused if it has a short phrase's letters in a row" {
  expect with_hint("S ali", "Sali", "Che cosa li fa volare?") fails :hint_spells_answer(0)
}

// Each is inside another, or made of others.
table Word | plain: Str | fancy: Str {
  re       | "re"       | "RÈ,"
  are      | "are"      | "(Are)"
  rea      | "rea"      | "re\u{ad}a"
  rere     | "rere"     | "rère'"
}

test "a hint is refused just when it has the phrase's letters in a row, or can be cut down to it" (
  phrase_words: [Word; 3],
  hint_words: [Word; 6],
) {
  wanted = phrase_words[..each(1..=3)].map(word => Text(word.plain))
  written = hint_words.map(word => Text(word.plain))
  var is_spoiler = written.join("").contains(wanted.join(""))
  for choice in 0..1 << written.size {
    var kept = List<Text>()
    for at, word in written {
      if ((choice >> at) & 1) == 1 { kept.push(word) }
    }

    if kept == wanted { is_spoiler = true }
  }

  reading = wanted.join("").char_list().map(letter => Text("{letter}")).join(" ")
  hint = hint_words.map(word => Text(word.fancy)).join(" ")
  if is_spoiler {
    expect with_hint(reading, wanted.join(" "), hint) fails :hint_spells_answer(0)
  } else {
    expect with_hint(reading, wanted.join(" "), hint) succeeds
  }
}

test "a phrase with the words of the first reading is refused, if nothing else is wrong" {
  phrase = each("S ali re L esca LE", "S ali re, l'esca: le")
  expect rebus_of("S ali re L esca LE", phrase) fails :not_divided_afresh
  expect with_hint("S ali re L esca LE", phrase, " ") fails :blank_hint(0)
  expect with_hint("S ali re L esca LE", phrase, phrase) fails :hint_spells_answer(0)
  expect rebus_of("SA LE", "Sa le") fails :no_pictures
}

test "a piece of several words counts as those words" {
  expect rebus_of("E di_vino", "È di vino") fails :not_divided_afresh
  expect rebus_of("E di_vino", "È divino") succeeds
}

// What comes between two letters of a first reading.
type Gap = nothing | new_word | new_piece

test "a rebus is accepted just when its readings are divided differently somewhere" (
  gaps: [Gap; 4],
  is_redivided: [Bool; 4],
) {
  var reading = "a", phrase = "À"
  for at, gap in gaps {
    reading.add(match gap {
      :nothing => "a"
      :new_word => "_a"
      :new_piece => " a"
    })

    phrase.add(if (gap is :nothing) == is_redivided[at] { ", a" } else { "a" })
  }

  if is_redivided.has(true) {
    expect rebus_of(reading, phrase) succeeds
  } else {
    expect rebus_of(reading, phrase) fails :not_divided_afresh
  }
}

fn stairs_with_word_hint(word: Int, text: [u8]) -> Puzzle {
  pieces = pieces_of("S ali re L esca LE")
    .map(piece => RawPiece { kind: piece.kind, text: piece.text.bytes })
  Puzzle.new(pieces, "Salire le scale", [RawHint { about: :word(word), strength: 1, text }])
}

test "a hint about a word needs the phrase to have a word at that position" {
  for word in 0..3 { expect stairs_with_word_hint(word, "Un verbo.") succeeds }
  missing = each(3, 4, -1, Int.min_value(), Int.max_value())
  expect stairs_with_word_hint(missing, "Un verbo.") fails :hint_without_word(0)
}

test "a hint about a word has its text checked as one about a picture does" {
  expect stairs_with_word_hint(2, "Per salire le scale") fails :hint_spells_answer(0)
  expect stairs_with_word_hint(2, " ") fails :blank_hint(0)
  expect stairs_with_word_hint(2, [0xc8]) fails :hint_not_utf8(0)
}

test "a hint about a word can't have that word whole" {
  text = each("Le SCÀLE mobili", "sotto-scale", "sca\u{ad}le")
  expect stairs_with_word_hint(2, text) fails :hint_has_its_word(0)
  expect stairs_with_word_hint(1, "Precede le cose") fails :hint_has_its_word(0)
}

test "a hint may have its word's letters in other words, or another word of the phrase" {
  expect stairs_with_word_hint(1, each("Articolo plurale", "L, E", "Prima di scale")) succeeds
}

test "a hint about a word is refused just when it has the word at that position" (
  phrase_words: [Word; 3],
  hint_words: [Word; 2],
) {
  // No hint has the last word, so none spells the answer.
  phrase = phrase_words.map(word => Text(word.plain)).join(" ") + " sole"
  position = each(0..3)
  text = hint_words.map(word => Text(word.fancy)).join(" ")
  hints = [
    Hint { about: :piece(0), strength: 1, text },
    Hint { about: :word(position), strength: 1, text },
  ]

  if hint_words.has(phrase_words[position]) {
    expect rebus_of(phrase.replace(" ", ""), phrase, hints) fails :hint_has_its_word(1)
  } else {
    expect rebus_of(phrase.replace(" ", ""), phrase, hints) succeeds
  }
}
