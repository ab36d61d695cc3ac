import ../puzzle { Piece }
import ../samples { house, rebus_of, stairs }

// ---- Which word is shown ----

test "words are shown in order, only on request, and that solves and finds nothing" {
  var session = Session.new(house())
  expect session.help() == :question(:out_of_hints(1))
  expect session.show_word() == shows(0, "salire")
  expect session.show_word() == shows(1, "le")
  expect session.unsolved() == [1, 2, 4, 7]
  expect session.unfound() == [0, 1, 2, 3, 4]
}

test "a found word isn't shown, and a shown word's letters only count once it's written" {
  var session = Session.new(house())
  expect session.guess("salire") == confirms([1, 2], :what_is(4), words: [0])
  expect session.show_word() == shows(1, "le")
  expect session.show_word() == shows(2, "scale")
  expect session.unsolved() == [4, 7]
  expect session.guess("le scale") == confirms([4], :what_is(7), words: [1, 2])
}

test "a word that's twice in the phrase is shown for each place" {
  var session = Session.new(rebus_of("PI ano PI ano VA", "Piano piano va"))
  expect session.show_word() == shows(0, "piano")
  expect session.show_word() == shows(1, "piano")
}

test "a word is shown in lower case without accents, and after the end a request gets the answer" {
  var quitter = Session.new(rebus_of("pero NONB asta", "Però non basta"))
  expect quitter.show_word() == shows(0, "pero")
  _ = quitter.give_up()
  expect quitter.show_word() == :answer(Answer { phrase: "Però non basta", ending: :gave_up })
  expect quitter.unfound() == [0, 1, 2]

  var winner = Session.new(stairs())
  _ = winner.guess("salire le scale")
  expect winner.show_word() == stairs_answer(:found)
}

test "a solver who types a shown word back finds it, whatever its letters" (text: Text) {
  word = "{each("a", "È", "ß", "İ", "ǅ", "ᾼ", "한", "㎒", "½")}{text}"
  pieces = [Piece { kind: :pictured, text: "{word} zwqx" }, Piece { kind: :printed, text: "J" }]
  var session = Session.new(Puzzle.of_texts(pieces, "{word} zwqxj", []))
  expect session.show_word() is :shown_word(shown)
    and session.guess(shown.letters) is :confirmation(right)
    and right.words.has(0)
}

// ---- Hints come first ----

test "a request for a word uses up the hints first" {
  bait_hint = Hint { ..hook_hint, strength: 2 }
  var session = Session.new(house([bait_hint, steps_hint]))
  expect session.show_word() == :hint(steps_hint)
  expect session.show_word() == :hint(bait_hint)
  expect session.show_word() == shows(0, "salire")
  expect session.help() == :question(:out_of_hints(1))
}

test "a hint that can no longer help doesn't hold a word back" {
  var session = Session.new(house([hook_hint, verb_hint]))
  _ = session.guess("salire esca")
  expect session.show_word() == shows(1, "le")
}

// ---- The last hidden word is kept back ----

test "with no word to show, a request gets what help would" {
  var session = Session.new(house())
  expect session.show_word() == shows(0, "salire")
  expect session.guess("le scale di casa") == confirms([4, 7], :what_is(1), words: [1, 2, 3, 4])
  expect session.show_word() == :question(:out_of_hints(1))
  expect session.guess("salire") == confirms([1, 2], :write_phrase, words: [0])
  expect session.show_word() == :question(:write_phrase)
}

test "no number of requests shows the whole phrase" {
  var session = Session.new(house())
  for position, word in ["salire", "le", "scale", "di"] {
    expect session.show_word() == shows(position, word)
  }

  expect session.show_word() == :question(:out_of_hints(1))
  _ = session.guess("salire le scale di")
  expect session.show_word() == :question(:out_of_hints(7))
  expect session.guess("salire le scale di casa") is :answer(_)

  var one_word = Session.new(rebus_of("re MA re", "Remare"))
  expect one_word.show_word() == :question(:out_of_hints(0))
}

test "the word that would complete the answer isn't shown, wherever it stands" {
  var session = Session.new(stairs())
  _ = session.guess("ali re esca, le scale")
  expect session.show_word() == :question(:out_of_word_hints(0))
}

test "the last hidden word is kept back even if it's printed" {
  var session = Session.new(rebus_of("S ali re SU", "Salire su"))
  expect session.show_word() == shows(0, "salire")
  expect session.show_word() == :question(:out_of_hints(1))
  _ = session.guess("salire")
  expect session.show_word() == :question(:out_of_word_hints(1))
  expect session.guess("su") == confirms([], :write_phrase, words: [1])
}
