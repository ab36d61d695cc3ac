import ../samples { dragon, evening, fishing, house, rebus_of, stairs }

// ---- Finding words ----

test "a word is found by a guess that confirms it, and not by knowing its letters" {
  var session = Session.new(stairs())
  expect session.unfound() == [0, 1, 2]
  for guess in ["ali re esca", "sali re", "risalire", "le"] { _ = session.guess(guess) }
  expect session.unfound() == [0, 1, 2]
  for guess in ["SCÀLE", "piume"] { _ = session.guess(guess) }
  expect session.unfound() == [0, 1]
}

test "the answer finds every word, and giving up finds none" {
  var winner = Session.new(stairs())
  _ = winner.guess("salire le scale")
  expect winner.unfound() == []

  var quitter = Session.new(stairs())
  _ = quitter.guess("salire")
  _ = quitter.give_up()
  _ = quitter.guess("salire le scale")
  expect quitter.unfound() == [1, 2]
}

// ---- Pictures that lie across words ----

test "a piece is solved once the words that it lies across are found" {
  var session = Session.new(evening())
  expect session.guess("rare") == confirms([2], :what_is(1), words: [1])
  expect session.guess("case") == confirms([1], :write_phrase, words: [0])
}

test "a word that wasn't confirmed doesn't help to solve a piece" {
  var session = Session.new(stairs())
  expect session.guess("le") == :question(:what_is(1))
  expect session.guess("scale") == confirms([], :what_is(1), words: [2])
  expect session.unsolved() == [1, 2, 4]
}

test "a guess with all the words across a piece confirms it, even if it was solved" {
  var session = Session.new(evening())
  _ = session.guess(each("", "sera", "rare case"))
  expect session.guess("rare case") == confirms([1, 2], :write_phrase, words: [0, 1])
}

test "a piece that words complete is listed in its place among the others" {
  var session = Session.new(evening())
  _ = session.guess("case")
  expect session.guess("rare") == confirms([1, 2], :write_phrase, words: [1])
}

// ---- Copying the print ----

test "a printed word alone is never confirmed" (words: [Rhyme; 3]) {
  names = words[..each(1..=3)].map(word => Text(word.name))
  reading = "{names.join("_").upper_ascii()} re"
  var session = Session.new(rebus_of(reading, "{names.join(" ")} r e"))
  for name in names { expect session.guess(name) == :question(:what_is(1)) }
}

test "a word of a printed piece needs its neighbor, as a whole piece does" {
  var session = Session.new(rebus_of("pane E_S ala ME", "Pane e salame"))
  expect session.guess(each("E", "E S ME")) == :question(:what_is(0))
  expect session.guess("e salame") == confirms([2], :what_is(0), words: [1, 2])
}

test "printed words that are neighbors in the phrase confirm each other, but only in order" {
  var session = Session.new(rebus_of("sole E LA L una", "Sole e la luna"))
  expect session.guess("E") == :question(:what_is(0))
  expect session.guess("LA E") == :question(:what_is(0))
  expect session.guess("E LA") == confirms([], :what_is(0), words: [1, 2])
}

test "a printed word is confirmed alone once an earlier guess has found a word next to it" {
  var session = session_with_both_kinds()
  expect session.guess("le") == :question(:what_is(1))
  expect session.guess("scale le") == confirms([], :what_is(1), words: [2])
  expect session.guess("le") == confirms([4], :what_is(1), words: [1])
  expect session.guess("salire") == confirms([1, 2], :write_phrase, words: [0])
  expect session.help() == :question(:write_phrase)
  expect session.guess("forse salire le scale")
    == confirms([1, 2, 4], :write_phrase, words: [0, 1, 2])
  expect session.unfound() == []
  expect session.guess("salire le scale") == stairs_answer(:found)
}

test "hints about anything else don't let a printed word be confirmed alone" {
  wings_hint = Hint { about: :piece(1), strength: 1, text: "Volano." }
  var session = Session.new(stairs([wings_hint, steps_hint, verb_hint, article_hint]))
  for hint in [wings_hint, steps_hint, verb_hint] { expect session.help() == :hint(hint) }
  expect session.guess("le") == :question(:what_is(1))
}

test "a printed word that's twice in the phrase is confirmed alone only where something led to it" {
  hint = Hint { about: :word(0), strength: 1, text: "Un articolo." }
  var session = Session.new(rebus_of("LE M ore E LE P ere", "Le more e le pere", [hint]))
  expect session.remaining_hints() == [hint]
  expect session.guess("le") == confirms([], :what_is(2), words: [0])
  _ = session.guess("pere")
  expect session.guess("le, poi e") == confirms([], :what_is(2), words: [0, 3])
  expect session.guess("e") == confirms([], :what_is(2), words: [2])
}

test "a printed word is confirmed alone once it's shown, but not once its neighbor is" {
  var session = Session.new(house())
  expect session.show_word() == shows(0, "salire")
  expect session.guess("le") == :question(:what_is(1))
  expect session.show_word() == shows(1, "le")
  expect session.guess("le") == confirms([], :what_is(1), words: [1])
  expect session.guess("di") == :question(:what_is(1))
}

test "a printed word that's twice in the phrase is confirmed alone only where it was shown" {
  var session = Session.new(rebus_of("LE M ore E LE P ere", "Le more e le pere"))
  expect session.show_word() == shows(0, "le")
  expect session.guess("le") == confirms([], :what_is(2), words: [0])
}

test "copying a printed piece solves a picture with the same letters" {
  var session = Session.new(rebus_of("TE S te", "Teste"))
  expect session.guess("TE S boh") == confirms([2], :regroup(0))
}

// ---- What an attempt earns, and which hints are left ----

test "a picture inside a word beside an attempt isn't solved, and still gets its hint" {
  var session = Session.new(dragon(hints_about([1, 3, 5])))
  expect session.guess("drago volanti, {each("ovviamente", "certamente", "niente")}")
    == confirms([1, 3], :almost_word(1), words: [0])
  expect session.help() == :hint(hint_about(5))
}

test "a word beside an attempt earns what it would alone" {
  var session = Session.new(dragon())
  expect session.guess("drago volanti, secondo te?")
    == confirms([1, 3, 5], :almost_word(1), words: [0])
}

test "an attempt keeps a picture though a word beside it has the next one's letters" {
  var session = Session.new(evening(hints_about([1, 2])))
  expect session.guess("case rade, {each("credo", "direi", "mi pare")}")
    == confirms([1], :almost_word(1), words: [0])
  expect session.help() == :hint(hint_about(2))

  session = Session.new(evening(hints_about([1, 2])))
  expect session.guess("case dare") == confirms([2], :almost_word(1), words: [0])
}

test "an attempt keeps a picture though the word before it is a printed piece" {
  tailor = rebus_of("E lega N te S arto", "Elegante sarto", [hint_about(1)])
  var session = Session.new(tailor)
  expect session.guess("è eleganti sarto") == confirms([1, 5], :almost_word(0), words: [1])
  expect session.help() == :question(:out_of_hints(3))

  session = Session.new(tailor)
  expect session.guess("è eleganti sarti") == confirms([1], :almost_piece(5))

  session = Session.new(stairs())
  expect session.guess("s salite le scale") == confirms([1, 4], :almost_word(0), words: [1, 2])
}

test "only its own word solves both places of a word that's pictured twice" {
  fresh =
    Session.new(rebus_of("S ali re E S cende re", "Salire e scendere", hints_about([1, 2, 5, 6])))
  var session = copy fresh
  expect session.guess("salire e scendete, credo")
    == confirms([1, 2, 5], :almost_word(2), words: [0, 1])
  expect session.help() == :hint(hint_about(6))

  session = copy fresh
  expect session.guess("salire") == confirms([1, 2], :what_is(5), words: [0])

  session = copy fresh
  expect session.guess("re") == confirms([2, 6], :what_is(1))
}

test "two wrong words don't solve a picture, though the phrase has the print as a word" {
  var session = Session.new(fishing(hints_about([1, 2])))
  (guess, question) =
    each(("PER mela tre", Question.almost_piece(2)), ("PER uva mare", Question.what_is(1)))
  expect session.guess(guess) == :question(question)
  expect session.remaining_hints() == hints_about([2, 1])
}

test "an attempt has its pictures, though the phrase has the print as a word" {
  var session = Session.new(fishing(hints_about([1, 2])))
  expect session.guess("per pestare") == confirms([2], :almost_word(1))

  session = Session.new(fishing(hints_about([1, 2])))
  expect session.guess("per pescate") == confirms([1], :almost_word(1))
}

test "an attempt with the phrase's word lengths has a picture, though its letters are out of step" {
  var session = Session.new(stairs())
  expect session.guess("esalit el scale") == confirms([1], :what_is(2), words: [2])

  session = Session.new(stairs())
  expect session.guess("esalit el scuole") == :question(:almost_word(2))
}

test "a word that brings a short attempt closer earns a picture that it wouldn't alone" {
  var session = Session.new(dragon())
  expect session.guess("drago, ovviamente") == confirms([1, 5], :what_is(3), words: [0])

  session = Session.new(dragon())
  expect session.guess("ovviamente") == :question(:what_is(1))
}

test "an attempt of one word earns nothing where it could be a picture's name" {
  elegant = rebus_of("E lega nte", "Elegante")
  var session = Session.new(elegant)
  expect session.guess("eleganti") == confirms([1], :almost_word(0))

  session = Session.new(elegant)
  expect session.guess("è eleganti, no") == :question(:almost_word(0))
}
