import ../samples { rebus_of, stairs }

// ---- What's left ----

test "a solver who has every piece is asked to regroup, and isn't told the answer" {
  var session = Session.new(stairs(stairs_hints))
  expect session.guess("ali re esca") == confirms([1, 2, 4], :regroup(0))
  expect session.help() == :question(:out_of_word_hints(0))
}

test "a solver who has every piece is asked about a near miss, or else the first unfound word" {
  var session = Session.new(stairs())
  _ = session.guess("ali re esca")
  expect session.guess("scala") == :question(:almost_word(2))
  expect session.guess("scala salite") == :question(:almost_word(0))
  expect session.guess("salire") == confirms([1, 2], :regroup(1), words: [0])
  expect session.guess("salite") == :question(:regroup(1))
  expect session.help() == :question(:out_of_word_hints(1))
}

test "a solver who has every word is asked for the phrase alone, and the session goes on" {
  var session = Session.new(stairs())
  reply = session.guess(each("forse salire le scale", "le scale salire"))
  expect reply == confirms([1, 2, 4], :write_phrase, words: [0, 1, 2])
  expect session.guess("scala") == :question(:write_phrase)
  expect session.help() == :question(:write_phrase)
  expect session.guess("salire le scale") == stairs_answer(:found)
}

// ---- Near misses ----

test "a near miss gets a question, and solves nothing" {
  var session = Session.new(stairs())
  expect session.guess("pesca") == :question(:almost_piece(4))
  expect session.guess("scala") == :question(:almost_word(2))
  expect session.unsolved() == [1, 2, 4]
  expect session.guess("salite le scale") == confirms([1, 4], :almost_word(0), words: [1, 2])
}

test "a guess that's close to several things is asked about the first piece, or else word" {
  var session = Session.new(stairs())
  expect session.guess("scala pesca ala") == :question(:almost_piece(1))
  expect session.guess("scala salite") == :question(:almost_word(0))
}

test "a near miss of a word whose letters are known comes before an unsolved piece" {
  var session = Session.new(stairs())
  _ = session.guess("ali re")
  expect session.guess("salite") == :question(:almost_word(0))
  expect session.guess("salite pesca") == :question(:almost_piece(4))
}

// ---- What isn't a near miss ----

test "nobody is close to what they already have" {
  var session = Session.new(stairs())
  _ = session.guess("salire")
  expect session.guess(each("ala", "salite")) == :question(:what_is(4))
}

test "one piece's word isn't a near miss for another" {
  var session = Session.new(rebus_of("S ala DI G ali", "Sala di Gali"))
  expect session.guess("ala") == confirms([1], :what_is(4))
}

test "one word of a piece isn't a near miss for another piece" {
  var session = Session.new(rebus_of("C ali CE di_vino AL pino", "Calice divino alpino"))
  expect session.guess("vino") == :question(:almost_piece(3))

  // "vino" is as near to the word "divino" as to that piece, until the word is found.
  expect session.guess("di vino") == confirms([3], :almost_word(1))
  _ = session.guess("divino")
  expect session.guess("di vino") == confirms([3], :what_is(1))
}

test "a word of the phrase isn't a near miss for a piece, or for another word" {
  var near_a_piece = Session.new(rebus_of("treno TE", "Tre note"))
  expect near_a_piece.guess("tren") == :question(:almost_piece(0))
  expect near_a_piece.guess("tre") == confirms([], :what_is(0), words: [0])

  var near_a_word = Session.new(rebus_of("RO sero SSE", "Rose rosse"))
  expect near_a_word.guess("rose") == confirms([], :what_is(1), words: [0])
}

test "writing a piece, in however many words, tells nothing about the others" (
  words: [Rhyme; 5],
  is_printed: Bool,
) {
  names = words.map(word => Text(word.name))
  count = each(1..=3)
  piece = names[..count].join("_")
  reading = "{if is_printed { piece.upper_ascii() } else { piece }} {names[count..].join(" ")}"
  var session = Session.new(rebus_of(reading, names.join("")))
  question = match session.guess(piece) {
    :confirmation(right) => right.next
    :question(question) => question
    :hint(_) | :answer(_) | :shown_word(_) => panic("a guess should get a question")
  }

  expect question is :what_is(_) | :regroup(_)
}
