import ../samples { rebus_of, stairs }

// ---- Gentlest first ----

test "hints come gentlest first, then by fewer unknown letters, then as the author listed them" {
  var session = Session.new(stairs(stairs_hints))
  expect session.remaining_hints() == [esca_minus_1, ali_2, re_5_first, re_5_second, ali_5, esca_9]
  expect session.help() == :question(:out_of_hints(1))
}

test "hints of both kinds come gentlest first, and pictures before words" {
  var session = session_with_both_kinds()
  expect session.remaining_hints() == [hook_hint, steps_hint, verb_hint, fish_hint, article_hint]
  expect session.help() == :question(:out_of_hints(1))
  expect session.unfound() == [0, 1, 2]
  expect session.guess("le") == confirms([], :what_is(1), words: [1])
  _ = session.give_up()
  expect session.unfound() == [0, 2]
}

test "the lowest and highest strengths are ordered as any others" {
  hints = [
    Hint { about: :piece(1), strength: Int.max_value(), text: "ali" },
    Hint { about: :piece(2), strength: 0, text: "re" },
    Hint { about: :piece(4), strength: Int.min_value(), text: "esca" },
  ]

  var session = Session.new(stairs(hints))
  expect session.remaining_hints() == hints.reversed()
  expect session.help() == :question(:out_of_hints(1))
}

// ---- Only what could help ----

test "hints skip the pieces that a guess has solved, even inside a longer word" {
  var session = Session.new(stairs(stairs_hints))
  _ = session.guess("salire")
  expect session.remaining_hints() == [esca_minus_1, esca_9]
  expect session.help() == :question(:out_of_hints(4))
}

test "hints skip the words that are found" {
  var session = session_with_both_kinds()
  _ = session.guess("ali re esca")
  expect session.guess("salire le scala") == confirms([1, 2], :almost_word(2), words: [0, 1])
  expect session.remaining_hints() == [steps_hint]
  expect session.help() == :question(:out_of_word_hints(2))
}

// ---- Between equally gentle hints ----

test "between equally gentle hints, it's the piece with the least left to find" {
  var session = Session.new(stairs(hints_about([1, 4])))
  expect session.guess("scale") == confirms([], :what_is(1), words: [2])
  expect session.remaining_hints() == hints_about([4, 1])
}

test "a word whose pictures are solved still gets its hint, before words with more left to find" {
  var session = session_with_both_kinds()
  expect session.guess("ali re") == confirms([1, 2], :what_is(4))
  expect session.unfound() == [0, 1, 2]
  expect session.remaining_hints() == [hook_hint, verb_hint, steps_hint, fish_hint, article_hint]
}

test "with every letter known, equally gentle hints about words come in the author's order" {
  var session = session_with_both_kinds()
  _ = session.guess("ali re esca")
  expect session.remaining_hints() == [steps_hint, verb_hint, article_hint]
}

test "help follows a near miss, but only among the gentlest hints" {
  var session = Session.new(stairs(stairs_hints))
  _ = session.guess("ala")
  expect session.remaining_hints() == [esca_minus_1, ali_2, ali_5, re_5_first, re_5_second, esca_9]
}

test "help follows the latest near miss of a piece, whatever is guessed after it" {
  var session = Session.new(stairs(hints_about([1, 2, 4])))
  for guess in ["ala", "pesca", each("piume", "scala")] { _ = session.guess(guess) }
  expect session.remaining_hints() == hints_about([4, 2, 1])
}

test "help follows a near miss of a word" {
  var session = session_with_both_kinds()
  expect session.guess("ali re esca") == confirms([1, 2, 4], :regroup(0))
  expect session.guess("salite") == :question(:almost_word(0))
  expect session.remaining_hints() == [verb_hint, steps_hint, article_hint]
  expect session.help() == :question(:out_of_word_hints(0))
}

test "help follows the latest near miss of a word that was asked about" {
  var session = session_with_both_kinds()
  for guess in ["scala", "salite"] { _ = session.guess(guess) }
  expect session.guess("scala pesca") == :question(:almost_piece(4))
  expect session.remaining_hints() == [hook_hint, verb_hint, steps_hint, fish_hint, article_hint]
}

test "near misses of a word and of a picture are remembered separately" {
  var session = session_with_both_kinds()
  expect session.guess("salite") == :question(:almost_word(0))
  expect session.guess("pesca") == :question(:almost_piece(4))
  expect session.remaining_hints() == [hook_hint, verb_hint, steps_hint, fish_hint, article_hint]
}

// ---- Never the same hint twice ----

test "a hint that's listed twice for a piece is given once" {
  var session = Session.new(stairs([
    Hint { about: :piece(1), strength: each(1, 2), text: "Guarda meglio" },
    Hint { about: :piece(1), strength: 1, text: "Guarda meglio" },
    Hint { about: :piece(4), strength: 3, text: "Guarda meglio" },
  ]))
  expect session.help() == :hint(Hint { about: :piece(1), strength: 1, text: "Guarda meglio" })
  expect session.help() == :hint(Hint { about: :piece(4), strength: 3, text: "Guarda meglio" })
  expect session.help() == :question(:out_of_hints(1))
}

test "hints that differ only in space at their ends are given once, as the gentlest was written" {
  hints = [
    Hint { about: :piece(1), strength: 2, text: "Servono per volare." },
    Hint { about: :piece(1), strength: 1, text: "Servono per volare. " },
    Hint { about: :piece(1), strength: 3, text: "a _ _" },
    Hint { about: :piece(1), strength: 4, text: "_ _ a" },
  ]

  var session = Session.new(stairs(hints))
  expect session.remaining_hints() == hints[1..]
  expect session.help() == :question(:out_of_hints(1))
}

test "hints that differ only in how an accent is encoded are given once for each piece" {
  var session = Session.new(stairs([
    Hint { about: :piece(1), strength: 1, text: "\u{c8} in cielo." },
    Hint { about: :piece(1), strength: 1, text: "E\u{300} in cielo." },
    Hint { about: :piece(4), strength: 1, text: "\u{c8} in cielo." },
  ]))
  expect session.help() == :hint(Hint { about: :piece(1), strength: 1, text: "\u{c8} in cielo." })
  expect session.help() == :hint(Hint { about: :piece(4), strength: 1, text: "\u{c8} in cielo." })
  expect session.help() == :question(:out_of_hints(1))
}

test "a wording is given once for a word, and again for the piece at the same position" {
  hints = [
    Hint { about: :word(2), strength: 2, text: "Portano in alto." },
    Hint { about: :word(2), strength: 1, text: "Portano in alto. " },
    Hint { about: :piece(2), strength: 1, text: "Portano in alto." },
  ]

  var session = Session.new(stairs(hints))
  expect session.remaining_hints() == [hints[2], hints[1]]
  expect session.help() == :question(:out_of_hints(1))
}

test "a wording is given for each place of a word that's twice in the phrase" {
  hints = [0, 1].map(word => Hint { about: :word(word), strength: 1, text: "Senza fretta." })
  var session = Session.new(rebus_of("PI ano PI ano", "Piano piano", hints))
  expect session.remaining_hints() == hints
}

// ---- Random listings of hints that look alike ----

// No two rows are the same hint, however alike they look. Each has three encodings.
table Wording  | joined: Str     | apart: Str                    | mixed: Str {
  plain        | "È lì;"         | "E\u{300} li\u{300};"         | "È li\u{300};"
  small        | "è lì;"         | "e\u{300} li\u{300};"         | "e\u{300} lì;"
  acute        | "É lì;"         | "E\u{301} li\u{300};"         | "É li\u{300};"
  one_accent   | "E lì;"         | "E li\u{300};"                | "E lì;"
  unpunctuated | "È lì"          | "E\u{300} li\u{300}"          | "È li\u{300}"
  greek_mark   | "È lì\u{37e}"   | "E\u{300} li\u{300}\u{37e}"   | "È li\u{300}\u{37e}"
  two_spaces   | "È  lì;"        | "E\u{300}  li\u{300};"        | "È  li\u{300};"
  hard_space   | "È\u{a0}lì;"    | "E\u{300}\u{a0}li\u{300};"    | "È\u{a0}li\u{300};"
  zero_width   | "È lì;\u{200b}" | "E\u{300} li\u{300};\u{200b}" | "È li\u{300};\u{200b}"
  two_accents  | "\u{1ec7}"      | "e\u{323}\u{302}"             | "ê\u{323}"
}

table Margin | typed: Str {
  flush      | ""
  space      | " "
  line_end   | "\t\r\n"
  wide       | "\u{a0}\u{2000}\u{3000}"
}

type Encoding = joined | apart | mixed
type Strength = Int where 0 <= it <= 2

// In the order of their equally gentle hints: pictures first, and then by fewer unknown letters.
table Topic | subject: Subject {
  ali       | :piece(1)
  esca      | :piece(4)
  le        | :word(1)
  salire    | :word(0)
}

// One line of an author's hints.
data Listing {
  topic: Topic,
  wording: Wording,
  encoding: Encoding,
  margins: [Margin; 2],
  strength: Strength,
}

fn Listing.hint(self) -> Hint {
  text = match @encoding {
    :joined => @wording.joined
    :apart => @wording.apart
    :mixed => @wording.mixed
  }

  Hint {
    about: @topic.subject,
    strength: @strength,
    text: "{@margins[0].typed}{text}{@margins[1].typed}",
  }
}

test "each wording is given once for a piece or word, as its gentlest and first listing has it" (
  listings: List<Listing>,
) {
  var session = Session.new(stairs(listings.map(listing => listing.hint())))
  var seen = Set<(Topic, Wording)>()
  for listing in listings.sorted_by(listing => (listing.strength, Int(listing.topic))) {
    if seen.has((listing.topic, listing.wording)) { continue }
    seen.add((listing.topic, listing.wording))
    expect session.help() == :hint(listing.hint())
  }

  expect session.help() == :question(:out_of_hints(1))
}
