// The terms that a session's claims are written in. None of this is built.

part of rebus

// ---- Credit ----

spec fn keeps(before: [Bool], after: [Bool]) -> Bool {
  before.size == after.size and every at in 0..before.size { after[at] or not before[at] }
}

// Whether each known letter of a picture was written, either along with the rest of that piece, or
// in the whole word of the phrase that it belongs to.
spec fn is_earned(known: [Bool], puzzle: Puzzle, guesses: [Reading]) -> Bool {
  every piece, span in puzzle.first_reading.parts {
    every at in span.start..span.end {
      if known[at] and puzzle.kinds[piece] is :pictured {
        wrote_piece(guesses, puzzle.first_reading.at(span))
          or wrote_word_at(guesses, puzzle.phrase, at)
      }
    }
  }
}

spec fn wrote_piece(guesses: [Reading], piece: [Char]) -> Bool {
  any guess in guesses { guess.has_in_a_row(piece) }
}

spec fn wrote_word(guesses: [Reading], word: [Char]) -> Bool {
  any guess in guesses { guess.has_part(word) }
}

spec fn wrote_word_at(guesses: [Reading], phrase: Reading, at: Int) -> Bool {
  any word in phrase.parts {
    word.start <= at < word.end and wrote_word(guesses, phrase.at(word))
  }
}

// Whether a letter is in one of these parts of the reading.
spec fn is_in_parts(at: Int, reading: Reading, parts: [Size]) -> Bool {
  any part in parts { reading.parts[part].start <= at < reading.parts[part].end }
}

spec fn Session.knows(self, span: Span) -> Bool {
  every at in span.start..span.end { @known[at] }
}

// A picture is solved by its word, wherever that stands in the guess, and even if it's written as
// several words.
spec fn Session.knows_pictures_spelled_by(self, guess: Reading) -> Bool {
  every piece, span in @puzzle.first_reading.parts {
    if @puzzle.kinds[piece] is :pictured and guess.spells(@puzzle.first_reading.at(span)) {
      @knows(span)
    }
  }
}

// ---- Confirmations ----
// In these, `self` is the session after a guess, and `before` is the session before it.

// Whether it names solved pictures and written words, each once and in order.
spec fn Session.is_true_confirmation(self, right: Confirmation, guess: Reading) -> Bool {
  are_solved = every piece in right.pieces {
    piece < @puzzle.kinds.size
      and @puzzle.kinds[piece] is :pictured
      and @knows(@puzzle.first_reading.parts[piece])
  }

  are_written = every word in right.words {
    @puzzle.phrase.parts.get(word) is some(span)
      and guess.has_part(@puzzle.phrase.at(span))
      and @knows(span)
  }

  are_solved and are_written and is_rising(right.pieces) and is_rising(right.words)
}

// Whether it names each picture that its words cover, even if that was solved before.
spec fn Session.names_each_covered_picture(self, right: Confirmation) -> Bool {
  every piece, span in @puzzle.first_reading.parts {
    if @puzzle.kinds[piece] is :pictured
        and every at in span.start..span.end { is_in_parts(at, @puzzle.phrase, right.words) } {
      right.pieces.has(piece)
    }
  }
}

// Whether the reply names each piece that the guess solved.
spec fn Session.confirms_each_new_piece(self, reply: Reply, before: Session) -> Bool {
  every piece, span in @puzzle.first_reading.parts {
    if @knows(span) and not before.knows(span) {
      reply is :confirmation(right) and right.pieces.has(piece)
    }
  }
}

// A letter only becomes known if the reply confirms its piece or its word.
spec fn Session.confirms_each_new_letter(self, reply: Reply, before: Session) -> Bool {
  every at in 0..@known.size {
    if @known[at] and not before.known[at] {
      reply is :confirmation(right)
        and (is_in_parts(at, @puzzle.first_reading, right.pieces)
          or is_in_parts(at, @puzzle.phrase, right.words))
    }
  }
}

// Whether the reply names the words of the phrase that the guess has, and no others.
spec fn Session.confirms_just_the_words_of(
  self,
  guess: Reading,
  reply: Reply,
  before: Session,
) -> Bool {
  every word in 0..@puzzle.phrase.parts.size {
    confirms_word(reply, word) == align.has_word(@puzzle, guess, before.found, before.helped, word)
  }
}

// Whether those words are found from now on, and the guess found no others.
spec fn Session.finds_just_the_confirmed_words(self, reply: Reply, before: Session) -> Bool {
  every word in 0..@found.size {
    @found[word] == (before.found[word] or confirms_word(reply, word))
  }
}

spec fn confirms_word(reply: Reply, word: Size) -> Bool {
  reply is :confirmation(right) and right.words.has(word)
}

// ---- Questions ----

spec fn question_in(reply: Reply) -> Question? {
  match reply {
    :confirmation(right) => right.next
    :question(question) => question
    :hint(_) | :answer(_) | :shown_word(_) => none
  }
}

// Whether this question may follow the guess. A near miss of a piece comes before one of a word.
spec fn Session.is_worth_asking(self, question: Question, guess: Reading) -> Bool {
  nears_a_piece = any piece in 0..@puzzle.first_reading.parts.size { @nears_piece(guess, piece) }
  nears_a_word = any word in 0..@puzzle.phrase.parts.size { @nears_word(guess, word) }
  nears_nothing = not nears_a_piece and not nears_a_word

  match question {
    :almost_piece(piece) => @nears_piece(guess, piece)
      and every earlier in 0..piece { not @nears_piece(guess, earlier) }
    :almost_word(word) => not nears_a_piece
      and @nears_word(guess, word)
      and every earlier in 0..word { not @nears_word(guess, earlier) }
    :what_is(piece) => nears_nothing and @is_first_unsolved(piece)
    :regroup(word) => nears_nothing and @has_every_piece() and @is_first_unfound(word)
    :write_phrase => @has_every_piece() and @has_every_word()
    :out_of_hints(_) | :out_of_word_hints(_) => false
  }
}

spec fn Session.remembers_near_miss(self, question: Question, before: Session) -> Bool {
  piece = if question is :almost_piece(missed) { some(missed) } else { before.last_near_piece }
  word = if question is :almost_word(missed) { some(missed) } else { before.last_near_word }
  @last_near_piece == piece and @last_near_word == word
}

spec fn Session.nears_piece(self, guess: Reading, piece: Int) -> Bool {
  @puzzle.first_reading.parts.get(piece) is some(span)
    and not @knows(span)
    and near.comes_close(@puzzle, guess, @puzzle.first_reading.at(span))
}

spec fn Session.nears_word(self, guess: Reading, word: Int) -> Bool {
  @puzzle.phrase.parts.get(word) is some(span)
    and not @found[word]
    and near.comes_close(@puzzle, guess, @puzzle.phrase.at(span))
}

spec fn Session.is_first_unsolved(self, piece: Int) -> Bool {
  @puzzle.first_reading.parts.get(piece) is some(span)
    and not @knows(span)
    and every earlier in 0..piece { @knows(@puzzle.first_reading.parts[earlier]) }
}

spec fn Session.is_first_unfound(self, word: Int) -> Bool {
  0 <= word < @found.size and not @found[word] and every earlier in 0..word { @found[earlier] }
}

spec fn Session.has_every_piece(self) -> Bool {
  every span in @puzzle.first_reading.parts { @knows(span) }
}

spec fn Session.has_every_word(self) -> Bool {
  every is_found in @found { is_found }
}

// ---- Hints ----

spec fn Session.is_new(self, hint: Hint) -> Bool {
  every past, other in @puzzle.hints {
    if @given[past] {
      other.about != hint.about or wording_of(other.text) != wording_of(hint.text)
    }
  }
}

spec fn Session.could_help(self, hint: Int) -> Bool {
  @is_new(@puzzle.hints[hint]) and match @puzzle.hints[hint].about {
    :piece(piece) => not @knows(@puzzle.first_reading.parts[piece])
    :word(word) => not @found[word]
  }
}

// Whether `hint` comes no later than `rival`, given that they are equally gentle.
spec fn Session.wins_tie(self, hint: Int, rival: Int) -> Bool {
  (subject, other) = (@puzzle.hints[hint].about, @puzzle.hints[rival].about)
  if (subject is :piece(_)) != (other is :piece(_)) { return subject is :piece(_) }
  if @was_last_near(subject) != @was_last_near(other) { return @was_last_near(subject) }
  lead = @letters_left(other) - @letters_left(subject)
  lead > 0 or (lead == 0 and hint <= rival)
}

spec fn Session.wins_every_tie(self, hint: Int) -> Bool {
  every rival in 0..@given.size {
    if @could_help(rival) and @puzzle.hints[rival].strength == @puzzle.hints[hint].strength {
      @wins_tie(hint, rival)
    }
  }
}

spec fn Session.was_last_near(self, subject: Subject) -> Bool {
  match subject {
    :piece(piece) => @last_near_piece is some(missed) and missed == piece
    :word(word) => @last_near_word is some(missed) and missed == word
  }
}

spec fn Session.letters_left(self, subject: Subject) -> Int {
  span = match subject {
    :piece(piece) => @puzzle.first_reading.parts[piece]
    :word(word) => @puzzle.phrase.parts[word]
  }

  @known[span.start..span.end].count(is_known => not is_known)
}

// ---- Shown words, and the answer ----

// Whether the solver has neither found this word nor been shown it.
spec fn Session.is_hidden(self, word: Int) -> Bool {
  0 <= word < @found.size and not @found[word] and not @shown[word]
}

spec fn Session.is_first_hidden(self, word: Int) -> Bool {
  @is_hidden(word) and every earlier in 0..word { not @is_hidden(earlier) }
}

spec fn Session.hides_two_words(self) -> Bool {
  any later in 0..@found.size { @is_hidden(later) and not @is_first_hidden(later) }
}

spec fn Session.is_its_answer(self, answer: Answer) -> Bool {
  answer.phrase == @puzzle.phrase_text and @ending == answer.ending
}
