// Chooses what to ask the solver after a guess, or when there's no hint to give.

part of rebus

fn Session.next_question(self, guess: Reading) -> Question {
  claim @is_worth_asking(result, guess)

  if @nearly_solved(guess) is some(piece) { return :almost_piece(piece) }
  if @nearly_found(guess) is some(word) { return :almost_word(word) }
  if @unsolved().first() is some(piece) { return :what_is(piece) }
  if @unfound().first() is some(word) { return :regroup(word) }
  :write_phrase
}

fn Session.question_without_hints(self) -> Question {
  if @unsolved().first() is some(piece) { return :out_of_hints(piece) }
  if @unfound().first() is some(word) { return :out_of_word_hints(word) }
  :write_phrase
}

// Returns the first unsolved piece that the guess is close to.
fn Session.nearly_solved(self, guess: Reading) -> Size? {
  @puzzle.first_reading.parts.find_where(span => {
    @unknown_letters(span) > 0 and near.comes_close(@puzzle, guess, @puzzle.first_reading.at(span))
  })
}

// Returns the first unfound word that the guess is close to, even if all its letters are known.
fn Session.nearly_found(self, guess: Reading) -> Size? {
  for word, span in @puzzle.phrase.parts {
    if not @found[word] and near.comes_close(@puzzle, guess, @puzzle.phrase.at(span)) {
      return word
    }
  }

  none
}
