// Chooses which of the author's hints to give.

part of rebus

fn Session.smallest_useful_hint(self) -> Size? {
  claim if result is some(chosen) { chosen < @given.size and @could_help(chosen) }
  claim if result is some(chosen) { @wins_every_tie(chosen) }
  claim every index in 0..@given.size {
    if @could_help(index) {
      result is some(chosen) and @puzzle.hints[chosen].strength <= @puzzle.hints[index].strength
    }
  }

  var useful = List<Size>()
  for index, hint in @puzzle.hints {
    invariant is_rising(useful)
    invariant every listed in useful { listed < index and @could_help(listed) }
    invariant every seen in 0..index {
      if @could_help(seen) { useful.has(seen) }
    }

    is_settled = match hint.about {
      :piece(piece) => @is_solved(piece)
      :word(word) => @found[word]
    }

    if not is_settled and not @was_given(index) { useful.push(index) }
  }

  useful.min_by(index => @rank(index))
}

// An author may list a hint twice, so this goes by what it says and not by its position.
fn Session.was_given(self, hint: Size) -> Bool {
  require hint < @puzzle.hints.size
  claim result == not @is_new(@puzzle.hints[hint])

  (about, wording) = (@puzzle.hints[hint].about, @puzzle.wordings[hint][..])
  for index, other in @puzzle.hints {
    if @given[index] and other.about == about and @puzzle.wordings[index] == wording { return true }
  }

  false
}

// Lower comes first. Between hints that are as gentle, it's a picture's before a word's, then the
// one for what the solver nearly had, and then the one with the fewest letters to give away.
fn Session.rank(self, index: Size) -> (Int, Bool, Bool, Int) {
  require index < @puzzle.hints.size

  hint = @puzzle.hints[index]
  (span, was_near) = match hint.about {
    :piece(piece) =>
      (@puzzle.first_reading.parts[piece], @last_near_piece is some(last) and last == piece)
    :word(word) => (@puzzle.phrase.parts[word], @last_near_word is some(last) and last == word)
  }

  (hint.strength, hint.about is :word(_), not was_near, @unknown_letters(span))
}
